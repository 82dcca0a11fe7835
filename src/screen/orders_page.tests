test "panels are listed with arrows only on striped cloth" {
  expect panel_list(Order(:bag, :small, :cloth(:mango))) == "side 3×4↔ (2), base 2×4, strap 1×7↔"
  expect panel_list(Order(:bag, :small, :cloth(:wax))) == "side 3×4 (2), base 2×4, strap 1×7"
  expect panel_list(Order(:shirt, :large, :cloth(:indigo))).char_count() <= 77
}
