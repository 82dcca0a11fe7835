test "a medium shirt has six panels, largest first" {
  shirt = Order(:shirt, :medium, :cloth(:indigo))
  expect shirt.title() == "medium indigo stripe shirt" and shirt.garment.area(shirt.size) == 103
  expect shirt.panels.map(each => (each.part, each.height, each.width)) == [
    (:front, 7, 5),
    (:back, 7, 5),
    (:sleeve, 3, 4),
    (:sleeve, 3, 4),
    (:collar, 1, 5),
    (:pocket, 2, 2),
  ]
}

test "a larger size takes more cloth" {
  garment = each(Garment.all)
  areas = GarmentSize.all.map(size => garment.area(size))
  expect areas[0] < areas[1] < areas[2]
}

test "every garment can be laid out for sewing in the space of a bolt" {
  order = Order(each(Garment.all), each(GarmentSize.all), :scraps)
  expect order.panels.all(laid => laid.left + laid.width <= 24 and laid.top + laid.height <= 10)
}

test "an order is in the fabric that's given, unless it's patchwork" {
  expect Order.in_fabric(:bag, :small, :wax) == Order(:bag, :small, :cloth(:wax))
  expect Order.in_fabric(:quilt, :large, :wax) == Order(:quilt, :large, :scraps)
}
