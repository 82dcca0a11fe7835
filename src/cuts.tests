const whole = Spot { source: 0, x: 2, y: 1, piece: Piece { fabric: :calico, length: 8, width: 6 } }

// Returns the position and size of each piece that falls away.
fn offcuts(length: Side, width: Side, first: Way) -> List<(Int, Int, Int, Int)> {
  (_, cuts) = cut_corner(whole, length, width, first)
  cuts.map(cut => {
    far = cut.far()
    (Int(far.x), Int(far.y), Int(far.piece.length), Int(far.piece.width))
  })
}

test "the first cut decides the shapes that are left" {
  expect offcuts(3, 4, :crosswise) == [(5, 1, 5, 6), (2, 5, 3, 2)]
  expect offcuts(3, 4, :lengthwise) == [(2, 5, 8, 2), (5, 1, 5, 4)]
}

test "a side that's already the right size isn't cut" {
  first = each(Way.all)
  expect offcuts(8, 4, first) == [(2, 5, 8, 2)]
  expect offcuts(3, 6, first) == [(5, 1, 5, 6)]
  expect offcuts(8, 6, first).is_empty()
}
