import ./helpers { order_of, piece }

test "a panel goes on the smallest piece that it fits" {
  var layout = Layout(order_of(:cloth(:khaki), [(4, 3, :down)]))
  var stock: List<Piece> = [
    Piece.bolt(:khaki),
    piece(:khaki, 9, 2),
    piece(:calico, 4, 3),
    piece(:khaki, 5, 4),
  ]
  expect layout.mark_next(edit stock, :lengthwise, :crosswise) and layout.is_complete()
  expect layout.taken == [piece(:khaki, 5, 4)] and stock.size == 3
  expect layout.offcuts.map(spot => spot.piece) == [piece(:khaki, 1, 4), piece(:khaki, 4, 1)]
}

test "a panel may be turned on plain cloth, but not against its stripes" {
  expect Layout(order_of(:cloth(:khaki), [(4, 3, :down)])).suits(piece(:khaki, 3, 4))

  down = Layout(order_of(:cloth(:indigo), [(4, 3, :down)]))
  expect down.suits(piece(:indigo, 4, 3)) and not down.suits(piece(:indigo, 3, 4))

  across = Layout(order_of(:cloth(:indigo), [(4, 3, :across)]))
  expect across.suits(piece(:indigo, 3, 4)) and not across.suits(piece(:indigo, 4, 3))
}

test "a later panel uses an earlier one's offcut" {
  var layout = Layout(order_of(:cloth(:wax), [(6, 6, :down), (6, 4, :down)]))
  var stock: List<Piece> = [Piece.bolt(:wax), Piece.bolt(:wax)]
  for _ in 0..2 { expect layout.mark_next(edit stock, :lengthwise, :crosswise) }
  expect layout.offcuts.map(spot => spot.piece) == [piece(:wax, 18, 10)] and stock.size == 1
}

test "patchwork takes only scraps, and changes fabric with each patch" {
  var layout = Layout(order_of(:scraps, [(2, 2, :any_way), (2, 2, :any_way)]))
  var stock: List<Piece> = [Piece.bolt(:wax), piece(:khaki, 4, 4)]
  expect layout.mark_next(edit stock, :lengthwise, :crosswise)
  expect not layout.mark_next(edit stock, :lengthwise, :crosswise)

  stock.push(piece(:mango, 5, 5))
  expect layout.mark_next(edit stock, :lengthwise, :crosswise)
  expect layout.taken == [piece(:khaki, 4, 4), piece(:mango, 5, 5)]
}
