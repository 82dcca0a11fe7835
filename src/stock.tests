import ./helpers { order_of, piece }
import ./planner { NoPlace }

fn stock_of(pieces: [Piece]) -> Stock {
  Stock { pieces: copy pieces, bought: pieces.sum(each => each.area()) }
}

// Cuts a panel that's this long and wide from indigo.
fn Stock.cut(edit self, length: Side, width: Side, rule: KeepRule = KeepRule {}, room: Size = 9) {
  @lay_out(order_of(:cloth(:indigo), [(length, width, :down)]))
  _ = @clear_table(rule, room)
}

test "the rest of a bolt goes back on the shelf, and a scrap goes in the basket" {
  var stock = stock_of([Piece.bolt(:indigo)])
  stock.cut(6, 7)
  expect stock.shelf(:indigo) == [piece(:indigo, 18, 10)]
    and stock.basket() == [piece(:indigo, 6, 3)]
  expect (stock.bought, stock.panels, stock.waste) == (240, 42, 0)
}

test "a scrap is kept only if it's both wide enough and large enough" {
  (narrowest, smallest_area, waste) = each((3, 18, 0), (4, 18, 18), (3, 19, 18), (24, 999, 18))
  var stock = stock_of([Piece.bolt(:indigo)])
  stock.cut(6, 7, KeepRule { narrowest, smallest_area })
  expect stock.waste == waste and stock.shelf(:indigo).size == 1
}

test "a full basket loses its oldest scrap that isn't pinned" {
  var stock =
    stock_of([Piece.bolt(:indigo), piece(:wax, 1, 1), piece(:wax, 2, 2), piece(:wax, 3, 3)])
  stock.toggle_pin(1)
  stock.cut(6, 7, room: 3)
  expect stock.basket().map(scrap => scrap.area()) == [1, 9, 18] and stock.waste == 4
}

test "a basket that's full of pins has no room for a new scrap" {
  var stock = stock_of([piece(:wax, 1, 1), Piece.bolt(:indigo)])
  stock.toggle_pin(0)
  stock.cut(6, 7, room: 1)
  expect stock.basket().map(scrap => scrap.area()) == [1] and stock.waste == 18
}

test "a pinned scrap may be cut, and what's left of it isn't pinned" {
  var stock = stock_of([piece(:indigo, 5, 4)])
  stock.toggle_pin(0)
  stock.cut(3, 4)
  expect stock.pieces == [piece(:indigo, 2, 4)]
}

// NOTES.md asks the owner about this.
test "if every other scrap is pinned, most of a pinned one that he cuts can be thrown out" {
  var stock = stock_of([piece(:wax, 1, 1), piece(:indigo, 13, 4)])
  for at in 0..2 { stock.toggle_pin(at) }
  stock.cut(2, 2, room: 2)
  expect stock.basket().map(scrap => scrap.area()) == [1, 4] and stock.waste == 44
}

test "a scrap that's thrown out by hand counts as waste" {
  var stock = stock_of([piece(:wax, 5, 4), piece(:wax, 2, 2)])
  stock.throw_out(0)
  expect stock.waste == 20 and stock.pieces == [piece(:wax, 2, 2)]
}

test "an order that doesn't fit takes nothing" {
  var stock = stock_of([piece(:indigo, 5, 4)])
  expect stock.cut(4, 5) fails NoPlace { .. }
  expect stock == stock_of([piece(:indigo, 5, 4)])
}
