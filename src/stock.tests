import random
import ./cuts { Way }
import ./helpers { order_of, piece, pinned_piece, stock_with }
import ./orders { Garment, GarmentSize }
import ./planner { NoPlace }

// Cuts a panel that's this long and wide from indigo.
fn Stock.cut(edit self, length: Side, width: Side, rule: KeepRule = KeepRule {}, room: Size = 9) {
  @lay_out(order_of(:cloth(:indigo), [(length, width, :down)]))
  _ = @clear_table(rule, room)
}

test "the rest of a bolt goes back on the shelf, and a scrap goes in the basket" {
  var stock = stock_with([Piece.bolt(:indigo)])
  stock.cut(6, 7)
  expect stock.shelf(:indigo) == [piece(:indigo, 18, 10)]
    and stock.basket() == [piece(:indigo, 6, 3)]
  expect (stock.bought, stock.panels, stock.waste) == (240, 42, 0)
}

test "a scrap is kept only if it's both wide enough and large enough" {
  (narrowest, smallest_area, waste) = each((3, 18, 0), (4, 18, 18), (3, 19, 18), (24, 999, 18))
  var stock = stock_with([Piece.bolt(:indigo)])
  stock.cut(6, 7, KeepRule { narrowest, smallest_area })
  expect stock.waste == waste and stock.shelf(:indigo).size == 1
}

test "a full basket loses its oldest scrap that isn't pinned" {
  var stock =
    stock_with([Piece.bolt(:indigo), piece(:wax, 1, 1), piece(:wax, 2, 2), piece(:wax, 3, 3)])
  stock.toggle_pin(0)
  stock.cut(6, 7, room: 3)
  expect stock.basket().map(scrap => scrap.area()) == [1, 9, 18] and stock.waste == 4
}

test "a basket that's full of pins has no room for a new scrap" {
  var stock = stock_with([piece(:wax, 1, 1), Piece.bolt(:indigo)])
  stock.toggle_pin(0)
  stock.cut(6, 7, room: 1)
  expect stock.basket().map(scrap => scrap.area()) == [1] and stock.waste == 18
}

test "in a basket that's full of pins, the largest offcut of a pinned scrap keeps its place" {
  nine = List.filled(9, pinned_piece(:wax, 1, 1))
  var stock = stock_with(nine + [pinned_piece(:indigo, 13, 4)])
  stock.cut(2, 2, room: 10)
  expect stock.basket() == nine + [pinned_piece(:indigo, 11, 4)] and stock.waste == 4
}

test "the offcut that takes the pin is kept whatever the rule says, and the others aren't" {
  var stock = stock_with([pinned_piece(:indigo, 13, 4)])
  stock.cut(2, 2, KeepRule { narrowest: 5 }, room: 10)
  expect stock.basket() == [pinned_piece(:indigo, 11, 4)] and stock.waste == 4
}

// Cuts one order from these pieces of indigo, and returns the basket. Each panel is given as its
// length, its width and the way of its first cut, so that the test chooses the offcuts.
fn basket_after(pieces: [Piece], panels: [(Side, Side, Way)]) -> List<Piece> {
  order = order_of(:cloth(:indigo), panels.map(((length, width, _)) => (length, width, :down)))
  var layout = Layout(order), untouched = copy pieces
  for (_, _, first_cut) in panels {
    expect layout.mark_next(edit untouched, :lengthwise, first_cut)
  }

  var stock = Stock { pieces: untouched, table: layout, bought: pieces.sum(each => each.area()) }
  _ = stock.clear_table(KeepRule {}, 10)
  stock.basket()
}

test "a pin passes over a sliver, however large" {
  expect basket_after([pinned_piece(:indigo, 13, 3)], [(11, 2, :lengthwise)])
    == [piece(:indigo, 13, 1), pinned_piece(:indigo, 2, 2)]
}

test "of two offcuts with the same area, the pin passes to the one that's longer along the bolt" {
  expect basket_after([pinned_piece(:indigo, 5, 3)], [(3, 1, :crosswise)])
    == [piece(:indigo, 2, 3), pinned_piece(:indigo, 3, 2)]
  expect basket_after([pinned_piece(:indigo, 3, 5)], [(1, 3, :lengthwise)])
    == [pinned_piece(:indigo, 3, 2), piece(:indigo, 2, 3)]
}

test "of two offcuts that are alike, just one takes the pin" {
  expect basket_after([pinned_piece(:indigo, 4, 5)], [(2, 3, :crosswise), (2, 3, :crosswise)])
    == [pinned_piece(:indigo, 2, 2), piece(:indigo, 2, 2)]
}

test "a pin ends if no offcut is 2 both ways" {
  expect basket_after([pinned_piece(:indigo, 3, 2)], [(2, 2, :crosswise)]) == [piece(:indigo, 1, 2)]
  expect basket_after([pinned_piece(:indigo, 2, 2)], [(2, 2, :crosswise)]).is_empty()
}

test "each pinned scrap that an order cuts passes on its own pin" {
  scraps = [pinned_piece(:indigo, 13, 3), pinned_piece(:indigo, 5, 3)]
  expect basket_after(scraps, [(3, 1, :crosswise), (11, 2, :lengthwise)]) == [
    piece(:indigo, 2, 3),
    pinned_piece(:indigo, 3, 2),
    piece(:indigo, 13, 1),
    pinned_piece(:indigo, 2, 2),
  ]
}

test "the pin passes only once the whole order is cut" {
  // The first panel leaves 6×5 and 4×3, and the second takes most of the larger.
  expect basket_after([pinned_piece(:indigo, 10, 5)], [(4, 2, :crosswise), (4, 5, :crosswise)])
    == [pinned_piece(:indigo, 4, 3), piece(:indigo, 2, 5)]
}

test "from a full basket, he cuts as if there were no pins, and passes each one on" (seed: u64) {
  var rng = random.new(seed)
  for _ in 0..10 {
    fabrics = [Fabric.khaki, Fabric.indigo]
    bare =
      List.filled_by(10, _ => piece(fabrics[rng.below(2)], rng.between(1, 13), rng.between(1, 9)))
    chance = [0.3, 0.9, 1.0][rng.below(3)]
    var stock = stock_with(bare.map(scrap => Piece { ..scrap, is_pinned: rng.chance(chance) }))
    var pinless = stock_with(bare)
    for fabric in fabrics {
      stock.add_bolt(fabric)
      pinless.add_bolt(fabric)
    }

    garment = Garment.all[rng.below(Garment.all.size)]
    order = Order.in_fabric(garment, GarmentSize.all[rng.below(3)], fabrics[rng.below(2)])
    expect missing_part(order, stock.pieces) == missing_part(order, pinless.pieces)
    stock.lay_out(order) catch _ { continue }
    pinless.lay_out(order)
    expect stock.pieces.map(without_pin) == pinless.pieces

    untouched = stock.pieces.filter(scrap => scrap.is_pinned)
    rule = KeepRule { narrowest: rng.between(1, 5), smallest_area: rng.between(1, 20) }
    layout = copy (stock.table else panic("it was laid out"))
    expect chalk_marks(layout) == pinless.table.map(chalk_marks)
    _ = stock.clear_table(rule, 10)
    expect stock.basket().size <= 10
    expect shapes(stock.basket().filter(scrap => scrap.is_pinned))
      == shapes(untouched + expected_heirs(layout))
  }
}

test "skipping the pins, he cuts as if those scraps weren't there, and they keep their age" (
  seed: u64,
) {
  var rng = random.new(seed)
  fabrics = [Fabric.khaki, Fabric.indigo]
  for garment in Garment.all {
    // No two have the same length, so each can be told from the others.
    pieces = List.filled_by(10, at => Piece {
      ..piece(fabrics[rng.below(2)], 1 + 7 * at % 10, rng.between(1, 9)),
      is_pinned: rng.chance(0.3),
    })

    var stock = stock_with(pieces), rest = stock_with(pieces.filter(each => not each.is_pinned))
    order = Order.in_fabric(garment, GarmentSize.all[rng.below(3)], fabrics[rng.below(2)])
    rest.lay_out(order) catch _ {
      expect stock.lay_out(order, skips_pinned: true) fails NoPlace { .. }
      expect stock == stock_with(pieces)
      continue
    }

    stock.lay_out(order, skips_pinned: true)
    expect stock.table == rest.table
    expect stock.pieces == pieces.filter(each => each.is_pinned or rest.pieces.has(each))
  }
}

fn without_pin(scrap: Piece) -> Piece { Piece { ..scrap, is_pinned: false } }

fn shapes(pieces: [Piece]) -> List<(Int, Int, Int)> {
  pieces.map(each => (Int(each.fabric), Int(each.length), Int(each.width))).sorted()
}

fn chalk_marks(layout: Layout) -> List<(Size, Int, Int, Piece, List<Way>)> {
  layout.marks.map(mark => {
    from = mark.from
    (from.source, from.x, from.y, without_pin(mark.spot.piece), mark.cuts.map(cut => cut.way))
  })
}

// This is written from the README, and mustn't call the program's own code for pins.
fn expected_heirs(layout: Layout) -> List<Piece> {
  var heirs = List<Piece>()
  for source, whole in layout.taken {
    if not whole.is_pinned { continue }
    offcuts = layout.offcuts.filter(spot => spot.source == source).map(spot => spot.piece)
    wide_enough = offcuts.filter(each => each.length >= 2 and each.width >= 2)
    in_order = wide_enough.sorted_by(each => (each.length * each.width, each.length))
    if in_order.last() is some(largest) { heirs.push(largest) }
  }

  heirs
}

test "a scrap that's thrown out by hand counts as waste" {
  var stock = stock_with([piece(:wax, 5, 4), piece(:wax, 2, 2)])
  expect stock.throw_out(0) and stock.waste == 20 and stock.pieces == [piece(:wax, 2, 2)]
}

test "a scrap is chosen by its place in the basket, whatever is on the shelf" {
  var stock = stock_with([Piece.bolt(:wax), piece(:wax, 5, 4), piece(:wax, 2, 2)])
  stock.toggle_pin(0)
  expect not stock.throw_out(0) and stock.throw_out(1)
  expect stock.pieces == [Piece.bolt(:wax), pinned_piece(:wax, 5, 4)]
}

test "an order that doesn't fit takes nothing" {
  var stock = stock_with([piece(:indigo, 5, 4)])
  expect stock.cut(4, 5) fails NoPlace { .. }
  expect stock == stock_with([piece(:indigo, 5, 4)])
}
