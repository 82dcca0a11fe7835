import random
import ./cloth { Fabric, Side }
import ./cuts { Spot }
import ./helpers { order_of, piece }
import ./orders { Garment, GarmentSize, Stripes }
import ./slow_cutter { fits_among_any_scraps, panels_placed, squares, would_do }

test "every garment in every size and fabric can be cut from one new bolt" {
  fabric = each(Fabric.all)
  order =
    Order(each(Garment.shirt, Garment.uniform, Garment.bag), each(GarmentSize.all), :cloth(fabric))
  check_with_scissors(find_plan(order, [Piece.bolt(fabric)]), [Piece.bolt(fabric)])
}

test "no scraps can keep the slow cutter from fitting a garment on a new bolt" {
  fabric = each(Fabric.all)
  order = Order(
    each(Garment.all.filter(one => not one.is_patchwork)),
    each(GarmentSize.all),
    :cloth(fabric),
  )
  expect fits_among_any_scraps(order.panels, order.material, [Piece.bolt(fabric)])
}

test "a new bolt is enough among scraps that draw away any of the panels" (seed: u64) {
  var rng = random.new(seed)
  fabric = Fabric.all[rng.below(Fabric.all.size)]
  garment = [Garment.shirt, Garment.uniform, Garment.bag][rng.below(3)]
  order = Order(garment, GarmentSize.all[rng.below(3)], :cloth(fabric))
  for chosen in 0..1 << order.panels.size {
    var stock: List<Piece> = [Piece.bolt(fabric)]
    for at, panel in order.panels {
      if (chosen >> at) % 2 == 1 { stock.push(awkward_scrap(edit rng, fabric, panel)) }
    }

    rng.shuffle(edit stock)
    check_with_scissors(find_plan(order, stock), stock)
  }
}

// It's within a square or so of the panel's size, and may be the wrong way round.
fn awkward_scrap(edit rng: random.Rng, fabric: Fabric, panel: Panel) -> Piece {
  (high, wide) = (panel.height + rng.below(2), panel.width + rng.below(2))
  if rng.chance(0.2) == (panel.stripes is :across) {
    piece(fabric, high, wide)
  } else {
    piece(fabric, wide, high)
  }
}

test "enough area isn't enough if the shape is wrong" {
  strips = List.filled(10, piece(:calico, 24, 3))
  expect find_plan(Order(:shirt, :small, :cloth(:calico)), strips) fails NoPlace {
    panel: Panel { part: :front, .. },
  }
}

test "the panel that's named is the one that he couldn't get past" {
  stock = List.filled(2, piece(:wax, 6, 4))
  expect find_plan(Order(:shirt, :small, :cloth(:wax)), stock) fails NoPlace {
    panel: Panel { part: :sleeve, .. },
  }
}

test "he tries an untidier cut if the tidy one leaves no room" {
  // Cutting the 5 by 3 crosswise leaves the largest offcut, but not a strip that's 12 long.
  order = order_of(:cloth(:indigo), [(5, 3, :down), (12, 1, :down)])
  plan = find_plan(order, [piece(:indigo, 12, 4)])
  expect plan.layout.marks[0].cuts[0].way == :lengthwise
}

test "a piece that's exactly the panel needs no cut" {
  plan = find_plan(order_of(:cloth(:mango), [(5, 3, :across)]), [piece(:mango, 3, 5)])
  expect plan.layout.marks[0].cuts.is_empty() and plan.layout.offcuts.is_empty()
}

test "plans from random baskets can be followed with real scissors" {
  var rng = random.new(1), found = 0
  for _ in 0..300 {
    fabrics = [Fabric.khaki, Fabric.indigo]
    stock =
      List.filled_by(12, _ => piece(fabrics[rng.below(2)], rng.between(1, 12), rng.between(1, 10)))
    garment = Garment.all[rng.below(Garment.all.size)]
    order = Order.in_fabric(garment, GarmentSize.all[rng.below(3)], fabrics[rng.below(2)])
    plan = find_plan(order, stock) catch _ { continue }
    check_with_scissors(plan, stock)
    found += 1
  }

  expect 100 < found < 300
}

test "he refuses an order only if every way that he tries would fail" (seed: u64) {
  var rng = random.new(seed)
  for _ in 0..10 {
    stock = random_stock(edit rng)
    garment = Garment.all[rng.below(Garment.all.size)]
    order = Order.in_fabric(garment, GarmentSize.all[rng.below(3)], stock[0].fabric)
    check_against_slow_cutter(order, stock)
  }
}

// One piece is only just enough for these, so the turns and the order of the cuts decide.
test "he finds every tight layout of three panels that the slow cutter does" {
  (fabric, stripes) = each(
    (Fabric.khaki, Stripes.down),
    (Fabric.indigo, Stripes.down),
    (Fabric.indigo, Stripes.across),
    (Fabric.indigo, Stripes.any_way),
  )
  shapes: List<(Side, Side, Stripes)> =
    [(1, 4), (2, 2), (2, 3), (3, 1), (4, 2), (5, 1)].map(((high, wide)) => (high, wide, stripes))
  stock = [piece(fabric, each(4, 5), each(3, 4))]
  for first in shapes {
    for second in shapes {
      for third in shapes {
        check_against_slow_cutter(order_of(:cloth(fabric), [first, second, third]), stock)
      }
    }
  }
}

test "he doesn't pass over a smaller piece, even if that loses the order" {
  // The first patch would have to come from the larger scrap, to leave the calico for the second.
  order = order_of(:scraps, [(2, 2, :any_way), (1, 4, :any_way)])
  expect find_plan(order, [piece(:calico, 2, 4), piece(:wax, 3, 3)]) fails NoPlace { .. }
}

test "of pieces with the same area, he takes one on the table, and otherwise the oldest" {
  order = order_of(:cloth(:indigo), [(4, 4, :down), (2, 2, :down)])
  (long, wide) = (piece(:indigo, 3, 2), piece(:indigo, 2, 3))
  expect find_plan(order, [piece(:indigo, 4, 2), piece(:indigo, 6, 4)]).layout.taken.size == 1
  expect find_plan(order, [long, wide, piece(:indigo, 4, 4)]).untouched == [wide]
  expect find_plan(order, [wide, long, piece(:indigo, 4, 4)]).untouched == [long]
}

test "he doesn't try a newer piece of the same area, even if that loses the order" {
  purse = Order(:purse, :medium, :scraps)
  (calico, mango, strip) = (piece(:calico, 3, 2), piece(:mango, 2, 3), piece(:mango, 6, 2))
  expect missing_part(purse, [calico, mango, strip]) == :patch
  expect missing_part(purse, [mango, calico, strip]) is none
}

// Mostly scraps, and now and then a length from the shelf.
fn random_stock(edit rng: random.Rng) -> List<Piece> {
  fabrics = [Fabric.khaki, Fabric.indigo, Fabric.mango][..rng.between(1, 3)]
  List.filled_by(rng.between(1, 10), _ => {
    fabric = fabrics[rng.below(fabrics.size)]
    if rng.chance(0.15) {
      piece(fabric, rng.between(5, 16), 10)
    } else {
      piece(fabric, rng.between(1, 9), rng.between(1, 9))
    }
  })
}

fn check_against_slow_cutter(order: Order, stock: [Piece]) {
  placed = panels_placed(order, stock)
  plan = find_plan(order, stock) catch e {
    expect order.panels.get(placed) == e.panel
    return
  }

  expect placed == order.panels.size
  check_with_scissors(plan, stock)
}

// A loose rectangle of cloth: which piece it came from, and its left, top, right and bottom edges.
type Loose = (Int, Int, Int, Int, Int)

fn loose(spot: Spot) -> Loose {
  (spot.source, spot.x, spot.y, spot.x + spot.piece.length, spot.y + spot.piece.width)
}

// Follows the plan as a person would, using none of the program's geometry. Each cut has to go
// right through a rectangle that's lying loose, and each panel has to come free at the right size,
// from the smallest piece that suited it.
fn check_with_scissors(plan: Plan, stock: [Piece]) {
  layout = plan.layout
  expect (layout.taken + plan.untouched).sorted_by(piece_key) == stock.sorted_by(piece_key)
  expect layout.marks.map(mark => mark.panel) == layout.order.panels

  // The rest stays in order of age, and of two that are alike, it's the older that's taken.
  var rest = copy stock
  for taken in layout.taken {
    rest.remove(rest.find(taken) else panic("it wasn't in stock"))
  }

  expect plan.untouched == rest

  var lying = List<Loose>()
  for source, whole in layout.taken { lying.push((source, 0, 0, whole.length, whole.width)) }
  var last_fabric: Fabric? = none
  for mark in layout.marks {
    // The pieces that he takes out for later panels are lying here too.
    at_hand = plan.untouched + lying.map(((source, left, top, right, bottom)) => {
      piece(layout.taken[source].fabric, right - left, bottom - top)
    })

    suitable =
      at_hand.filter(each => would_do(each, mark.panel, layout.order.material, last_fabric))
    expect lying.has(loose(mark.from))
    expect would_do(mark.from.piece, mark.panel, layout.order.material, last_fabric)
    expect suitable.map(squares).min() == squares(mark.from.piece)
    last_fabric = mark.from.piece.fabric

    for cut in mark.cuts {
      (source, left, top, right, bottom) = pick_up(edit lying, loose(cut.through))
      if cut.way is :crosswise {
        lying.extend([
          (source, left, top, left + cut.at, bottom),
          (source, left + cut.at, top, right, bottom),
        ])
      } else {
        lying.extend([
          (source, left, top, right, top + cut.at),
          (source, left, top + cut.at, right, bottom),
        ])
      }
    }

    (source, left, top, right, bottom) = pick_up(edit lying, loose(mark.spot))
    (along_stripes, over_stripes) = (right - left, bottom - top)
    is_down = along_stripes == mark.panel.height and over_stripes == mark.panel.width
    is_across = along_stripes == mark.panel.width and over_stripes == mark.panel.height
    expect is_down or is_across
    if layout.taken[source].fabric is :indigo | :mango {
      if mark.panel.stripes is :down { expect is_down }
      if mark.panel.stripes is :across { expect is_across }
    }
  }

  expect lying.sorted() == layout.offcuts.map(loose).sorted()
}

fn pick_up(edit lying: List<Loose>, wanted: Loose) -> Loose {
  lying.remove(lying.find(wanted) else panic("that cloth isn't lying loose"))
}

fn piece_key(cloth: Piece) -> (Int, Int, Int) { (Int(cloth.fabric), cloth.length, cloth.width) }
