import ../helpers { piece, pinned_piece, stock_with }
import ../slow_cutter { panels_placed }

test "the journal tells of a large offcut that a full basket has no room for, and of no other" {
  line = "The basket was full, and 16×9 of indigo stripe went to waste."
  (pins, narrowest, waste, told): (Size, Size, Size, List<Text>) =
    each((10, 1, 159, [line]), (0, 1, 0, []), (0, 10, 159, []), (10, 10, 159, []))
  var shop = shop_with(List.filled(pins, pinned_piece(:calico, 1, 1)) + [Piece.bolt(:indigo)])
  shop.set_keep_rule(KeepRule { narrowest })
  shop.seat("Ama", :bag, :cloth(:indigo), :large)
  shop.finish_job()
  expect shop.stock.waste == waste and shop.losses_told() == told
  if waste == 0 {
    expect shop.stock.basket()
      == [piece(:indigo, 2, 4), piece(:indigo, 16, 9), piece(:indigo, 7, 1)]
  }
}

test "the journal doesn't tell of a large scrap that the player throws out" {
  var shop = shop_with([piece(:wax, 20, 9)])
  expect shop.throw_out(0) and shop.journal.is_empty()
}

// Returns the pieces that have vanished in one step, oldest first, apart from offcuts that the rule
// rejects. It goes by the cloth alone, and mustn't call the program's own code for making room.
fn vanished(before: Workshop, after: Workshop) -> List<Piece> {
  var gone = copy before.stock.pieces, left = copy after.stock.pieces
  if before.stock.table is some(layout) and after.stock.table is none {
    gone.extend(
      leftovers(layout).filter(
        offcut => offcut.is_pinned or not offcut.is_scrap() or before.keep_rule.keeps(offcut)
      )
    )
  }

  if before.stock.table is none and after.stock.table is some(layout) { left.extend(layout.taken) }
  for kept in left {
    if gone.find_last_where(each => each == kept) is some(at) { gone.remove(at) }
  }

  gone
}

test "whatever happens, the journal tells of just the large scraps that vanish" (seed: u64) {
  set_time_limit(120s)
  var rng = random.new(seed), shop = left_alone(seed, weeks: 0)
  shop.earn(5000)
  while shop.now < 7 * ticks_per_day {
    scraps = shop.stock.basket().size
    match rng.below(200) {
      0..=3 => shop.set_label(rng.below(6), Visitor.random(edit rng, none).order)
      4..=7 => if scraps > 0 { shop.toggle_pin(rng.below(scraps)) }
      8 => shop.set_keep_rule(KeepRule { narrowest: [1, 1, 2, 6][rng.below(4)] })
      9 => if rng.chance(0.1) { _ = shop.improve(:basket) }
      else => {}
    }

    shop.journal.clear()
    before = copy shop
    if rng.chance(0.02) { _ = shop.unpick(rng.below(6)) } else { shop.tick() }
    large = vanished(before, shop).filter(each => each.length * each.width >= 30)
    expect shop.losses_told() == large.map(each => {
      "The basket was full, and {each.length}×{each.width} of {each.fabric.title} went to waste."
    })
  }
}

fn Workshop.porters_lines(self) -> List<Text> {
  @journal.map(entry => entry.text).filter(text => text.contains("porter"))
}

fn brought(title: Str, cost: Int) -> Text { "The porter brought a bolt of {title} for {cost}." }

fn skipped(title: Str) -> Text { "There weren't enough coins for the porter's {title}." }

test "the porter first brings the fabric that a customer is held up for" {
  (coins, lines): (Size, List<Text>) = each(
    (100, [brought("wax print", 95), skipped("calico")]),
    (140, [brought("wax print", 95), brought("calico", 45)]),
    (90, [skipped("wax print"), brought("calico", 45)]),
  )
  var shop = before_dawn([:calico, :wax], coins)
  shop.seat("Ama", :shirt, :cloth(:wax))
  shop.tick()
  expect shop.porters_lines() == lines
}

test "the porter goes by the order of the bench" {
  (front, lines): (Size, List<Text>) = each(
    (0, [brought("mango stripe", 75), skipped("khaki"), skipped("calico")]),
    (1, [brought("khaki", 55), skipped("mango stripe"), brought("calico", 45)]),
  )
  var shop = before_dawn([:calico, :khaki, :mango], 100)
  shop.seat("Ama", :shirt, :cloth(:mango))
  shop.seat("Ben", :uniform, :cloth(:khaki))
  shop.move_to_front(front)
  shop.tick()
  expect shop.porters_lines() == lines
}

test "the porter doesn't put first someone who gives up at that very dawn" {
  var shop = before_dawn([:calico, :khaki, :wax], 100)
  shop.seat("Ama", :uniform, :cloth(:khaki))
  shop.seat("Ben", :shirt, :cloth(:wax))
  shop.bench[0].leaves_at = ticks_per_day
  shop.tick()
  expect shop.porters_lines() == [brought("wax print", 95), skipped("calico"), skipped("khaki")]
}

test "a bolt that nobody waits for never takes the coins for one that somebody does" (seed: u64) {
  var rng = random.new(seed)
  for _ in 0..20 {
    dawn = rng.between(1, 100) * ticks_per_day
    var shop = before_dawn(Fabric.all.filter(_ => rng.chance(0.8)), rng.below(300))
    shop.now = dawn - 1
    shop.stock = stock_with(Fabric.all.map(fabric => piece(fabric, rng.between(1, 14), 10)))
    for _ in 0..rng.below(6) {
      shop.greet(Visitor { ..Visitor.random(edit rng, none), budget: 100 })
    }

    for edit customer in shop.bench { customer.leaves_at = dawn + rng.below(5) }
    wanted = Fabric.all.filter(fabric => shop.bench.any(customer => {
      customer.order.material == :cloth(fabric)
        and customer.leaves_at > dawn
        and panels_placed(customer.order, shop.stock.pieces) < customer.order.panels.size
    }))

    coins = shop.coins
    shop.tick()
    cloth = shop.stock.pieces + (shop.stock.table?.taken else [])
    bolts = Fabric.all.filter(fabric => cloth.has(Piece.bolt(fabric)))
    expect cloth.size == 5 + bolts.size

    left = coins - wanted.filter(each => bolts.has(each)).sum(each => shop.bolt_price(each) + 5)
    for fabric in wanted {
      if shop.standing_orders.has(fabric) and not bolts.has(fabric) {
        expect left < shop.bolt_price(fabric) + 5
      }
    }
  }
}
