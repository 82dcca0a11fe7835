import ../cloth { Side }
import ../customers { fabrics_asked_for }
import ../helpers { order_of, piece, pinned_piece }
import ../orders { GarmentSize }
import ../slow_cutter { fits_slowly }

test "he works for the first peg whose panels have a place, and then stops" {
  var shop = shop_with([Piece.bolt(:calico)])
  shop.set_label(0, Order(:shirt, :large, :cloth(:wax)))
  shop.set_label(1, calico_bag)
  shop.wait(50)
  expect shop.status_of(1) == :making(calico_bag) and shop.stock.panels == 0
  shop.wait(1)
  expect shop.job?.stage == :sewing and shop.stock.panels == 39
  shop.wait(500)
  expect shop.status_of(0) == :no_place(:front) and shop.status_of(1) == :hanging(calico_bag)
  expect shop.job is none and shop.stock.panels == 39
  expect shop.coins == 100 and shop.takings.orders == 0
}

test "with 99 coins, he first mends his way to 100" {
  var shop = shop_with([Piece.bolt(:calico)], coins: 99)
  shop.set_label(1, calico_bag)
  shop.wait(14)
  expect shop.is_mending() and shop.status_of(1) == :too_few_coins
  shop.wait(2)
  expect shop.coins == 100 and shop.status_of(1) == :making(calico_bag)
}

test "an order that fits comes before any peg, but not before one that he has begun" {
  var shop = shop_with([Piece.bolt(:calico), Piece.bolt(:khaki)])
  for peg in [4, 2] { shop.set_label(peg, calico_bag) }
  shop.tick()
  shop.seat("Ama", :bag, :cloth(:khaki))
  shop.finish_job()
  expect shop.status_of(2) == :hanging(calico_bag) and shop.names() == ["Ama"]
  shop.finish_job()
  expect shop.takings.orders == 1 and shop.status_of(4) == :ready
  shop.finish_job()
  expect shop.status_of(4) == :hanging(calico_bag)
}

fn Workshop.fabrics_cut(self) -> List<Fabric> {
  job = @job else return []
  job.layout.marks.map(mark => mark.spot.piece.fabric)
}

test "for the rail he passes over a pinned scrap" {
  var shop = with_pinned_wax()
  shop.set_label(0, medium_purse)
  shop.tick()
  expect shop.fabrics_cut() == [:calico, :khaki, :calico]
  shop.finish_job()
  expect shop.stock.pieces[0] == pinned_piece(:wax, 2, 2)
}

test "for a customer he still cuts a pinned scrap" {
  var shop = with_pinned_wax()
  shop.set_label(0, medium_purse)
  shop.seat("Ama", :purse, :scraps)
  shop.tick()
  expect shop.fabrics_cut() == [:wax, :calico, :khaki]
}

test "a peg that needs a pinned scrap waits until it's unpinned" {
  var shop = with_pinned_wax()
  shop.set_label(0, medium_purse)
  shop.toggle_pin(2)
  shop.wait(100)
  expect shop.stock.panels == 0 and shop.status_of(0) == :no_place(:patch)
  shop.toggle_pin(2)
  shop.tick()
  expect shop.fabrics_cut() == [:calico, :khaki, :calico]
}

test "he skips a peg whose fabric a waiting customer wants" {
  var shop = shop_with([piece(:calico, 8, 10)])
  shop.seat("Ama", :shirt, :cloth(:calico), :large)
  shop.set_label(0, calico_bag)
  shop.wait(100)
  expect shop.stock.panels == 0 and shop.status_of(0) == :cloth_is_wanted(:cloth(:calico))
  shop.turn_away(0)
  shop.tick()
  expect shop.status_of(0) == :making(calico_bag)
}

test "he skips patchwork while anyone waits for patchwork, and goes on to the next peg" {
  var shop = with_pinned_wax()
  shop.stock.add_bolt(:calico)
  shop.seat("Ama", :quilt, :scraps)
  shop.set_label(0, medium_purse)
  shop.set_label(1, calico_bag)
  shop.tick()
  expect shop.status_of(0) == :cloth_is_wanted(:scraps) and shop.status_of(1) == :making(calico_bag)
}

test "clearing a label leaves alone what's being made, and what hangs there" {
  var shop = shop_with([Piece.bolt(:calico)])
  shop.set_label(0, calico_bag)
  shop.wait(each(1, 60, 200))
  shop.set_label(0, none)
  shop.wait(200)
  expect shop.labels[0] is none and shop.status_of(0) == :hanging(calico_bag)
}

const shirt_panels: List<Piece> = [
  pinned_piece(:indigo, 7, 5),
  pinned_piece(:indigo, 7, 5),
  pinned_piece(:indigo, 4, 3),
  pinned_piece(:indigo, 4, 3),
  pinned_piece(:indigo, 5, 1),
  pinned_piece(:indigo, 2, 2),
]

fn Workshop.panels_on(self, peg: Peg) -> List<Piece> {
  garment = @hanging[peg] else panic("nothing hangs there")
  garment.marks
    .map(mark => mark.spot.piece)
    .map(cut => pinned_piece(cut.fabric, cut.length, cut.width))
}

test "an unpicked shirt's panels come back pinned whatever the rule says, and just once" {
  var shop = shop_with_rail([(0, indigo_shirt)])
  shop.set_keep_rule(KeepRule { narrowest: 3, smallest_area: 12 })
  before = copy shop
  expect shop.unpick(0) == :done(none) and shop.stock.basket() == shirt_panels
  expect before.stock.panels == 103 and shop.stock.panels == 0
  expect shop.stock.waste == 0 and shop.stock.bought == before.stock.bought
  expect shop.coins == before.coins and shop.takings == before.takings
  expect shop.demand == before.demand
  expect shop.journal.last()?.text
    == "A medium indigo stripe shirt was unpicked into 6 pinned scraps."

  after = copy shop
  expect shop.unpick(0) == :nothing_hangs and not shop.sell_to_peddler(0) and shop == after
}

test "he makes an unpicked shirt again, without a cut, only once its panels are unpinned" {
  var shop = shop_with_rail([(0, indigo_shirt)])
  expect shop.unpick(0) == :done(none)
  shop.wait(100)
  expect shop.labels[0]?.order == indigo_shirt and shop.status_of(0) == :no_place(:front)
  for scrap in 0..6 { shop.toggle_pin(scrap) }
  shop.finish_job()
  expect shop.status_of(0) == :hanging(indigo_shirt)
  expect shop.hanging[0]?.marks.all(mark => mark.cuts.is_empty()) == true
  expect shop.stock.pieces.is_empty() and shop.stock.panels == 103
}

test "a medium shirt's panels make a small one for a waiting customer, but not a large one" {
  var shop = shop_with_rail([(0, indigo_shirt)])
  shop.seat("Ama", :shirt, :cloth(:indigo), :large)
  shop.seat("Ben", :shirt, :cloth(:indigo), :small)
  expect shop.bench.map(customer => customer.missing is none) == [false, false]
  expect shop.unpick(0) == :done(none)
  expect shop.bench.map(customer => customer.missing is none) == [false, true]
  shop.finish_job()
  expect shop.journal.last()?.text == "Ben paid 51 for a small indigo stripe shirt."
  expect shop.coins == 150 + 51
}

test "the oldest scrap that isn't pinned makes way for the panels" {
  others = List.filled_by(6, at => piece(:khaki, 1 + at, 1))
  var shop = shop_with_rail([(0, calico_bag)], [piece(:wax, 3, 3)] + others)
  panels = shop.panels_on(0)
  (oldest_goes, waste) = each((true, 9), (false, 1))
  if not oldest_goes { shop.toggle_pin(0) }
  expect shop.stock.panels == 39 and shop.unpick(0) == :done(none)

  kept = if oldest_goes { others } else { [pinned_piece(:wax, 3, 3)] + others[1..] }
  expect shop.stock.basket() == kept + panels and panels.size == 4
  expect shop.stock.panels == 0 and shop.stock.waste == waste
}

test "the journal tells of each large scrap that makes way for the panels, oldest first" {
  wax = "The basket was full, and 20×9 of wax print went to waste."
  khaki = "The basket was full, and 6×5 of khaki went to waste."
  (second, waste, told): (Piece, Size, List<Text>) =
    each((piece(:khaki, 6, 5), 210, [wax, khaki]), (piece(:khaki, 7, 4), 208, [wax]))
  basket = [piece(:wax, 20, 9), second] + List.filled(6, piece(:calico, 1, 1))
  var shop = shop_with_rail([(0, calico_bag)], basket)
  expect shop.unpick(0) == :done(told.last())
  expect shop.stock.waste == waste and shop.losses_told() == told
}

test "unpicking takes one garment, and leaves alone the job that he's cutting" {
  var shop = shop_with_rail([(2, calico_bag), (4, calico_bag)], [Piece.bolt(:indigo)])
  shop.set_label(1, indigo_shirt)
  shop.wait(20)
  before = copy shop
  expect shop.unpick(1) == :nothing_hangs and shop == before
  expect shop.unpick(2) == :done(none) and shop.stock.basket() == before.panels_on(2)
  expect shop.job == before.job and shop.stock.table == before.stock.table

  shop.seat("Ama", :bag, :cloth(:calico), :small)
  expect shop.hanging == [none; 6] and shop.coins == 150 + 30
  shop.finish_job()
  expect shop.status_of(1) == :hanging(indigo_shirt)
}

test "every garment that can be labeled is unpicked into scraps that add up to it" {
  (garment, size) = (each(Garment.all), each(GarmentSize.all))
  fabric = each(fabrics_asked_for(garment))
  order = Order.in_fabric(garment, size, fabric)
  var shop = shop_with_rail([(0, order)])
  expect shop.unpick(0) == :done(none) and shop.stock.basket().size == order.panels.size
  expect shop.stock.basket().sum(scrap => scrap.area()) == garment.area(size)
}

test "a garment stays on its peg while the basket has too many pins to take its panels" {
  pins = List.filled(5, pinned_piece(:wax, 1, 1))
  var shop = shop_with_rail([(0, indigo_shirt)], pins)
  before = copy shop
  expect shop.unpick(0) == :too_many_pins and shop == before

  if each(true, false) {
    shop.toggle_pin(0)
    expect shop.unpick(0) == :done(none) and shop.stock.basket() == pins[1..] + shirt_panels
  } else {
    expect shop.improve(:basket)
    expect shop.unpick(0) == :done(none) and shop.stock.basket() == pins + shirt_panels
  }
}

// A shirt hangs on the first peg, and he's cutting a 2×2 panel from `source`.
fn cutting_from(source: Piece, others: [Piece]) -> Workshop {
  var shop = shop_with_rail([(0, indigo_shirt)], [source] + others)
  order = order_of(:cloth(source.fabric), [(2, 2, :down)])
  shop.greet(Visitor { name: "Ama", order, budget: 100 })
  shop.tick()
  expect shop.stock.table?.taken == [source]
  shop
}

test "a pin that's on the table counts against the panels, unless it's going to end" {
  pins = List.filled(4, pinned_piece(:wax, 1, 1))
  (length, outcome, basket): (Side, Unpicking, List<Piece>) = each(
    (4, :too_many_pins, pins + [pinned_piece(:mango, 2, 2)]),
    (3, :done(none), pins + shirt_panels),
  )
  var shop = cutting_from(pinned_piece(:mango, length, 2), pins)
  expect shop.unpick(0) == outcome
  shop.finish_job()
  expect shop.stock.basket() == basket
}

test "a place is kept for a pinned offcut, even if all that's in the basket is then pinned" {
  var shop = cutting_from(pinned_piece(:mango, 4, 2), List.filled(4, piece(:wax, 1, 1)))
  expect shop.unpick(0) == :done(none)
  for scrap in 0..3 { shop.toggle_pin(scrap) }
  shop.finish_job()
  expect shop.stock.basket()
    == List.filled(3, pinned_piece(:wax, 1, 1)) + shirt_panels + [pinned_piece(:mango, 2, 2)]
}

// This is written from the README's account of the rail, and mustn't call the program's own code
// for choosing a job.
fn expected_peg(shop: Workshop, pieces: [Piece]) -> Int? {
  if shop.coins < 100 or shop.bench.any(each => fits_slowly(each.order, pieces)) { return none }
  for peg in 0..6 {
    order = shop.labels[peg]?.order else continue
    if shop.hanging[peg] is none
        and shop.bench.all(each => each.order.material != order.material)
        and fits_slowly(order, pieces.filter(each => not each.is_pinned)) {
      return peg
    }
  }

  none
}

test "through a festival, he picks the right peg, and every garment is accounted for" (seed: u64) {
  set_time_limit(120s)
  var rng = random.new(seed), shop = left_alone(seed, weeks: 0), begun = 0, peddled = 0
  var unpicked = 0
  shop.earn(rng.below(1000))
  while shop.now < 14 * ticks_per_day - 1 {
    (peg, scraps) = (rng.below(6), shop.stock.basket().size)
    match rng.below(300) {
      0..=5 => shop.set_label(peg, Visitor.random(edit rng, none).order)
      6 => shop.set_label(peg, none)
      7 => if shop.sell_to_peddler(peg) { peddled += 1 }
      8..=11 => if scraps > 0 { shop.toggle_pin(rng.below(scraps)) }
      12 => if (shop.hanging[peg]?.order else shop.job?.layout.order) is some(order) {
        shop.greet(Visitor { name: "Ama", order, budget: 100 })
      }
      13 | 14 => if shop.unpick(peg) is :done(_) { unpicked += 1 }
      else => {}
    }

    was_idle = shop.job is none
    shop.tick()
    if was_idle and shop.job is some(job) and job.recipient is :peg(chosen) {
      begun += 1
      expect not job.layout.taken.any(each => each.is_pinned)
      expect shop.labels[chosen]?.order == job.layout.order
    }

    if shop.job is none and (not was_idle or shop.now % 50 == 0) { check_next_job(shop) }

    making = if shop.job?.recipient is some(:peg(_)) { 1 } else { 0 }
    sold = shop.demand.summary(shop.now).sold + peddled
    expect begun == making + shop.hanging.count(each => each is not none) + sold + unpicked
    expect shop.stock.basket().size <= 10
  }
}

fn check_next_job(shop: Workshop) {
  var next = copy shop
  next.start_job()
  chosen: Int? = if next.job?.recipient is some(:peg(peg)) { peg } else { none }
  expect chosen == expected_peg(shop, shop.stock.pieces)
}
