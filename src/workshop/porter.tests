import ../helpers { order_of, piece, stock_with }
import ../slow_cutter { panels_placed }

test "the porter brings a standing order in the morning, if it's low and can be paid for" {
  var shop = Workshop(quiet_seed)
  for fabric in [Fabric.calico, Fabric.mango, Fabric.wax] { shop.toggle_standing_order(fabric) }
  _ = shop.buy_bolt(:calico)
  shop.wait(ticks_per_day - 1)
  expect shop.stock.bought == 240
  shop.wait(1)
  expect shop.stock.pieces.map(piece => piece.fabric) == [:calico, :mango]
  expect shop.takings.spent == 40 + 75
  expect shop.journal.last()?.text == "There weren't enough coins for the porter's wax print."
}

// It's the last tick before dawn, and he's cutting this order from the only bolt, whose fabric is
// on standing order.
fn cutting_before_dawn(order: Order) -> Workshop {
  :cloth(fabric) = order.material else panic("patchwork isn't cut from a bolt")
  var shop = Workshop(quiet_seed)
  _ = shop.buy_bolt(fabric)
  shop.toggle_standing_order(fabric)
  shop.wait(ticks_per_day - 5)
  shop.greet(Visitor { name: "Ama", order, budget: 100 })
  shop.wait(4)
  expect shop.job?.stage == :cutting and shop.stock.pieces.is_empty()
  shop
}

test "the porter counts what will come back from the table" {
  (order, comes_back, cost) = each(
    (Order(:bag, :small, :cloth(:calico)), 18, 0),
    (order_of(:cloth(:indigo), [(12, 10, :down)]), 12, 0),
    (order_of(:cloth(:indigo), [(13, 10, :down)]), 11, 65),
    (Order(:shirt, :medium, :cloth(:indigo)), 8, 65),
    // What comes back is long, but it's a scrap.
    (order_of(:cloth(:indigo), [(24, 1, :down)]), 0, 65),
  )
  var shop = cutting_before_dawn(order)
  (coins, fabric) = (shop.coins, shop.standing_orders.keys()[0])
  bolts = if cost == 0 { 0 } else { 1 }
  shop.tick()
  expect shop.coins == coins - cost and shop.stock.bought == 240 * (1 + bolts)
  shop.wait(ticks_per_day / 2)
  expect shop.stock.shelf(fabric).sum(piece => piece.length) == comes_back + 24 * bolts
}

test "the porter comes for a customer who's held up, though half a bolt will come back" {
  var shop = cutting_before_dawn(order_of(:cloth(:calico), [(12, 10, :down)]))
  shop.seat("Ben", :shirt, :cloth(:calico), :large)
  shop.tick()
  expect shop.stock.bought == 480 and shop.bench[0].missing is none
}

test "at every dawn, the porter brings just what would be short if the cutting were done" (
  seed: u64,
) {
  set_time_limit(120s)
  var shop = left_alone(seed, weeks: 0)
  shop.earn(100_000)
  for _ in 0..21 {
    shop.wait(ticks_per_day - 1 - shop.now % ticks_per_day)
    var later = copy shop
    while later.stock.table is not none { later.carry_on() }
    first_held_up = Fabric.all.map(fabric => shop.bench.find_where(customer => {
      customer.order.material == :cloth(fabric)
        and panels_placed(customer.order, later.stock.pieces) < customer.order.panels.size
    }))

    short = Fabric.all.filter(fabric => {
      first_held_up[Int(fabric)] is not none
        or later.stock.shelf(fabric).sum(piece => piece.length) < 12
    })

    in_turn = short.sorted_by(fabric => first_held_up[Int(fabric)] else bench_seats)
    var at_dawn = copy shop
    at_dawn.bring_standing_orders()
    expect at_dawn.stock.pieces == shop.stock.pieces + in_turn.map(Piece.bolt)
    shop.tick()
  }
}

fn Workshop.porters_lines(self) -> List<Text> {
  @journal.map(entry => entry.text).filter(text => text.contains("porter"))
}

fn brought(title: Str, cost: Int) -> Text { "The porter brought a bolt of {title} for {cost}." }

fn skipped(title: Str) -> Text { "There weren't enough coins for the porter's {title}." }

test "the porter first brings the fabric that a customer is held up for" {
  (coins, lines): (Size, List<Text>) = each(
    (100, [brought("wax print", 95), skipped("calico")]),
    (140, [brought("wax print", 95), brought("calico", 45)]),
    (90, [skipped("wax print"), brought("calico", 45)]),
  )
  var shop = before_dawn([:calico, :wax], coins)
  shop.seat("Ama", :shirt, :cloth(:wax))
  shop.tick()
  expect shop.porters_lines() == lines
}

test "the porter goes by the order of the bench" {
  (front, lines): (Size, List<Text>) = each(
    (0, [brought("mango stripe", 75), skipped("khaki"), skipped("calico")]),
    (1, [brought("khaki", 55), skipped("mango stripe"), brought("calico", 45)]),
  )
  var shop = before_dawn([:calico, :khaki, :mango], 100)
  shop.seat("Ama", :shirt, :cloth(:mango))
  shop.seat("Ben", :uniform, :cloth(:khaki))
  shop.move_to_front(front)
  shop.tick()
  expect shop.porters_lines() == lines
}

test "the porter doesn't put first someone who gives up at that very dawn" {
  var shop = before_dawn([:calico, :khaki, :wax], 100)
  shop.seat("Ama", :uniform, :cloth(:khaki))
  shop.seat("Ben", :shirt, :cloth(:wax))
  shop.bench[0].leaves_at = ticks_per_day
  shop.tick()
  expect shop.porters_lines() == [brought("wax print", 95), skipped("calico"), skipped("khaki")]
}

test "a bolt that nobody waits for never takes the coins for one that somebody does" (seed: u64) {
  var rng = random.new(seed)
  for _ in 0..20 {
    dawn = rng.between(1, 100) * ticks_per_day
    var shop = before_dawn(Fabric.all.filter(_ => rng.chance(0.8)), rng.below(300))
    shop.now = dawn - 1
    shop.stock = stock_with(Fabric.all.map(fabric => piece(fabric, rng.between(1, 14), 10)))
    for _ in 0..rng.below(6) {
      shop.greet(Visitor { ..Visitor.random(edit rng, none), budget: 100 })
    }

    for edit customer in shop.bench { customer.leaves_at = dawn + rng.below(5) }
    wanted = Fabric.all.filter(fabric => shop.bench.any(customer => {
      customer.order.material == :cloth(fabric)
        and customer.leaves_at > dawn
        and panels_placed(customer.order, shop.stock.pieces) < customer.order.panels.size
    }))

    coins = shop.coins
    shop.tick()
    cloth = shop.stock.pieces + (shop.stock.table?.taken else [])
    bolts = Fabric.all.filter(fabric => cloth.has(Piece.bolt(fabric)))
    expect cloth.size == 5 + bolts.size

    left = coins - wanted.filter(each => bolts.has(each)).sum(each => shop.bolt_price(each) + 5)
    for fabric in wanted {
      if shop.standing_orders.has(fabric) and not bolts.has(fabric) {
        expect left < shop.bolt_price(fabric) + 5
      }
    }
  }
}

// Each of the five low bits stands for a fabric.
fn Workshop.order_only(edit self, fabrics: Int) {
  for at, fabric in Fabric.all {
    if @standing_orders.has(fabric) != ((fabrics >> at) % 2 == 1) { @toggle_standing_order(fabric) }
  }
}

test "whatever the porter has been told, a player with nothing soon has a bolt that earns" (
  seed: u64,
  fabrics: u8,
  start: u16,
) {
  var shop = Workshop { ..Workshop(seed), now: start }
  _ = shop.spend(shop.coins)
  shop.order_only(fabrics)

  // This player looks in only just after the porter has been, which is the worst time.
  while shop.stock.bought == 0 {
    shop.wait(ticks_per_day - shop.now % ticks_per_day)
    if shop.stock.bought == 0 { _ = shop.buy_bolt(:calico) }
    expect shop.now - start <= 4 * ticks_per_day
  }

  fabric = (shop.stock.table?.taken else shop.stock.pieces)[0].fabric
  while not shop.bench.is_empty() { shop.turn_away(0) }
  if shop.job is none { shop.seat("Ama", :bag, :cloth(fabric)) }
  shop.wait(ticks_per_day / 2)
  expect shop.takings.orders >= 1
}

test "a shop that low prices have ruined recovers, with any standing orders left in place" {
  set_time_limit(120s)
  fabrics = each(0..32)
  var shop = left_alone(u64(fabrics), weeks: 3, price_percent: 5)
  _ = shop.spend(shop.coins)
  shop.order_only(fabrics)
  for garment in Garment.all { shop.set_price(garment, garment.usual_price) }

  // Mending alone would stop at 100 coins. With only calico and mango, few orders can be taken,
  // and this takes nearly six weeks.
  while shop.coins < 2 * starting_coins {
    if shop.stock.shelf(:calico).sum(piece => piece.length) < 12 { _ = shop.buy_bolt(:calico) }
    shop.wait(ticks_per_day)
    expect week_of(shop.now) < 3 + 8
  }
}
