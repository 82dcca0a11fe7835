import ./cloth { Side }
import ./helpers { piece, stock_with }
import ./orders { GarmentSize }
import ./slow_cutter { panels_placed }

// Nobody comes by in the first two days with this seed, so a test can seat its own customers.
const quiet_seed = 1064

pub const calico_bag = Order(:bag, :small, :cloth(:calico))
const medium_purse = Order(:purse, :medium, :scraps)
pub const indigo_shirt = Order(:shirt, :medium, :cloth(:indigo))
const large_shirt = Order(:shirt, :large, :cloth(:indigo))

fn Workshop.seat(
  edit self,
  name: Str,
  garment: Garment,
  material: Material,
  size: GarmentSize = :medium,
) {
  @greet(Visitor { name, order: Order(garment, size, material), budget: 100_000 })
}

// The pages' tests use this, since they can't see a method that's added here.
pub fn seat_in(edit shop: Workshop, name: Str, order: Order) {
  shop.seat(name, order.garment, order.material, order.size)
}

fn Workshop.wait(edit self, ticks: Int) {
  for _ in 0..ticks { @tick() }
}

fn Workshop.names(self) -> List<Text> { @bench.map(customer => customer.name) }

// The books count the difference as earned or spent.
fn Workshop.set_coins(edit self, coins: Size) {
  if coins > @coins { @earn(coins - @coins) } else { _ = @spend(@coins - coins) }
}

pub fn shop_with(pieces: [Piece], coins: Size = 100) -> Workshop {
  var shop = Workshop { ..Workshop(quiet_seed), stock: stock_with(pieces) }
  shop.set_coins(coins)
  shop
}

// Lets him start a job, if he hasn't, and finish it.
fn Workshop.finish_job(edit self) {
  @tick()
  expect @job is not none
  while @job is not none { @tick() }
}

// The journal's lines about cloth that went to waste.
fn Workshop.losses_told(self) -> List<Text> {
  @journal.map(entry => entry.text).filter(text => text.contains("waste"))
}

// Leaves him to run the shop, with every fabric on order.
fn left_alone(
  seed: u64,
  weeks: Int,
  rule: KeepRule = KeepRule {},
  price_percent: Int = 100,
) -> Workshop {
  var shop = Workshop(seed)
  shop.set_keep_rule(rule)
  for fabric in Fabric.all { shop.toggle_standing_order(fabric) }
  for garment in Garment.all {
    shop.set_price(garment, garment.usual_price * price_percent / 100)
  }

  shop.wait(weeks * 7 * ticks_per_day)
  shop
}

// The next tick is the first dawn, and these fabrics are on standing order.
pub fn before_dawn(fabrics: [Fabric], coins: Size) -> Workshop {
  var shop = Workshop { ..shop_with([], coins), now: ticks_per_day - 1 }
  for fabric in fabrics { shop.toggle_standing_order(fabric) }
  shop
}

// These garments hang on their pegs, and all the cloth that's left is `pieces`.
pub fn shop_with_rail(
  garments: [(Peg, Order)],
  pieces: [Piece] = [],
  coins: Size = starting_coins,
) -> Workshop {
  var shop = shop_with([], coins), panels = 0
  for (peg, order) in garments {
    cloth: List<Piece> = match order.material {
      :cloth(fabric) => [Piece.bolt(fabric)]
      :scraps => [piece(:calico, 12, 9), piece(:indigo, 12, 9)]
    }

    shop.hanging[peg] = planner.find_plan(order, cloth).layout
    shop.labels[peg] = Label { order }
    panels += order.area()
  }

  shop.stock = stock_with(pieces, panels)
  shop.review_orders()
  shop
}

// They're too much for the shelf to be low, but neither would make a large shirt.
pub const short_lengths: List<Piece> = [piece(:indigo, 7, 10), piece(:indigo, 7, 10)]

// He's sewing a large indigo shirt for the first peg, and these people have sat down for one.
// Indigo is on standing order, and the next tick is a dawn.
pub fn sewing_for(names: [Str], shelf: [Piece]) -> Workshop {
  var shop = shop_with([Piece.bolt(:indigo)])
  shop.set_label(0, large_shirt)
  while shop.job?.stage != :sewing { shop.tick() }
  shop.stock = stock_with(shelf, panels: large_shirt.area())
  shop.now = ticks_per_day - 1
  shop.earn(100)
  shop.toggle_standing_order(:indigo)
  for name in names { shop.seat(name, :shirt, :cloth(:indigo), :large) }
  shop
}

test "a bolt is bought only if there are coins for it" {
  var shop = Workshop(quiet_seed)
  expect shop.buy_bolt(:wax) and shop.coins == 60
  expect not shop.buy_bolt(:wax) and shop.coins == 60
  expect shop.stock.shelf(:wax).size == 1 and shop.stock.bought == 240
}

test "the best shears and treadle halve the time for a shirt" {
  var shop = Workshop(quiet_seed)
  shop.earn(10_000)
  for tool in [Tool.shears, Tool.treadle] {
    expect List.filled_by(4, _ => shop.improve(tool)) == [true, true, true, false]
  }

  expect shop.takings.spent == 13 * (160 + 140)
  _ = shop.buy_bolt(:indigo)
  shop.seat("Ama", :shirt, :cloth(:indigo))
  shop.wait(63)
  expect shop.takings.orders == 1
}

type Action =
  | wait(u8)
  | buy(Fabric)
  | toggle_standing_order(Fabric)
  | invite(Garment, GarmentSize, Fabric)
  | set_rule(Side, u8)
  | pin(u8)
  | throw_out(u8)
  | move_to_front(u8)
  | turn_away(u8)
  | improve(Tool)
  | label(Peg, Garment, GarmentSize, Fabric)
  | clear_label(Peg)
  | peddle(Peg)
  | unpick(Peg)

fn Workshop.act(edit self, action: Action) {
  (scraps, seats) = (@stock.basket().size, @bench.size)
  match action {
    :wait(ticks) => @wait(ticks)
    :buy(fabric) => _ = @buy_bolt(fabric)
    :toggle_standing_order(fabric) => @toggle_standing_order(fabric)
    :invite(garment, size, fabric) =>
      @seat("Ama", garment, Order.in_fabric(garment, size, fabric).material, size)
    :set_rule(narrowest, area) => @set_keep_rule(KeepRule { narrowest, smallest_area: area })
    :pin(at) => if scraps > 0 { @toggle_pin(at % scraps) }
    :throw_out(at) => if scraps > 0 { _ = @throw_out(at % scraps) }
    :move_to_front(at) => if seats > 0 { @move_to_front(at % seats) }
    :turn_away(at) => if seats > 0 { @turn_away(at % seats) }
    :improve(tool) => _ = @improve(tool)
    :label(peg, garment, size, fabric) => @set_label(peg, Order.in_fabric(garment, size, fabric))
    :clear_label(peg) => @set_label(peg, none)
    :peddle(peg) => _ = @sell_to_peddler(peg)
    :unpick(peg) => _ = @unpick(peg)
  }
}

test "whatever the player does, the bench tells the truth and the basket never overflows" (
  seed: u64,
  actions: List<Action>,
) {
  set_time_limit(120s)
  var shop = left_alone(seed, weeks: 2)
  shop.earn(500)
  for action in actions {
    shop.act(action)
    var reviewed = copy shop
    reviewed.review_orders()
    expect shop.bench == reviewed.bench and shop.bench.size <= 5
    expect shop.labels == reviewed.labels
    expect shop.stock.basket().size <= 10 + 5 * shop.level(:basket)
    check_bench_against_slow_cutter(shop)
  }
}

// Lets him finish cutting, and then sees which orders the cloth that's really left would allow.
fn check_bench_against_slow_cutter(shop: Workshop) {
  var later = copy shop
  while later.stock.table is not none { later.carry_on() }
  for customer in shop.bench {
    placed = panels_placed(customer.order, later.stock.pieces)
    expect customer.missing == customer.order.panels.get(placed)?.part
  }
}

test "a well-kept basket earns more than keeping everything, which earns more than keeping nothing" {
  set_time_limit(120s)
  rules = [KeepRule { narrowest: 2, smallest_area: 6 }, KeepRule {}, KeepRule { narrowest: 10 }]
  coins = rules.map(rule => [u64(1), 2, 3].sum(seed => left_alone(seed, 9, rule).coins))
  expect coins[0] > coins[1] > coins[2] > 3 * starting_coins
}

test "the best price is neither the lowest nor the highest" {
  set_time_limit(120s)
  coins = [60, 120, 170].map(percent => left_alone(1, 9, price_percent: percent).coins)
  expect coins[0] < coins[1] and coins[1] > coins[2]
}
