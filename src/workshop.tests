// The workshops and the helpers that tests share. Each part has its own tests, in workshop/.
import ./helpers { piece, pinned_piece, stock_with }
import ./orders { GarmentSize }

// Nobody comes by in the first two days with this seed, so a test can seat its own customers.
const quiet_seed = 1064

pub const calico_bag = Order(:bag, :small, :cloth(:calico))
const medium_purse = Order(:purse, :medium, :scraps)
pub const indigo_shirt = Order(:shirt, :medium, :cloth(:indigo))
const large_shirt = Order(:shirt, :large, :cloth(:indigo))

fn Workshop.seat(
  edit self,
  name: Str,
  garment: Garment,
  material: Material,
  size: GarmentSize = :medium,
) {
  @greet(Visitor { name, order: Order(garment, size, material), budget: 100_000 })
}

// The pages' tests use this, since they can't see a method that's added here.
pub fn seat_in(edit shop: Workshop, name: Str, order: Order) {
  shop.seat(name, order.garment, order.material, order.size)
}

fn Workshop.wait(edit self, ticks: Int) {
  for _ in 0..ticks { @tick() }
}

fn Workshop.names(self) -> List<Text> { @bench.map(customer => customer.name) }

// The books count the difference as earned or spent.
fn Workshop.set_coins(edit self, coins: Size) {
  if coins > @coins { @earn(coins - @coins) } else { _ = @spend(@coins - coins) }
}

pub fn shop_with(pieces: [Piece], coins: Size = 100) -> Workshop {
  var shop = Workshop { ..Workshop(quiet_seed), stock: stock_with(pieces) }
  shop.set_coins(coins)
  shop
}

fn with_pinned_wax() -> Workshop {
  shop_with([pinned_piece(:wax, 2, 2), piece(:calico, 2, 4), piece(:khaki, 3, 3)])
}

// Lets him start a job, if he hasn't, and finish it.
fn Workshop.finish_job(edit self) {
  @tick()
  expect @job is not none
  while @job is not none { @tick() }
}

// The journal's lines about cloth that went to waste.
fn Workshop.losses_told(self) -> List<Text> {
  @journal.map(entry => entry.text).filter(text => text.contains("waste"))
}

// Leaves him to run the shop, with every fabric on order.
fn left_alone(
  seed: u64,
  weeks: Int,
  rule: KeepRule = KeepRule {},
  price_percent: Int = 100,
) -> Workshop {
  var shop = Workshop(seed)
  shop.set_keep_rule(rule)
  for fabric in Fabric.all { shop.toggle_standing_order(fabric) }
  for garment in Garment.all {
    shop.set_price(garment, garment.usual_price * price_percent / 100)
  }

  shop.wait(weeks * 7 * ticks_per_day)
  shop
}

// The next tick is the first dawn, and these fabrics are on standing order.
pub fn before_dawn(fabrics: [Fabric], coins: Size) -> Workshop {
  var shop = Workshop { ..shop_with([], coins), now: ticks_per_day - 1 }
  for fabric in fabrics { shop.toggle_standing_order(fabric) }
  shop
}

// These garments hang on their pegs, and all the cloth that's left is `pieces`.
pub fn shop_with_rail(
  garments: [(Peg, Order)],
  pieces: [Piece] = [],
  coins: Size = starting_coins,
) -> Workshop {
  var shop = shop_with([], coins), panels = 0
  for (peg, order) in garments {
    cloth: List<Piece> = match order.material {
      :cloth(fabric) => [Piece.bolt(fabric)]
      :scraps => [piece(:calico, 12, 9), piece(:indigo, 12, 9)]
    }

    shop.hanging[peg] = planner.find_plan(order, cloth).layout
    shop.labels[peg] = Label { order }
    panels += order.garment.area(order.size)
  }

  shop.stock = stock_with(pieces, panels)
  shop.review_orders()
  shop
}

// They're too much for the shelf to be low, but neither would make a large shirt.
pub const short_lengths: List<Piece> = [piece(:indigo, 7, 10), piece(:indigo, 7, 10)]

// He's sewing a large indigo shirt for the first peg, and these people have sat down for one.
// Indigo is on standing order, and the next tick is a dawn.
pub fn sewing_for(names: [Str], shelf: [Piece]) -> Workshop {
  var shop = shop_with([Piece.bolt(:indigo)])
  shop.set_label(0, large_shirt)
  while shop.job?.stage != :sewing { shop.tick() }
  shop.stock = stock_with(shelf, panels: Garment.shirt.area(:large))
  shop.now = ticks_per_day - 1
  shop.earn(100)
  shop.toggle_standing_order(:indigo)
  for name in names { shop.seat(name, :shirt, :cloth(:indigo), :large) }
  shop
}
