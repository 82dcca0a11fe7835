import ../demand { Summary }
import ../helpers { piece }

fn Workshop.make(edit self, peg: Peg, order: Order) {
  @set_label(peg, order)
  @finish_job()
  expect @status_of(peg) == :hanging(order)
}

// Nothing fits for them, so they stay until they give up.
fn Workshop.fill_bench(edit self) {
  while @bench.size < bench_seats { @seat("Zed", :shirt, :cloth(:wax)) }
}

test "a visitor who agrees to the price buys from the first such peg, for a fifth more" {
  var shop = shop_with([Piece.bolt(:calico)])
  for peg in [4, 1] { shop.make(peg, calico_bag) }
  shop.fill_bench()
  shop.greet(Visitor { name: "Ama", order: calico_bag, budget: 100 })
  expect shop.coins == 130 and shop.takings.orders == 1
  expect shop.hanging[1] is none and shop.labels[1]?.order == calico_bag
  expect shop.journal.last()?.text == "Ama paid 30 for a small calico bag from the rail."

  shop.set_price(:bag, 50)
  shop.greet(Visitor { name: "Ben", order: calico_bag, budget: 100 })
  shop.seat("Cal", :bag, :cloth(:calico), :medium)
  expect shop.journal.last()?.text == "Cal saw that the bench was full, and walked on."
  shop.seat("Dee", :bag, :cloth(:khaki), :small)
  shop.seat("Eve", :shirt, :cloth(:calico), :small)
  expect shop.coins == 130 and shop.status_of(4) == :hanging(calico_bag)

  shop.seat("Fay", :bag, :cloth(:calico), :small)
  expect shop.coins == 170 and shop.hanging[4] is none
  expect shop.takings == Takings { orders: 2, earned: 70, spent: 50 }
}

test "a visitor buys patchwork from the rail while he's busy, and the fifth is rounded down" {
  var shop = with_pinned_wax()
  shop.make(0, medium_purse)
  shop.stock.add_bolt(:indigo)
  shop.seat("Ama", :shirt, :cloth(:indigo))
  shop.tick()
  shop.set_price(:purse, 24)
  shop.seat("Ben", :purse, :scraps)
  expect shop.job?.customer()?.name == "Ama" and shop.bench.is_empty()
  expect shop.takings == Takings { orders: 1, earned: 28, from_patchwork: 28, spent: 50 }
}

test "the first customer who's waiting for a rail garment takes it, at the price that was agreed" {
  var shop = shop_with([Piece.bolt(:calico)])
  shop.set_label(0, calico_bag)
  shop.wait(60)
  shop.seat("Zed", :bag, :cloth(:wax), :small)
  for name in ["Ama", "Ben"] { shop.seat(name, :bag, :cloth(:calico), :small) }
  shop.set_price(:bag, 50)
  shop.finish_job()
  expect shop.journal.last()?.text == "Ama paid 25 for a small calico bag."
  expect shop.coins == 125 and shop.takings.orders == 1
  expect shop.hanging[0] is none and shop.names() == ["Zed", "Ben"]
  expect shop.demand.summary(shop.now).sold == 1
  shop.tick()
  expect shop.job?.customer()?.name == "Ben"
}

test "a job outlasts a new label and a save, and the peddler buys it just once" {
  shirt = Order(:shirt, :medium, :cloth(:indigo))
  uniform = Order(:uniform, :small, :cloth(:khaki))
  var shop = shop_with([Piece.bolt(:indigo)])
  shop.set_label(0, shirt)
  shop.wait(20)
  expect not shop.sell_to_peddler(0) and shop.coins == 100
  shop.set_label(0, uniform)

  shop = bytes.try_decode<Workshop>(bytes.encode(shop)) else panic("it didn't read back")
  shop.finish_job()
  expect shop.status_of(0) == :hanging(shirt)
  expect shop.sell_to_peddler(0) and shop.coins == 120
  expect shop.journal.last()?.text == "A peddler paid 20 for a medium indigo stripe shirt."
  expect not shop.sell_to_peddler(0) and shop.coins == 120

  shop.earn(30)
  expect shop.buy_bolt(:khaki)
  shop.finish_job()
  expect shop.status_of(0) == :hanging(uniform)
}

test "the peddler goes by the usual price, and his purchase isn't an order finished" {
  var shop = shop_with([piece(:calico, 12, 9), piece(:khaki, 12, 9)])
  shop.make(0, Order(:quilt, :large, :scraps))
  shop.set_price(:quilt, each(1, 999))
  expect shop.sell_to_peddler(0)
  expect shop.takings == Takings { orders: 0, earned: 34, from_patchwork: 34, spent: 50 }
}

test "week 2's sales and losses are counted until week 3 ends" {
  week = 7 * ticks_per_day
  var shop = shop_with([Piece.bolt(:calico)])
  for peg in [0, 1] { shop.make(peg, calico_bag) }
  shop.now = week
  shop.fill_bench()
  for name in ["Ama", "Ben"] { shop.seat(name, :shirt, :cloth(:mango), :small) }
  shop.greet(Visitor { name: "Cal", order: calico_bag, budget: 99 })
  while not shop.bench.is_empty() { shop.turn_away(0) }

  for name in ["Dee", "Eve"] { shop.seat(name, :quilt, :scraps, :large) }
  shop.now += patience
  shop.lose_impatient_customers()
  shop.seat("Fay", :bag, :cloth(:calico), :small)
  expect shop.sell_to_peddler(1)

  // An order that's made for its customer isn't a rail garment.
  shop.seat("Gus", :bag, :cloth(:calico))
  shop.take_next_order()
  while shop.job is not none { shop.carry_on() }
  expect shop.takings.orders == 2

  expected = Summary { sold: 1, lost: 4, most_lost: (Order(:quilt, :large, :scraps), 2) }
  expect shop.demand.summary(shop.now) == expected and shop.demand.summary(3 * week - 1) == expected
  expect shop.demand.summary(3 * week) == Summary { sold: 0, lost: 0, most_lost: none }
}
