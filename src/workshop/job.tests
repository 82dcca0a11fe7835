test "on opening day, he starts a shirt at once" (seed: u64) {
  var shop = Workshop.opening_day(seed)
  shop.tick()
  expect shop.job?.customer()?.name == "Abena" and shop.coins == 150
}

test "he cuts, sews and is paid by himself" {
  var shop = Workshop(quiet_seed)
  _ = shop.buy_bolt(:indigo)
  shop.seat("Ama", :shirt, :cloth(:indigo))
  shop.wait(75)
  expect shop.job?.stage == :cutting and shop.stock.panels == 0
  shop.wait(50)
  expect shop.job?.stage == :sewing and shop.stock.panels == 103 and shop.coins == 90
  shop.wait(1)
  expect shop.job is none
    and shop.coins == 150
    and shop.takings == Takings { orders: 1, earned: 60, spent: 60 }
}

test "he passes over an order that has no place, until the cloth is bought" {
  var shop = Workshop(quiet_seed)
  _ = shop.buy_bolt(:khaki)
  shop.seat("Ama", :shirt, :cloth(:wax))
  shop.seat("Ben", :bag, :cloth(:khaki))
  shop.wait(1)
  expect shop.job?.customer()?.name == "Ben" and shop.bench[0].missing == :front
  _ = shop.buy_bolt(:wax)
  expect shop.bench[0].missing is none
}

test "a customer pays the price that was agreed, and not a later one" {
  var shop = Workshop(quiet_seed)
  _ = shop.buy_bolt(:indigo)
  shop.set_price(:shirt, 70)
  shop.seat("Ama", :shirt, :cloth(:indigo))
  shop.set_price(:shirt, 999)
  shop.wait(126)
  expect shop.coins == 90 + 70
}

test "scraps from two garments become patchwork, at no cost in cloth" {
  var shop = Workshop(quiet_seed)
  _ = shop.buy_bolt(:calico) and shop.buy_bolt(:khaki)
  shop.seat("Ama", :purse, :scraps, :small)
  shop.seat("Ben", :shirt, :cloth(:calico), :large)
  shop.seat("Cal", :shirt, :cloth(:khaki), :large)
  shop.wait(130)
  expect shop.job?.customer()?.name == "Cal" and shop.bench[0].missing is none

  // If he's told to keep nothing from Cal's shirt, there won't be a second fabric.
  var fussy = copy shop
  fussy.set_keep_rule(KeepRule { narrowest: 10 })
  expect fussy.bench[0].missing == :patch

  shop.wait(250)
  expect shop.takings.orders == 3 and shop.takings.from_patchwork == 17 and shop.stock.bought == 480
}

test "a player with no coins and no cloth can buy a bolt again within three days" (seed: u64) {
  var shop = Workshop(seed)
  _ = shop.spend(shop.coins)
  shop.wait(3 * ticks_per_day)
  expect shop.buy_bolt(:calico)
}

test "mending alone doesn't make anyone rich" {
  var shop = Workshop(quiet_seed)
  _ = shop.spend(shop.coins)
  shop.wait(10 * ticks_per_day)
  expect shop.coins == 100
}
