test "a bolt is bought only if there are coins for it" {
  var shop = Workshop(quiet_seed)
  expect shop.buy_bolt(:wax) and shop.coins == 60
  expect not shop.buy_bolt(:wax) and shop.coins == 60
  expect shop.stock.shelf(:wax).size == 1 and shop.stock.bought == 240
}

test "the best shears and treadle halve the time for a shirt" {
  var shop = Workshop(quiet_seed)
  shop.earn(10_000)
  for tool in [Tool.shears, Tool.treadle] {
    expect List.filled_by(4, _ => shop.improve(tool)) == [true, true, true, false]
  }

  expect shop.takings.spent == 13 * (160 + 140)
  _ = shop.buy_bolt(:indigo)
  shop.seat("Ama", :shirt, :cloth(:indigo))
  shop.wait(63)
  expect shop.takings.orders == 1
}

test "a well-kept basket earns more than keeping everything, which earns more than keeping nothing" {
  set_time_limit(120s)
  rules = [KeepRule { narrowest: 2, smallest_area: 6 }, KeepRule {}, KeepRule { narrowest: 10 }]
  coins = rules.map(rule => [u64(1), 2, 3].sum(seed => left_alone(seed, 9, rule).coins))
  expect coins[0] > coins[1] > coins[2] > 3 * starting_coins
}

test "the best price is neither the lowest nor the highest" {
  set_time_limit(120s)
  coins = [60, 120, 170].map(percent => left_alone(1, 9, price_percent: percent).coins)
  expect coins[0] < coins[1] and coins[1] > coins[2]
}
