import ../player { Player }

test "a price can be changed, and the share who agree follows it" {
  var player = Player()
  expect player.press("3").contains("75%")
  expect player.press("+++l").contains("41%") and player.app.shop.price(:shirt) == 76
  _ = player.press("j" + "-".repeat(20) + "hhh")
  expect player.app.shop.price(:uniform) == 1
}

test "- and + go all the way to 1 and 999" {
  var player = Player()
  _ = player.press("3" + "-".repeat(12))
  expect player.app.shop.price(:shirt) == 1

  player.app.shop.set_price(:shirt, 995)
  _ = player.press("+")
  expect player.app.shop.price(:shirt) == 999
}

test "from any price, a key moves it by its whole step or to the end of the range" {
  set_time_limit(120s)
  (key, step) = each(("-", -5), ("+", 5), ("=", 5), ("h", -1), ("l", 1))
  var player = Player()
  _ = player.press("3")
  for price in 1..=999 {
    player.app.shop.set_price(:shirt, price)
    _ = player.press(key)
    end = if step < 0 { 1 } else { 999 }
    expected = if (end - price).abs() < step.abs() { end } else { price + step }
    expect player.app.shop.price(:shirt) == expected
  }
}
