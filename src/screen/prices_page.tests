import ../calendar { ticks_per_day }
import ../customers { Price }
import ../player { Player }

test "a price can be changed, and the share who agree follows it" {
  var player = Player()
  expect player.press("3").contains("75%")
  expect player.press("+++l").contains("41%") and player.app.shop.price(:shirt) == 76
  _ = player.press("j" + "-".repeat(20) + "hhh")
  expect player.app.shop.price(:uniform) == 1
}

test "- and + go all the way to 1 and 999" {
  var player = Player()
  _ = player.press("3" + "-".repeat(12))
  expect player.app.shop.price(:shirt) == 1

  player.app.shop.set_price(:shirt, 995)
  _ = player.press("+")
  expect player.app.shop.price(:shirt) == 999
}

test "from any price, a key moves it by its whole step or to the end of the range" {
  set_time_limit(120s)
  (key, step) = each(("-", -5), ("+", 5), ("=", 5), ("h", -1), ("l", 1))
  var player = Player()
  _ = player.press("3")
  for price in 1..=999 {
    player.app.shop.set_price(:shirt, price)
    _ = player.press(key)
    end = if step < 0 { 1 } else { 999 }
    expected = if (end - price).abs() < step.abs() { end } else { price + step }
    expect player.app.shop.price(:shirt) == expected
  }
}

// Returns the share who agree to a shirt at this price, as the page shows it.
fn Player.share_at(edit self, price: Price) -> Text {
  @app.shop.set_price(:shirt, price)
  line = copy @press("3").lines()[15]
  line.words().first_where(word => word.ends_with("%")) else panic("no share is shown")
}

test "more visitors agree to a price once a festival begins" {
  var player = Player()
  expect player.share_at(60) == "75%" and player.share_at(90) == "12%"

  player.tick_shop_until(shop => shop.now == 7 * ticks_per_day)
  screen = player.press("1")
  expect screen.contains("Week 2, Mon")
  expect screen.contains("Mango Fair begins, and the road is full of people.")
  expect player.share_at(60) == "100%" and player.share_at(90) == "43%"
}
