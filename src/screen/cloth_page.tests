import ../orders { Order }
import ../player { Player, down }
import ../workshop { before_dawn, seat_in }

test "b buys a bolt of the selected cloth" {
  var player = Player()
  screen = player.press("{down}b")
  expect screen.contains("100 coins") and screen.contains("24 long")
  expect player.app.shop.stock.shelf(:khaki).size == 1
}

test "s starts and stops a standing order" {
  var player = Player()
  expect player.press("js").count("yes") == 1 and player.app.shop.standing_orders.has(:khaki)
  expect player.press("s").count("yes") == 0
}

test "a festival is announced ahead, and named while it lasts" {
  var player = Player()
  expect player.screen().contains("Mango Fair is in 7 days. People will want mango stripe shirts.")
  player.tick_shop_until(shop => shop.festival() is not none)
  screen = player.screen()
  expect screen.lines()[0].contains("Week 2, Mon") and screen.lines()[0].contains("Mango Fair")
  expect screen.lines().any(line => line.contains("mango stripe") and line.contains("dear"))
}

test "two who are held up show as two orders, and the porter brings them one bolt" {
  var shop = before_dawn([:wax], coins: 200)
  for name in ["Ama", "Ben"] {
    seat_in(edit shop, name, Order(:shirt, :medium, :cloth(:wax)))
  }

  var player = Player.at(shop)
  expect player.screen()
    .lines()
    .any(line => line.contains("wax print") and line.contains("2 orders"))
  expect player.watch(1).contains("105 coins") and player.app.shop.stock.bought == 240
  expect player.press("1").contains("The porter brought a bolt of wax print for 95.")
}
