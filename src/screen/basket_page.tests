import ../helpers { piece }
import ../player { Player }
import ../workshop { Workshop }

test "scraps can be chosen, pinned and thrown out" {
  var player = Player()
  _ = player.press("bjbjb")
  player.tick_shop_until(shop => shop.stock.basket().size >= 3)
  [first, second, third, ..] = player.app.shop.stock.basket() else panic("there are three")
  waste = player.app.shop.stock.waste

  expect player.press("4lp")
    .contains("{second.fabric.title}, {second.length}×{second.width}, pinned")
  _ = player.press("hx")
  expect player.app.shop.stock.basket()[..2] == [Piece { ..second, is_pinned: true }, third]
  expect player.app.shop.stock.waste == waste + first.area()
  expect player.press("p" + "x".repeat(12) + "plh").contains("The basket is empty.")
}

test "x leaves a pinned scrap alone until it's unpinned" {
  var player = Player.at(Workshop.opening_day(1))
  player.tick_shop_until(shop => shop.job?.stage == :sewing)
  _ = player.press(" 4")
  waste = player.app.shop.stock.waste
  large = piece(:indigo, 5, 9)
  others: List<Piece> = [piece(:indigo, 2, 4), piece(:indigo, 2, 2)]
  expect player.app.shop.stock.basket() == [large] + others

  expect player.press("px").contains("That scrap is pinned. Press p to unpin it first.")
  expect player.app.shop.stock.basket() == [Piece { ..large, is_pinned: true }] + others
  expect player.app.shop.stock.waste == waste

  expect not player.press("px").contains("That scrap is pinned.")
  expect player.app.shop.stock.basket() == others and player.app.shop.stock.waste == waste + 45
}

// The basket is full, and its oldest scrap will soon go. No two of its scraps are alike.
fn watching_the_basket() -> Player {
  var player = Player()
  _ = player.press("sjsjsjsjs")
  player.tick_shop_until(shop => {
    basket = shop.stock.basket()
    basket.size == 10 and Set.of(basket).size == 10 and shop.job?.stage == :cutting
  })

  _ = player.press("4")
  player
}

test "x and p act on the chosen scrap, after older ones have gone" {
  var player = watching_the_basket()
  chosen = copy player.app.shop.stock.basket()[9]
  _ = player.press("h")
  player.run_game_until(shop => shop.stock.basket()[9] != chosen)
  basket = player.app.shop.stock.basket()
  at = basket.find(chosen) else panic("it's still there")

  (key, in_its_place): (Str, List<Piece>) =
    each(("x", []), ("p", [Piece { ..chosen, is_pinned: true }]))
  _ = player.press(key)
  expect player.app.shop.stock.basket() == basket[..at] + in_its_place + basket[at + 1..]
}

test "x and p spare the next scrap, if the chosen one has gone" {
  var player = watching_the_basket()
  chosen = copy player.app.shop.stock.basket()[0]
  player.run_game_until(shop => not shop.stock.basket().has(chosen))
  before = copy player.app.shop
  screen = player.press(each("x", "p"))
  expect player.app.shop == before and screen.contains("has left the basket")

  _ = player.press("x")
  expect player.app.shop.stock.basket() == before.stock.basket()[1..]
}

test "once the last scrap is thrown out, the selection doesn't jump to a new one" {
  var player = watching_the_basket()
  chosen = copy player.app.shop.stock.basket()[8]
  _ = player.press("hx")
  player.run_game_until(shop => shop.stock.basket().last() != chosen)
  _ = player.press("p")
  expect player.app.shop.stock.basket().filter(scrap => scrap.is_pinned)
    == [Piece { ..chosen, is_pinned: true }]
}

test "the rule for keeping scraps can be changed" {
  var player = Player()
  screen = player.press("4jhlljlll")
  expect screen.contains("at least ‹3› wide") and screen.contains("at least ‹4› squares")
}

test "the rule's width stays from 1 to 10, and its area from 1 to 240" {
  (right, left) = ("\x1b[C", "\x1b[D")
  var player = Player.at(Workshop.opening_day(1))
  expect player.press("4j" + right.repeat(12)).contains("at least ‹10› wide")
  expect player.press("j" + right.repeat(250)).contains("at least ‹240› squares")
  expect player.press(left.repeat(250)).contains("at least ‹1› squares")
  expect player.press("k" + left.repeat(12)).contains("at least ‹1› wide")
}
