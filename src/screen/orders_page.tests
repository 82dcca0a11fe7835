import ../cloth { Piece }
import ../player { Player }
import ../workshop { Workshop, sewing_for, short_lengths }

test "panels are listed with arrows only on striped cloth" {
  expect panel_list(Order(:bag, :small, :cloth(:mango))) == "side 3×4↔ (2), base 2×4, strap 1×7↔"
  expect panel_list(Order(:bag, :small, :cloth(:wax))) == "side 3×4 (2), base 2×4, strap 1×7"
  expect panel_list(Order(:shirt, :large, :cloth(:indigo))).char_count() <= 77
}

test "the bench shows what's missing, and can be reordered and thinned" {
  var player = Player()
  player.tick_shop_until(shop => shop.bench.size == 3)
  [first, second, third] = copy player.app.shop.bench else panic("three are waiting")
  screen = player.press("1")
  expect screen.contains(first.order.title()) and screen.count("no place for a") == 3

  _ = player.press("jjn")
  expect player.app.shop.bench == [third, first, second]
  expect player.press("jx").contains("{first.name} was told to try another day.")
  _ = player.press("jxn")
  expect player.app.shop.bench == [third, second]
}

test "an empty bench says so, until someone sits down" {
  var player = Player()
  expect player.press("1").lines()[14..20].join("").trim() == "Nobody is waiting."
  player.tick_shop_until(shop => shop.bench.size == 1)
  expect not player.screen().contains("Nobody is waiting.")

  screen = player.press("x")
  expect screen.contains("Nobody is waiting.") and screen.contains("was told to try another day.")
}

fn is_waiting(shop: Workshop, name: Str) -> Bool { shop.bench.any(each => each.name == name) }

// Three are waiting, and the first of them will soon give up.
fn watching_the_bench() -> Player {
  var player = Player()
  player.tick_shop_until(shop => shop.bench.size == 3)
  _ = player.press("1")
  player
}

test "x and n act on the chosen customer, after the bench has moved up" {
  var player = watching_the_bench()
  [first, second, third] = copy player.app.shop.bench else panic("three are waiting")
  _ = player.press("jj")
  player.run_game_until(shop => not is_waiting(shop, first.name))
  expect player.screen().contains("▸ {third.name}")

  later = copy player.app.shop.bench[2..]
  (key, expected) = each(("x", [second] + later), ("n", [third, second] + later))
  _ = player.press(key)
  expect player.app.shop.bench == expected
}

test "x and n spare the next customer, if the chosen one has gone" {
  var player = watching_the_bench()
  [first, second, ..] = copy player.app.shop.bench else panic("three are waiting")
  player.run_game_until(shop => not is_waiting(shop, first.name))
  expect player.screen().contains("▹ {second.name}")

  before = copy player.app.shop
  screen = player.press(each("x", "n"))
  expect player.app.shop == before and screen.contains("has left the bench")

  // Now that the player has been told, the marked one counts as chosen.
  expect screen.contains("▸ {second.name}")
  expect player.press("x").contains("{second.name} was told to try another day.")
}

test "Orders says that a customer's garment is being made for the rail, whether or not it fits" {
  shelf: List<Piece> = each(short_lengths, [Piece.bolt(:indigo)])
  var player = Player.at(sewing_for(["Ama"], shelf))
  expect player.press("1").lines()[14].ends_with("  being made for the rail")
  expect not player.press("2").contains("1 order")
}

test "only the first customer who wants it is told that it's being made for the rail" {
  var player = Player.at(sewing_for(["Ama", "Ben"], short_lengths))
  expect player.press("2").contains("1 order")
  (keys, first, second) = each(("1", "Ama", "Ben"), ("1jn", "Ben", "Ama"))
  lines = player.press(keys).lines().map(line => "{line}")
  expect lines[14].contains(first) and lines[14].contains("being made for the rail")
  expect lines[15].contains(second) and lines[15].contains("no place")
}
