import ../player { Player }
import ../workshop { shop_with }

test "a tool is bought from its page" {
  var player = Player()
  expect player.press("6bb").contains("There aren't enough coins for that.")
  expect player.app.shop.coins == 30 and player.press("4").contains("0 of 15")
}

test "each deeper basket costs three times the last, and there are only three" {
  var player = Player.at(shop_with([], coins: 1700))
  _ = player.press(" 6")
  for left in ["1,580", "1,220", "140"] { expect player.press("b").contains(" {left} coins") }
  expect player.screen().contains("holds 25 scraps")

  screen = player.press("b")
  expect screen.contains("There's none better to be had.") and screen.contains(" 140 coins")
}
