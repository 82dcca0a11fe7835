import ../player { Player }

test "a tool is bought from its page" {
  var player = Player()
  expect player.press("6bb").contains("There aren't enough coins for that.")
  expect player.app.shop.coins == 30 and player.press("4").contains("0 of 15")
}
