import ../player { Player }

test "Help says plainly what visitors and the peddler pay" {
  var player = Player()
  screen = player.press("8")
  expect screen.contains("Visitors pay a fifth more.")
  expect screen.contains("A peddler pays only a third of the usual quote. u unpicks to scraps.")
}
