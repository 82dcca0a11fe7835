import ../player { Player }
import ../workshop { Stage }

test "the figures in the books add up, at each stage of an order" {
  var player = Player()
  _ = player.press("bjbjb5")
  stage = each(Stage.cutting, Stage.sewing)
  player.tick_shop_until(shop => shop.takings.orders >= 2 and shop.job?.stage == stage)
  figures = player.screen().lines()[15..21].map(line => {
    line.words().filter_map(word => word.replace(",", "").to_int())[0]
  })

  expect figures[..5].sum() == figures[5] and figures[5] == 720 and figures[0] > 0
}
