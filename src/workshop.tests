test "a bolt is bought only if there are coins for it" {
  var shop = Workshop.new()
  expect shop.buy_bolt(:wax) and shop.coins == 60
  expect not shop.buy_bolt(:wax) and shop.coins == 60
  expect shop.stock.shelf(:wax).size == 1 and shop.stock.bought == 240
}
