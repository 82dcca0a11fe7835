// The whole game, and what the player can do to it. Nothing here knows about the screen.
import ./cloth { Fabric }
import ./stock { Stock }

const starting_coins = 150

pub type Workshop { pub readonly coins: Size, pub readonly stock: Stock }

pub fn Workshop.new() -> Workshop { Workshop { coins: starting_coins, stock: Stock.new() } }

// Returns false if there aren't enough coins.
pub fn Workshop.buy_bolt(edit self, fabric: Fabric) -> Bool {
  claim result == (old @coins >= fabric.usual_price)
  claim @coins == old @coins - if result { fabric.usual_price } else { 0 }
  claim @stock.bought == old @stock.bought + if result { 240 } else { 0 }

  if @coins < fabric.usual_price { return false }
  @coins -= fabric.usual_price
  @stock.add_bolt(fabric)
  true
}
