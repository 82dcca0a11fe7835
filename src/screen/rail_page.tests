import ../app { Page }
import ../cloth { Piece }
import ../helpers { piece }
import ../orders { Order }
import ../player { Player }
import ../workshop { calico_bag, indigo_shirt, shop_with_rail }

const label_calico_bag = "\rjj\r"

// Returns what the Rail page shows for this peg, which is counted from 1.
fn Player.peg_line(edit self, peg: Int) -> Text {
  @screen().lines()[13 + peg].words().list().join(" ")
}

// The game is paused on the Rail page, with small calico bags hanging on these pegs, counted
// from 0.
fn with_bags_on(pegs: [Int]) -> Player {
  var player = Player()
  _ = player.press("b 7")
  for peg in pegs { player.app.shop.set_label(peg, calico_bag) }

  player.tick_shop_until(shop => pegs.all(peg => shop.hanging[peg] is not none))
  player
}

test "7 is the rail and 8 is the help, and every tab and key fits" {
  var player = Player()
  screen = player.press("7")
  expect screen.contains("6 Tools   7 Rail   8 Help") and screen.count("no label") == 6
  expect screen.contains("This week and last: 0 sold to customers, 0 lost.")
  expect not screen.contains("Lost most often")
  expect screen.contains("{Page.rail.keys}  ")
  expect player.press("\r").contains("{draft_keys}  ")
  expect player.press("8").contains("u unpicks")
}

test "a label counts only once it's confirmed" {
  var player = Player()
  _ = player.press("jb7j\rjlk")
  _ = player.watch(5)
  expect player.peg_line(2) == "▸ 2 uniform, ‹large›, khaki not confirmed yet"
  expect player.app.shop.job is none and player.app.shop.labels == [none; 6]

  _ = player.press("\r")
  expect player.peg_line(2) == "▸ 2 large khaki uniform he's about to start it"
  _ = player.watch(1)
  expect player.peg_line(2) == "▸ 2 large khaki uniform making: large khaki uniform"
}

test "Esc or another page drops a label that isn't confirmed, and c clears one that is" {
  var player = Player()
  _ = player.press("7{label_calico_bag}\rjc")
  expect player.peg_line(1) == "▸ 1 ‹purse›, small not confirmed yet"
  if each(true, false) {
    player.session.send_event(:key(:escape, :plain))
  } else {
    _ = player.press("17")
  }

  expect player.peg_line(1) == "▸ 1 small calico bag no place for a side"
  _ = player.press("c")
  expect player.peg_line(1) == "▸ 1 · no label"
}

test "a peg says when there are too few coins, or a customer wants its cloth" {
  var player = Player()
  _ = player.press("bb7{label_calico_bag}")
  expect player.peg_line(1) == "▸ 1 small calico bag you have under 100 coins"

  (order, wanted) = each(
    (Order(:uniform, :medium, :cloth(:indigo)), "indigo stripe"),
    (Order(:cushion, :medium, :scraps), "patchwork"),
  )
  player.app.shop.set_label(0, order)
  player.tick_shop_until(shop => shop.bench.any(each => each.order.material == order.material))
  expect player.peg_line(1) == "▸ 1 {order.title()} a customer is waiting for {wanted}"
}

test "x sells the chosen peg's garment, and only once it hangs there" {
  var player = Player()
  _ = player.press("b7{label_calico_bag}j{label_calico_bag}")
  expect player.peg_line(2) == "▸ 2 small calico bag an earlier peg comes first"
  _ = player.watch(1)
  expect player.peg_line(2) == "▸ 2 small calico bag he's busy with another job"
  expect player.press("x").contains("Nothing hangs on that peg") and player.app.shop.coins == 110

  player.tick_shop_until(shop => shop.hanging[1] is not none)
  expect player.screen().contains("A peddler offers 8.")
  expect not player.press("x").contains("nothing was sold")
  expect player.press("x").contains("118 coins")
  expect player.peg_line(1) == "1 small calico bag hanging: small calico bag"
  expect player.press("1").contains("A peddler paid 8 for a small calico bag.")
}

test "a sale to the peddler takes down the Rail page's own refusal, and no other notice" {
  var player = Player.at(shop_with_rail([(0, calico_bag), (1, calico_bag)], coins: 50))
  expect player.press(" 7jjx").contains("Nothing hangs on that peg, so nothing was sold.")
  expect player.press("kx").lines()[22].is_blank() and player.app.shop.hanging[1] is none

  too_dear = "There aren't enough coins for a bolt of wax print."
  expect player.press("2kb").contains(too_dear)
  expect player.press("7x").contains(too_dear) and player.app.shop.hanging[0] is none
}

test "u unpicks the chosen peg's garment while paused, and says so if there's none" {
  var player = with_bags_on([1, 2])
  before = copy player.app.shop
  screen = player.press("u")
  expect screen.contains("u unpick") and screen.contains("so nothing was unpicked.")
  expect player.app.shop == before

  expect not player.press("ju").contains("nothing was unpicked")
  expect player.app.shop.hanging[1] is none and player.app.shop.labels[1] is not none
  expect player.peg_line(3) == "3 small calico bag hanging: small calico bag"
  expect player.press("1").contains("A small calico bag was unpicked into 4 pinned scraps.")
  expect player.press("4").count("*") == 4

  books =
    player.press("5").lines()[15..17].map(line => line.words().filter_map(word => word.to_int())[0])
  expect books == [39, before.stock.basket().sum(scrap => scrap.area()) + 39]
}

test "u is ignored while a label is being written" {
  var player = with_bags_on([0])
  _ = player.press("\r")
  before = copy player.app
  _ = player.press("u")
  expect player.app == before

  player.session.send_event(:key(:escape, :plain))
  _ = player.screen()
  expect player.app == App { ..before, draft: none }
  _ = player.press("u")
  expect player.app.shop.hanging[0] is none
}

test "after u he begins the same garment from other cloth, unless c came first" {
  (keys, begun, on_table): (Str, Order?, List<Piece>) =
    each(("7u", indigo_shirt, [Piece.bolt(:indigo)]), ("7cu", none, []))
  var player = Player.at(shop_with_rail([(0, indigo_shirt)], [Piece.bolt(:indigo)], coins: 100))
  _ = player.press(keys)
  panels = player.app.shop.stock.basket()
  expect panels.size == 6 and panels.all(panel => panel.is_pinned)

  _ = player.watch(1)
  shop = player.app.shop
  expect shop.job?.layout.order == begun and (shop.stock.table?.taken else []) == on_table
  expect shop.job is none or shop.job?.recipient == :peg(0)
  expect shop.stock.basket() == panels
}

test "u says when the basket has too many pins" {
  var player = with_bags_on([0, 1, 2])
  _ = player.press("uju")
  before = copy player.app.shop
  expect player.press("ju").contains("too many pinned scraps to take its panels. Unpin some first.")
  expect player.app.shop == before

  expect not player.press("4hhhphp7jju").contains("too many pinned scraps")
  expect player.app.shop.hanging == [none; 6]
}

test "after u, the Rail page shows the last large scrap that went to waste" {
  (second, lost) =
    each((piece(:khaki, 6, 5), "6×5 of khaki"), (piece(:khaki, 7, 4), "20×9 of wax print"))
  basket = [piece(:wax, 20, 9), second] + List.filled(6, piece(:calico, 1, 1))
  var player = Player.at(shop_with_rail([(0, calico_bag)], basket))
  screen = player.press("7u")
  expect screen.contains("The basket was full, and {lost} went to waste.")
  expect screen.count("went to waste") == 1
}

test "the chosen scrap is still chosen after older ones have made way for panels" {
  var player = with_bags_on([0, 1, 2])
  chosen = copy (player.app.shop.stock.basket().last() else panic("the bags left scraps"))
  _ = player.press("4h")
  expect player.app.scrap.at > 1
  _ = player.press("7uju4")
  at = player.app.selected_scrap() else panic("the basket isn't empty")
  expect at == 1 and player.app.shop.stock.basket()[at] == chosen
}

test "the Rail page counts the customers that the journal says were lost" {
  var player = Player()
  player.tick_shop_until(shop => shop.journal.any(entry => entry.text.contains("gave up")))
  entry = copy (player.app.shop.journal.last() else panic("someone gave up"))
  (_, some(order)) = entry.text.cut_text("waiting for a ") else panic("it names no order")
  screen = player.press("7")
  expect screen.contains("This week and last: 0 sold to customers, 1 lost.")
  expect screen.contains("Lost most often: {order.trim_suffix(".")} (1).")
}
