import ./calendar { ticks_per_day }
import ./helpers { piece }
import ./orders { Order }
import ./player { Player, down }
import ./tools { Tool }
import ./workshop { Workshop, calico_bag, shop_with_rail }

test "a purchase that's refused says why, for a few seconds" {
  var player = Player()
  expect player.press("kbb").contains("There aren't enough coins for a bolt of wax print.")
  expect not player.watch(41).contains("enough coins")
}

test "time can be hurried and paused" {
  var player = Player()
  _ = player.watch(10)
  expect player.app.shop.now == 10 and player.press("f").contains("×4")
  _ = player.watch(10)
  expect player.app.shop.now == 50 and player.press(" ").contains("paused")
  _ = player.watch(10)
  expect player.app.shop.now == 50
}

test "a window that's too small says so" {
  var player = Player(each((79, 24), (80, 23)))
  expect player.screen().contains("Please enlarge the window")
}

test "keys that are pressed in a small window do nothing, then or later" {
  var player = Player()
  player.app = App { shop: Workshop.opening_day(1) }
  _ = player.press(" 2")
  player.session.resize((60, 20))

  // The keys may come before the small window has been drawn.
  if each(true, false) { _ = player.screen() }
  _ = player.press("bs 4")
  player.session.resize((80, 24))
  screen = player.watch(5)
  expect screen.contains("paused") and screen.contains("150 coins") and player.app.page == :cloth
  expect player.app.shop.standing_orders.is_empty()
  expect player.press("b").contains("110 coins")
}

test "in a small window, time passes and q is the only key that does anything, on any page" {
  var player = Player(each((79, 24), (80, 23), (0, 0)))
  player.app = App { shop: Workshop.opening_day(1), page: each(Page.all) }
  player.tick_shop_until(shop => not shop.stock.basket().is_empty() and not shop.bench.is_empty())
  before = copy player.app
  for key in ["\t", "\x1b[A", down, "\x1b[C", "\x1b[D"] { _ = player.press(key) }
  for code in u8(' ')..='~' {
    if code != 'q' { _ = player.press("{Char(code)}") }
    expect player.app == before and not player.session.has_quit()
  }

  _ = player.watch(10)
  expect player.app.shop.now == before.shop.now + 10
  _ = player.press("q")
  expect player.session.has_quit()
}

test "in the hundred and seventh week, a pause doesn't run into the festival's name" {
  var player = Player()
  while week_of(player.app.shop.now) < 106 { player.app.shop.tick() }
  expect player.press(" ").lines()[0].contains("Week 107, Mon  paused Harvest Market")
}

test "every part of the header stays whole and apart, until the player has a million coins" {
  set_time_limit(120s)
  var player = Player()
  _ = player.press("sjsjsjsjs" + "4jljlllll" + "3++j++j+j+j+j+++")
  while player.app.shop.coins < 1_010_000 {
    edit shop = player.app.shop
    for _ in 0..7 * ticks_per_day { shop.tick() }
    for tool in Tool.all {
      if shop.coins > 6000 { _ = shop.improve(tool) }
    }

    expect week_of(shop.now) < 1500

    for is_paused in [false, true] { check_header(App { ..player.app, is_paused }) }
  }
}

fn check_header(app: App) {
  shop = app.shop
  pace = if app.is_paused { "paused" } else { "×1" }
  festival = shop.festival()?.title else ""
  parts = "Week {week_of(shop.now) + 1}, Mon {pace} {festival} {shop.coins.with_commas()} coins"
  for columns in [least_columns, least_columns + 3, most_columns] {
    words = header(columns, app).text().words().list().join(" ")
    name = words.strip_suffix(parts.words().list().join(" "))
    expect name == "Tailor Under the Mango Tree " or (name == "Tailor " and columns < most_columns)
  }
}

// Returns what the Rail page shows for this peg, which is counted from 1.
fn Player.peg_line(edit self, peg: Int) -> Text {
  @screen().lines()[13 + peg].words().list().join(" ")
}

const label_calico_bag = "\rjj\r"

test "7 is the rail and 8 is the help, and every tab and key fits" {
  var player = Player()
  screen = player.press("7")
  expect screen.contains("6 Tools   7 Rail   8 Help") and screen.count("no label") == 6
  expect screen.contains("This week and last: 0 sold to customers, 0 lost.")
  expect not screen.contains("Lost most often")
  expect screen.contains("{Page.rail.keys}  ")
  expect player.press("\r").contains("{rail_page.draft_keys}  ")
  expect player.press("8").contains("u unpicks")
}

test "Help says plainly what visitors and the peddler pay" {
  var player = Player()
  screen = player.press("8")
  expect screen.contains("Visitors pay a fifth more.")
  expect screen.contains("A peddler pays only a third of the usual quote. u unpicks to scraps.")
}

test "a label counts only once it's confirmed" {
  var player = Player()
  _ = player.press("jb7j\rjlk")
  _ = player.watch(5)
  expect player.peg_line(2) == "▸ 2 uniform, ‹large›, khaki not confirmed yet"
  expect player.app.shop.job is none and player.app.shop.labels == [none; 6]

  _ = player.press("\r")
  expect player.peg_line(2) == "▸ 2 large khaki uniform he's about to start it"
  _ = player.watch(1)
  expect player.peg_line(2) == "▸ 2 large khaki uniform making: large khaki uniform"
}

test "Esc or another page drops a label that isn't confirmed, and c clears one that is" {
  var player = Player()
  _ = player.press("7{label_calico_bag}\rjc")
  expect player.peg_line(1) == "▸ 1 ‹purse›, small not confirmed yet"
  if each(true, false) {
    player.session.send_event(:key(:escape, :plain))
  } else {
    _ = player.press("17")
  }

  expect player.peg_line(1) == "▸ 1 small calico bag no place for a side"
  _ = player.press("c")
  expect player.peg_line(1) == "▸ 1 · no label"
}

test "x sells the chosen peg's garment, and only once it hangs there" {
  var player = Player()
  _ = player.press("b7{label_calico_bag}j{label_calico_bag}")
  expect player.peg_line(2) == "▸ 2 small calico bag an earlier peg comes first"
  _ = player.watch(1)
  expect player.peg_line(2) == "▸ 2 small calico bag he's busy with another job"
  expect player.press("x").contains("Nothing hangs on that peg") and player.app.shop.coins == 110

  player.tick_shop_until(shop => shop.hanging[1] is not none)
  expect player.screen().contains("A peddler offers 8.")
  expect not player.press("x").contains("nothing was sold")
  expect player.press("x").contains("118 coins")
  expect player.peg_line(1) == "1 small calico bag hanging: small calico bag"
  expect player.press("1").contains("A peddler paid 8 for a small calico bag.")
}

// The game is paused on the Rail page, with small calico bags hanging on these pegs, counted
// from 0.
fn with_bags_on(pegs: [Int]) -> Player {
  var player = Player()
  _ = player.press("b 7")
  for peg in pegs { player.app.shop.set_label(peg, calico_bag) }

  player.tick_shop_until(shop => pegs.all(peg => shop.hanging[peg] is not none))
  player
}

test "u unpicks the chosen peg's garment while paused, and says so if there's none" {
  var player = with_bags_on([1, 2])
  before = copy player.app.shop
  screen = player.press("u")
  expect screen.contains("u unpick") and screen.contains("so nothing was unpicked.")
  expect player.app.shop == before

  expect not player.press("ju").contains("nothing was unpicked")
  expect player.app.shop.hanging[1] is none and player.app.shop.labels[1] is not none
  expect player.peg_line(3) == "3 small calico bag hanging: small calico bag"
  expect player.press("1").contains("A small calico bag was unpicked into 4 pinned scraps.")
  expect player.press("4").count("*") == 4

  books =
    player.press("5").lines()[15..17].map(line => line.words().filter_map(word => word.to_int())[0])
  expect books == [39, before.stock.basket().sum(scrap => scrap.area()) + 39]
}

test "u is ignored while a label is being written" {
  var player = with_bags_on([0])
  _ = player.press("\r")
  before = copy player.app
  _ = player.press("u")
  expect player.app == before

  player.session.send_event(:key(:escape, :plain))
  _ = player.screen()
  expect player.app == App { ..before, draft: none }
  _ = player.press("u")
  expect player.app.shop.hanging[0] is none
}

test "u says when the basket has too many pins" {
  var player = with_bags_on([0, 1, 2])
  _ = player.press("uju")
  before = copy player.app.shop
  expect player.press("ju").contains("too many pinned scraps to take its panels. Unpin some first.")
  expect player.app.shop == before

  expect not player.press("4hhhphp7jju").contains("too many pinned scraps")
  expect player.app.shop.hanging == [none; 6]
}

test "after u, the Rail page shows the last large scrap that went to waste" {
  (second, lost) =
    each((piece(:khaki, 6, 5), "6×5 of khaki"), (piece(:khaki, 7, 4), "20×9 of wax print"))
  basket = [piece(:wax, 20, 9), second] + List.filled(6, piece(:calico, 1, 1))
  var player = Player.at(shop_with_rail([(0, calico_bag)], basket))
  screen = player.press("7u")
  expect screen.contains("The basket was full, and {lost} went to waste.")
  expect screen.count("went to waste") == 1
}

test "the chosen scrap is still chosen after older ones have made way for panels" {
  var player = with_bags_on([0, 1, 2])
  chosen = copy (player.app.shop.stock.basket().last() else panic("the bags left scraps"))
  _ = player.press("4h")
  expect player.app.scrap.at > 1
  _ = player.press("7uju4")
  at = player.app.selected_scrap() else panic("the basket isn't empty")
  expect at == 1 and player.app.shop.stock.basket()[at] == chosen
}

test "a peg says when there are too few coins, or a customer wants its cloth" {
  var player = Player()
  _ = player.press("bb7{label_calico_bag}")
  expect player.peg_line(1) == "▸ 1 small calico bag you have under 100 coins"

  (order, wanted) = each(
    (Order(:uniform, :medium, :cloth(:indigo)), "indigo stripe"),
    (Order(:cushion, :medium, :scraps), "patchwork"),
  )
  player.app.shop.set_label(0, order)
  player.tick_shop_until(shop => shop.bench.any(each => each.order.material == order.material))
  expect player.peg_line(1) == "▸ 1 {order.title()} a customer is waiting for {wanted}"
}

test "the Rail page counts the customers that the journal says were lost" {
  var player = Player()
  player.tick_shop_until(shop => shop.journal.any(entry => entry.text.contains("gave up")))
  entry = copy (player.app.shop.journal.last() else panic("someone gave up"))
  (_, some(order)) = entry.text.cut_text("waiting for a ") else panic("it names no order")
  screen = player.press("7")
  expect screen.contains("This week and last: 0 sold to customers, 1 lost.")
  expect screen.contains("Lost most often: {order.trim_suffix(".")} (1).")
}

test "the treadle moves while he sews" {
  var player = Player()
  _ = player.press("bjbjb")
  player.tick_shop_until(shop => shop.job?.stage == :sewing)
  before = yard.draw(player.app.shop, 28, 12, :full).text()
  _ = player.watch(3)
  expect yard.draw(player.app.shop, 28, 12, :full).text() != before
}

test "Tab goes through every page, and ? opens the help" {
  var player = Player()
  expect player.press("?").contains("Start here")
  for page in Page.all {
    _ = player.press("\t")
    expect player.app.page == page
  }
}

test "while he's idle, the table shows what's on the shelf" {
  var player = Player()
  expect player.press("bbb8").contains("calico        72 long")
}

test "any keys can be pressed, in a window of any size" (choices: List<u8>, columns: u8, rows: u8) {
  set_time_limit(120s)
  var player = Player()
  _ = player.press("bjbjb")
  player.tick_shop_until(shop => shop.stock.basket().size > 0)
  player.session.resize((Int(columns), Int(rows) / 4))
  _ = player.screen()
  for choice in choices {
    events = player.session.active_events()
    player.session.send_event(events[choice % events.size])
    expect player.watch(1).contains("Mango Tree") == (columns >= 80 and rows / 4 >= 24)
  }
}

test "every page can be drawn all through a festival" {
  set_time_limit(120s)
  var player = Player()
  _ = player.press("sjsjsjsjs")
  player.tick_shop_until(shop => shop.festival() is not none)
  while player.app.shop.festival() is not none {
    for _ in 0..3 { player.app.shop.tick() }
    expect player.press("\t").lines()[23].contains("q quit")
  }
}
