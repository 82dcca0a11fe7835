import ./calendar { ticks_per_day }
import ./player { Player, down }
import ./tools { Tool }
import ./workshop { Workshop }

test "a purchase that's refused says why, for a few seconds" {
  var player = Player()
  expect player.press("kbb").contains("There aren't enough coins for a bolt of wax print.")
  expect not player.watch(41).contains("enough coins")
}

test "time can be hurried and paused" {
  var player = Player()
  _ = player.watch(10)
  expect player.app.shop.now == 10 and player.press("f").contains("×4")
  _ = player.watch(10)
  expect player.app.shop.now == 50 and player.press(" ").contains("paused")
  _ = player.watch(10)
  expect player.app.shop.now == 50
}

test "f ends a pause, and goes round the speeds" {
  var player = Player.at(Workshop.opening_day(1))
  expect player.press(" ").contains("paused")
  for (pace, ticks) in [("×4", 4), ("×16", 16), ("×1", 1)] {
    before = player.app.shop.now
    expect player.press("f").lines()[0].words().has(pace)
    _ = player.watch(1)
    expect player.app.shop.now == before + ticks
  }
}

test "the README's first sitting goes as shown, whoever else comes by" (seed: u64) {
  var player = Player.start(App { shop: Workshop.opening_day(seed) }, (80, 24), none)
  _ = player.watch(5)
  opening = player.press(" ")
  expect opening.contains("Start here") and opening.contains("150 coins")
  expect opening.contains("Abena's medium indigo stripe shirt, for 60")

  cloth = player.press("2b")
  expect cloth.contains("110 coins") and cloth.contains("▸ calico        ·      40         24 long")

  _ = player.press("1 ")
  player.run_game_until(shop => shop.takings.orders == 1)
  orders = player.screen()
  expect player.app.shop.now == 126 and orders.contains("170 coins")
  expect orders.contains("Abena paid 60 for a medium indigo stripe shirt.")
  expect player.press("5").contains("= bought              480")
}

test "a window that's too small says so" {
  var player = Player(each((79, 24), (80, 23)))
  expect player.screen().contains("Please enlarge the window")
}

test "keys that are pressed in a small window do nothing, then or later" {
  var player = Player()
  player.app = App { shop: Workshop.opening_day(1) }
  _ = player.press(" 2")
  player.session.resize((60, 20))

  // The keys may come before the small window has been drawn.
  if each(true, false) { _ = player.screen() }
  _ = player.press("bs 4")
  player.session.resize((80, 24))
  screen = player.watch(5)
  expect screen.contains("paused") and screen.contains("150 coins") and player.app.page == :cloth
  expect player.app.shop.standing_orders.is_empty()
  expect player.press("b").contains("110 coins")
}

test "in a small window, time passes and q is the only key that does anything, on any page" {
  var player = Player(each((79, 24), (80, 23), (0, 0)))
  player.app = App { shop: Workshop.opening_day(1), page: each(Page.all) }
  player.tick_shop_until(shop => not shop.stock.basket().is_empty() and not shop.bench.is_empty())
  before = copy player.app
  for key in ["\t", "\x1b[A", down, "\x1b[C", "\x1b[D"] { _ = player.press(key) }
  for code in u8(' ')..='~' {
    if code != 'q' { _ = player.press("{Char(code)}") }
    expect player.app == before and not player.session.has_quit()
  }

  _ = player.watch(10)
  expect player.app.shop.now == before.shop.now + 10
  _ = player.press("q")
  expect player.session.has_quit()
}

test "in the hundred and seventh week, a pause doesn't run into the festival's name" {
  var player = Player()
  while week_of(player.app.shop.now) < 106 { player.app.shop.tick() }
  expect player.press(" ").lines()[0].contains("Week 107, Mon  paused Harvest Market")
}

test "every part of the header stays whole and apart, until the player has a million coins" {
  set_time_limit(120s)
  var player = Player()
  _ = player.press("sjsjsjsjs" + "4jljlllll" + "3++j++j+j+j+j+++")
  while player.app.shop.coins < 1_010_000 {
    edit shop = player.app.shop
    for _ in 0..7 * ticks_per_day { shop.tick() }
    for tool in Tool.all {
      if shop.coins > 6000 { _ = shop.improve(tool) }
    }

    expect week_of(shop.now) < 1500

    for is_paused in [false, true] { check_header(App { ..player.app, is_paused }) }
  }
}

fn check_header(app: App) {
  shop = app.shop
  pace = if app.is_paused { "paused" } else { "×1" }
  festival = shop.festival()?.title else ""
  parts = "Week {week_of(shop.now) + 1}, Mon {pace} {festival} {shop.coins.with_commas()} coins"
  for columns in [least_columns, least_columns + 3, most_columns] {
    words = header(columns, app).text().words().list().join(" ")
    name = words.strip_suffix(parts.words().list().join(" "))
    expect name == "Tailor Under the Mango Tree " or (name == "Tailor " and columns < most_columns)
  }
}

test "Tab goes through every page, and ? opens the help" {
  var player = Player()
  expect player.press("?").contains("Start here")
  for page in Page.all {
    _ = player.press("\t")
    expect player.app.page == page
  }
}

test "any keys can be pressed, in a window of any size" (choices: List<u8>, columns: u8, rows: u8) {
  set_time_limit(120s)
  var player = Player()
  _ = player.press("bjbjb")
  player.tick_shop_until(shop => shop.stock.basket().size > 0)
  player.session.resize((Int(columns), Int(rows) / 4))
  _ = player.screen()
  for choice in choices {
    events = player.session.active_events()
    player.session.send_event(events[choice % events.size])
    expect player.watch(1).contains("Mango Tree") == (columns >= 80 and rows / 4 >= 24)
  }
}

test "every page can be drawn all through a festival" {
  set_time_limit(120s)
  var player = Player()
  _ = player.press("sjsjsjsjs")
  player.tick_shop_until(shop => shop.festival() is not none)
  while player.app.shop.festival() is not none {
    for _ in 0..3 { player.app.shop.tick() }
    expect player.press("\t").lines()[23].contains("q quit")
  }
}
