// The whole screen: a header, the yard, a page that the player chooses, and the keys.
import extra/term_ui as ui
import extra/tui { Frame, Style }
import ./app { App, Page }
import ./calendar { day_of, week_of }
import ./screen/cloth_page
import ./screen/cutting_table
import ./screen/keys { is_typed }
import ./screen/orders_page
import ./screen/prices_page
import ./screen/basket_page
import ./screen/books_page
import ./screen/tools_page
import ./screen/rail_page
import ./screen/help_page
import ./screen/not_saved
import ./screen/paint { bad, blank, cream, faint, gold, ink, paper, plain, wood }
import ./screen/yard

pub const beat = 100ms
const notice_time = 4s

const least_columns = 80
const least_rows = 24
const most_columns = 112
const yard_rows = cutting_table.rows

const title = "Tailor Under the Mango Tree"
const short_title = "Tailor"
const purse_columns = 14
const festival_columns = 14

const weekdays: [Str; 7] = ["Mon", "Tue", "Wed", "Thu", "Fri", "Sat", "Sun"]

// This runs again after every key or timer, so it changes the state only inside a handler.
pub fn show(edit app: App) {
  if ui.every("beat", beat) { app.beat() }
  if app.notice is some(notice) and ui.after(notice.text, notice_time) { app.notice = none }
  if is_typed('q') { ui.quit() }
  ui.with_size((columns, rows) => {
    if columns < least_columns or rows < least_rows {
      // The player can't see what a key would do, so all but these two are dropped.
      ui.intercept_keys(event => event is not :key(:char('q'), :plain) | :key(:char('c'), :ctrl))
      ui.canvas((edit frame) => draw_too_small(edit frame, app))
    } else {
      handle_keys(edit app)
      ui.canvas((edit frame) => draw(edit frame, app))
    }
  })
}

fn handle_keys(edit app: App) {
  if is_typed(' ') { app.is_paused = not app.is_paused }
  if is_typed('?') { app.open(:help) }
  if is_typed('f') { app.change_speed() }
  if ui.is_pressed(:tab) { app.open(Page.all[(Int(app.page) + 1) % Page.all.size]) }
  for at, page in Page.all {
    if is_typed(Char(u8('1' + at))) { app.open(page) }
  }

  match app.page {
    :orders => orders_page.handle_keys(edit app)
    :cloth => cloth_page.handle_keys(edit app)
    :prices => prices_page.handle_keys(edit app)
    :basket => basket_page.handle_keys(edit app)
    :books => {}
    :tools => tools_page.handle_keys(edit app)
    :rail => rail_page.handle_keys(edit app)
    :help => {}
  }
}

fn draw_too_small(edit screen: Frame, app: App) {
  screen.put_frame(0, 0, blank(screen.columns, screen.rows))
  top = if not_saved.draw(edit screen, 0, :bare, app) { 1 } else { 0 }
  screen.put(0, top, "Please enlarge the window", plain)
  screen.put(0, top + 1, "to {least_columns}×{least_rows}, or q to quit.", plain)
}

fn draw(edit screen: Frame, app: App) {
  screen.put_frame(0, 0, blank(screen.columns, screen.rows))
  columns = min(screen.columns, most_columns)
  left = (screen.columns - columns) / 2
  screen.put_frame(left, 0, header(columns, app))
  screen.put_frame(
    left,
    1,
    yard.draw(
      app.shop,
      columns - cutting_table.columns,
      yard_rows,
      app.palette,
      app.speed is :racing,
    ),
  )
  screen.put_frame(
    left + columns - cutting_table.columns,
    1,
    cutting_table.draw(app.shop, app.palette),
  )
  screen.put_frame(left, yard_rows + 1, tabs(columns, app.page))
  screen.put_frame(left, yard_rows + 2, page_body(columns, screen.rows - yard_rows - 4, app))
  screen.put_frame(left, screen.rows - 2, footer(columns, app))
}

// The week and the coins grow without end, so the parts are placed from the right, and the title
// gives way. Each keeps its room whether or not there's a pause or a festival.
fn header(columns: Int, app: App) -> Frame {
  var frame = blank(columns, 1, wood)
  purse = "{app.shop.coins.with_commas()} coins ".pad_start(purse_columns)
  frame.put(columns - purse.size, 0, purse, ink(gold, wood, bold: true))

  festival_at = columns - purse.size - 1 - festival_columns
  if app.shop.festival() is some(festival) {
    frame.put(festival_at, 0, festival.title, ink(gold, wood))
  }

  now = app.shop.now
  pace = if app.is_paused { "paused" } else { "×{app.speed.ticks_per_beat}" }
  date = "Week {week_of(now) + 1}, {weekdays[day_of(now) % 7]}  {pace.pad_end("paused".size)}"
  date_at = min(title.size + 3, festival_at - 1 - date.char_count())
  frame.put(date_at, 0, date, ink(cream, wood))

  // It's up here so that it can't hide a notice, or be hidden by one.
  has_badge = not_saved.draw(edit frame, short_title.size + 2, :badge, app)
  is_short = has_badge or date_at <= 1 + title.size
  frame.put(1, 0, if is_short { short_title } else { title }, ink(gold, wood, bold: true))
  frame
}

fn tabs(columns: Int, current: Page) -> Frame {
  var frame = blank(columns, 1, wood), column = 0
  for at, page in Page.all {
    label = " {at + 1} {page.title} "
    style = if page == current {
      Style { ..ink(gold, paper, bold: true), reverse: true }
    } else {
      ink(cream, wood)
    }

    frame.put(column, 0, label, style)
    column += label.size + 1
  }

  frame
}

fn page_body(columns: Int, rows: Int, app: App) -> Frame {
  var frame = blank(columns, rows)
  match app.page {
    :orders => orders_page.draw(edit frame, app)
    :cloth => cloth_page.draw(edit frame, app)
    :prices => prices_page.draw(edit frame, app)
    :basket => basket_page.draw(edit frame, app)
    :books => books_page.draw(edit frame, app)
    :tools => tools_page.draw(edit frame, app)
    :rail => rail_page.draw(edit frame, app)
    :help => help_page.draw(edit frame)
  }

  frame
}

fn footer(columns: Int, app: App) -> Frame {
  var frame = blank(columns, 2)
  if app.notice is some(notice) {
    frame.put(1, 0, notice.text, bad)
  } else {
    _ = not_saved.draw(edit frame, 1, :with_reason, app)
  }

  frame.put(1, 1, if app.draft is none { app.page.keys } else { rail_page.draft_keys }, plain)

  everywhere = "space pause  f speed  q quit "
  frame.put(columns - everywhere.size, 1, everywhere, faint)
  frame
}
