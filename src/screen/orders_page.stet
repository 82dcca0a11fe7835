// The customers on the bench, and what has happened lately.
import extra/tui { Frame, Style }
import ../app { App }
import ../orders { Order, Panel }
import ../workshop { Tone, bench_seats, patience }
import ./keys { choose_row, is_typed }
import ./paint { bad, faint, good, meter, number, plain, row_title, swatch }

pub fn handle_keys(edit app: App) {
  choose_row(edit app, bench_seats)
  if app.row >= app.shop.bench.size { return }
  if is_typed('n') {
    app.shop.move_to_front(app.row)
    app.row = 0
  } else if is_typed('x') {
    app.shop.turn_away(app.row)
  }
}

pub fn draw(edit frame: Frame, app: App) {
  shop = app.shop
  for seat in 0..bench_seats {
    customer = shop.bench.get(seat) else {
      frame.put(1, seat, if seat == app.row { "▸ ·" } else { "  ·" }, faint)
      continue
    }

    row_title(edit frame, seat, customer.name, seat == app.row)
    if customer.order.material is :cloth(fabric) { swatch(edit frame, 11, seat, fabric) }
    frame.put(14, seat, customer.order.title(), plain)
    frame.put(42, seat, number(customer.price, 5), plain)
    frame.put(49, seat, meter(customer.leaves_at - shop.now, patience, 5), faint)
    if customer.missing is some(part) {
      frame.put(56, seat, "no place for a {part.name}", bad)
    } else {
      frame.put(56, seat, "every panel fits", good)
    }
  }

  if shop.bench.get(app.row) is some(customer) {
    frame.put(3, bench_seats, panel_list(customer.order), faint)
  }

  first_row = bench_seats + 1
  for at, entry in shop.journal.last_items(frame.rows - first_row) {
    frame.put(1, first_row + at, entry.text, style_of(entry.tone))
  }
}

table style_of(tone: Tone) -> Style {
  :plain => plain
  :good  => good
  :bad   => bad
}

// Lists the panels, with an arrow for the stripes where they matter.
fn panel_list(order: Order) -> Text {
  is_striped = order.material is :cloth(fabric) and fabric.is_striped
  var counts = Map<Text, Int>()
  for panel in order.panels { counts.increment(describe(panel, is_striped)) }
  counts.map((panel, count) => if count == 1 { "{panel}" } else { "{panel} ({count})" }).join(", ")
}

fn describe(panel: Panel, is_striped: Bool) -> Text {
  arrow = match panel.stripes {
    :down if is_striped => "↕"
    :across if is_striped => "↔"
    else => ""
  }

  name = if panel.part is :patch { "" } else { "{panel.part.name} " }
  "{name}{panel.height}×{panel.width}{arrow}"
}
