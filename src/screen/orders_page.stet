// The customers on the bench, and what has happened lately.
import extra/tui { Frame, Style }
import ../app { App }
import ../orders { Order, Panel }
import ../selection { Selection }
import ../workshop { Tone, bench_seats, patience }
import ./keys { downward_step, is_typed }
import ./paint { bad, faint, good, meter, number, plain, row_title, swatch }

pub fn handle_keys(edit app: App) {
  step = downward_step()
  if step != 0 {
    app.seat = Selection { at: (app.seat.at + step).floor_mod(bench_seats) }
  }

  seat = app.seat.at
  if is_typed('n') and confirm_customer(edit app) {
    app.shop.move_to_front(seat)
    app.seat = Selection {}
  }

  if is_typed('x') and confirm_customer(edit app) { app.shop.turn_away(seat) }
}

// Says whether someone is in the selected seat, and is the one that the player chose.
fn confirm_customer(edit app: App) -> Bool {
  if app.seat.confirm() { return app.seat.at < app.shop.bench.size }
  app.warn("The one that you chose has left the bench, so nothing was done.")
  false
}

pub fn draw(edit frame: Frame, app: App) {
  if app.shop.bench.is_empty() {
    frame.put(3, 0, "Nobody is waiting.", faint)
  } else {
    draw_bench(edit frame, app)
  }

  first_row = bench_seats + 1
  for at, entry in app.shop.journal.last_items(frame.rows - first_row) {
    frame.put(1, first_row + at, entry.text, style_of(entry.tone))
  }
}

fn draw_bench(edit frame: Frame, app: App) {
  shop = app.shop
  for seat in 0..bench_seats {
    customer = shop.bench.get(seat) else {
      frame.put(1, seat, if seat == app.seat.at { "▸ ·" } else { "  ·" }, faint)
      continue
    }

    row_title(edit frame, seat, customer.name, seat == app.seat.at)
    if customer.order.material is :cloth(fabric) {
      swatch(edit frame, 11, seat, app.palette.look_of(fabric))
    }

    frame.put(14, seat, customer.order.title(), plain)
    frame.put(42, seat, number(customer.price, 5), plain)
    frame.put(49, seat, meter(customer.leaves_at - shop.now, patience, 5), faint)
    match shop.status_of_seat(seat) {
      :fits => frame.put(56, seat, "every panel fits", good)
      :being_made_for_rail => frame.put(56, seat, "being made for the rail", good)
      :held_up(part) => frame.put(56, seat, "no place for a {part.name}", bad)
    }
  }

  if app.seat.is_lost { frame.put(1, app.seat.at, "▹", plain) }
  if shop.bench.get(app.seat.at) is some(customer) {
    frame.put(3, bench_seats, panel_list(customer.order), faint)
  }
}

table style_of(tone: Tone) -> Style {
  :plain => plain
  :good  => good
  :bad   => bad
}

// Lists the panels, with an arrow for the stripes where they matter.
fn panel_list(order: Order) -> Text {
  is_striped = order.material is :cloth(fabric) and fabric.is_striped
  var counts = Map<Text, Int>()
  for panel in order.panels { counts.increment(describe(panel, is_striped)) }
  counts.map((panel, count) => if count == 1 { "{panel}" } else { "{panel} ({count})" }).join(", ")
}

fn describe(panel: Panel, is_striped: Bool) -> Text {
  arrow = match panel.stripes {
    :down if is_striped => "↕"
    :across if is_striped => "↔"
    else => ""
  }

  name = if panel.part is :patch { "" } else { "{panel.part.name} " }
  "{name}{panel.size_text()}{arrow}"
}
