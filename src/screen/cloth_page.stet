// The market's prices, beside what's on the shelf.
import extra/tui { Frame }
import ../app { App }
import ../calendar { Festival, day_of, next_festival }
import ../cloth { Fabric }
import ../workshop { Workshop, porters_fee }
import ./keys { choose_row, is_typed }
import ./paint { bad, faint, good, number, plain, row_title, shelf_text, strong, swatch }

pub fn handle_keys(edit app: App) {
  choose_row(edit app, Fabric.all.size)
  fabric = Fabric.all[app.row]
  if is_typed('s') { app.shop.toggle_standing_order(fabric) }
  if is_typed('b') and not app.shop.buy_bolt(fabric) {
    app.warn("There aren't enough coins for a bolt of {fabric.title}.")
  }
}

pub fn draw(edit frame: Frame, app: App) {
  frame.put(3, 0, "A bolt is 24×10   Price         On the shelf   Waiting   Standing order", faint)
  for at, fabric in Fabric.all {
    row = at + 1
    row_title(edit frame, row, fabric.title, at == app.row)
    swatch(edit frame, 17, row, app.palette.look_of(fabric))
    price = app.shop.bolt_price(fabric)
    frame.put(21, row, number(price, 5), plain)
    if 10 * price < 9 * fabric.usual_price { frame.put(27, row, "cheap", good) }
    if 10 * price > 11 * fabric.usual_price { frame.put(27, row, "dear", bad) }

    length = app.shop.stock.shelf_length(fabric)
    frame.put(35, row, shelf_text(length), if length == 0 { faint } else { plain })

    held_up = app.shop.held_up_for(fabric)
    if held_up > 0 {
      frame.put(50, row, held_up.with_noun("order", "orders"), bad)
    }

    if app.shop.standing_orders.has(fabric) {
      frame.put(60, row, "yes", good)
    } else {
      frame.put(60, row, "no", faint)
    }
  }

  porter = "Each morning, a porter brings a standing order that's low, for {porters_fee} more."
  frame.put(3, Fabric.all.size + 1, porter, faint)
  frame.put(3, Fabric.all.size + 2, forecast(app.shop), strong)
}

fn forecast(shop: Workshop) -> Text {
  if shop.festival() is some(festival) {
    return "It's {festival.title}! People want {craze(festival)}."
  }

  (festival, days) = next_festival(day_of(shop.now))
  "{festival.title} is in {days.with_noun("day", "days")}. People will want {craze(festival)}."
}

fn craze(festival: Festival) -> Text {
  material = if festival.fabric is some(fabric) { fabric.title } else { "patchwork" }
  "{material} {festival.garment.title}s"
}
