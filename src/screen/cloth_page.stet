// The market's prices, beside what's on the shelf.
import extra/tui { Frame }
import ../app { App }
import ../cloth { Fabric }
import ./keys { choose_row, is_typed }
import ./paint { faint, number, plain, row_title, swatch }

pub fn handle_keys(edit app: App) {
  choose_row(edit app, Fabric.all.size)
  fabric = Fabric.all[app.row]
  if is_typed('b') and not app.shop.buy_bolt(fabric) {
    app.notice = "There aren't enough coins for a bolt of {fabric.title}."
  }
}

pub fn draw(edit frame: Frame, app: App) {
  frame.put(3, 0, "A bolt is 24×10   Price            On the shelf", faint)
  for at, fabric in Fabric.all {
    row = at + 1
    row_title(edit frame, row, fabric.title, at == app.row)
    swatch(edit frame, 17, row, fabric)
    frame.put(21, row, number(fabric.usual_price, 5), plain)

    shelf = app.shop.stock.shelf(fabric)
    length = shelf.sum(piece => piece.length)
    if shelf.is_empty() {
      frame.put(38, row, "none", faint)
    } else {
      frame.put(38, row, "{length} long, in {shelf.size.with_noun("piece", "pieces")}", plain)
    }
  }
}
