// Where the cloth has gone, and where the coins came from.
import extra/tui { Frame, Style }
import ../app { App }
import ../cloth { Piece }
import ./paint { bad, faint, good, meter, number, plain, strong }

pub fn draw(edit frame: Frame, app: App) {
  (shop, stock) = (app.shop, app.shop.stock)
  on_table = if stock.table is some(layout) { area_of(layout.taken) } else { 0 }
  frame.put(3, 0, "Squares of cloth", faint)
  area_line(edit frame, 1, "  panels", stock.panels, stock.bought, good)
  area_line(edit frame, 2, "+ kept scraps", area_of(stock.basket()), stock.bought, plain)
  area_line(
    edit frame,
    3,
    "+ on the shelf",
    area_of(stock.pieces.filter(piece => not piece.is_scrap())),
    stock.bought,
    plain,
  )
  area_line(edit frame, 4, "+ on the table", on_table, stock.bought, plain)
  area_line(edit frame, 5, "+ waste", stock.waste, stock.bought, bad)
  frame.put(3, 6, "= bought      {number(stock.bought, 11)}", strong)

  frame.put(50, 0, "Trade", faint)
  frame.put(50, 1, "orders finished {number(shop.takings.orders, 11)}", plain)
  frame.put(50, 2, "coins earned    {number(shop.takings.earned, 11)}", plain)
  frame.put(50, 3, "  by patchwork  {number(shop.takings.from_patchwork, 11)}", good)
  frame.put(50, 4, "coins spent     {number(shop.takings.spent, 11)}", plain)
}

fn area_of(pieces: [Piece]) -> Int { pieces.sum(piece => piece.area()) }

fn area_line(edit frame: Frame, row: Int, title: Str, area: Int, bought: Int, style: Style) {
  frame.put(3, row, "{title.pad_end(14)}{number(area, 11)}", plain)
  if bought > 0 { frame.put(30, row, meter(area, bought, 16), style) }
}
