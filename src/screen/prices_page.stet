// What each garment costs, and how many visitors will pay that.
import extra/tui { Frame }
import ../app { App }
import ../customers { nearest_price, share_agreeing }
import ../orders { Garment }
import ./keys { choose_row, is_typed, sideways_step }
import ./paint { bad, faint, good, meter, number, plain, row_title }

pub fn handle_keys(edit app: App) {
  choose_row(edit app, Garment.all.size)
  garment = Garment.all[app.row]
  step = sideways_step()
    + if is_typed('+') or is_typed('=') { 5 } else if is_typed('-') { -5 } else { 0 }
  if step != 0 {
    app.shop.set_price(garment, nearest_price(app.shop.price(garment) + step))
  }
}

pub fn draw(edit frame: Frame, app: App) {
  frame.put(14, 0, "Price  Usual   Visitors who agree   Cloth in a medium", faint)
  for at, garment in Garment.all {
    row = at + 1
    price = app.shop.price(garment)
    share = share_agreeing(garment, price, app.shop.festival())
    row_title(edit frame, row, garment.title, at == app.row)
    frame.put(14, row, number(price, 5), plain)
    frame.put(21, row, number(garment.usual_price, 5), faint)
    frame.put(
      29,
      row,
      "{meter(share, 100, 12)} {number(share, 4)}%",
      if share >= 40 { good } else { bad },
    )

    area = garment.area(:medium)
    frame.put(
      50,
      row,
      "{number(area, 3)} squares{if garment.is_patchwork { " of scraps" } else { "" }}",
      faint,
    )
  }

  frame.put(
    3,
    Garment.all.size + 1,
    "He adds or takes off a little for the size and the fabric.",
    faint,
  )
}
