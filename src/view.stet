// What the screen shows, and what each key does.
import extra/term_ui as ui
import ./app { App }
import ./cloth { Fabric }

// This runs again after every key or timer, so it changes the state only inside a handler.
pub fn show(edit app: App) {
  ui.label("Tailor Under the Mango Tree  {app.shop.coins} coins")
  for row, fabric in Fabric.all {
    marker = if row == app.row { "▸" } else { " " }
    ui.label(
      "{marker} {fabric.title} {fabric.usual_price}, {app.shop.stock.shelf(fabric).size} on the shelf"
    )
  }

  if ui.is_pressed(:up) and app.row > 0 { app.row -= 1 }
  if ui.is_pressed(:down) and app.row + 1 < Fabric.all.size { app.row += 1 }
  if ui.is_pressed(:char('b'), help: "buy a bolt") { _ = app.shop.buy_bolt(Fabric.all[app.row]) }
  if ui.is_pressed(:char('q'), help: "quit") { ui.quit() }
  ui.key_help()
}
