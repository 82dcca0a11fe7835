// Keys that several pages share.
import extra/term_ui as ui
import ../app { App }

pub fn is_typed(char: Char) -> Bool { ui.is_pressed(:char(char)) }

pub fn choose_row(edit app: App, rows: Int) {
  if ui.is_pressed(:up) or is_typed('k') { app.move_row(-1, rows) }
  if ui.is_pressed(:down) or is_typed('j') { app.move_row(1, rows) }
}

// Returns -1 for left, 1 for right and 0 for any other key.
pub fn sideways_step() -> Int {
  if ui.is_pressed(:left) or is_typed('h') { return -1 }
  if ui.is_pressed(:right) or is_typed('l') { return 1 }
  0
}
