// Keys that several pages share.
import extra/term_ui as ui
import ../app { App }

pub fn is_typed(char: Char) -> Bool { ui.is_pressed(:char(char)) }

pub fn choose_row(edit app: App, rows: Int) {
  step = downward_step()
  if step != 0 { app.move_row(step, rows) }
}

// Returns -1 for up, 1 for down and 0 for any other key.
pub fn downward_step() -> Int {
  if ui.is_pressed(:up) or is_typed('k') { return -1 }
  if ui.is_pressed(:down) or is_typed('j') { return 1 }
  0
}

// Returns -1 for left, 1 for right and 0 for any other key.
pub fn sideways_step() -> Int {
  if ui.is_pressed(:left) or is_typed('h') { return -1 }
  if ui.is_pressed(:right) or is_typed('l') { return 1 }
  0
}
