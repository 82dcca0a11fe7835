// The warning that stays on the screen while the latest save has failed.
import extra/tui { Frame, Style }
import ../app { App }
import ./paint { bad }

const words = "Not saved"

pub type Form = bare | badge | with_reason

// Draws the warning in the frame's first row, if it's due. Returns whether it was, so that the
// caller can make room for it.
pub fn draw(edit frame: Frame, column: Int, form: Form, app: App) -> Bool {
  reason = app.save_failure else return false
  match form {
    :bare => frame.put(column, 0, words, bad)
    :badge => frame.put(column, 0, " {words} ", Style { ..bad, bold: true, reverse: true })
    :with_reason => frame.put(column, 0, "{words}: {reason}", bad)
  }

  true
}
