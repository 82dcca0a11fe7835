// A Session runs the view with no terminal.
import ./workshop { Workshop }

// Returns the text on the screen after these keys are typed.
fn screen_after(keys: Str) -> Text {
  var app = App { shop: Workshop(1) }, session = ui.Session.new((80, 24))
  session.send_keys(keys)
  frame = session.render((edit provider) => with ui.View = edit provider { show(edit app) })
  frame.text()
}

test "b buys a bolt of the selected cloth" {
  screen = screen_after("\x1b[Bb")
  expect screen.contains("100 coins") and screen.contains("khaki 50, 1 on the shelf")
}
