// The scraps, drawn to scale, and the rule for which new ones to keep.
import extra/tui { Frame, Style }
import ../app { App }
import ../cloth { Piece, bolt_length, bolt_width }
import ../selection { Selection }
import ../stock { KeepRule }
import ./keys { choose_row, is_typed, sideways_step }
import ./paint { Palette, faint, ink, paper, plain, row_title, strong }

type Row = scraps | narrowest | smallest_area

const picture_rows = bolt_width / 2
const label_row = picture_rows

pub fn handle_keys(edit app: App) {
  choose_row(edit app, Row.all.size)
  step = sideways_step()
  if step != 0 { adjust(edit app, step) }

  scrap = app.selected_scrap() else return
  if is_typed('p') and confirm_scrap(edit app) {
    app.shop.toggle_pin(scrap)
    app.take_down(:pinned_scrap)
  }

  if is_typed('x') and confirm_scrap(edit app) and not app.shop.throw_out(scrap) {
    app.warn("That scrap is pinned. Press p to unpin it first.", :pinned_scrap)
  }
}

// Says whether the selected scrap is the one that the player chose.
fn confirm_scrap(edit app: App) -> Bool {
  if app.scrap.confirm() { return true }
  app.warn("The scrap that you chose has left the basket, so nothing was done.")
  false
}

fn adjust(edit app: App, step: Int) {
  rule = app.shop.keep_rule
  match Row.all[app.row] {
    :scraps => if app.selected_scrap() is some(scrap) {
      app.scrap = Selection { at: (scrap + step).floor_mod(app.shop.stock.basket().size) }
    }
    :narrowest => if 1 <= rule.narrowest + step <= bolt_width {
      app.shop.set_keep_rule(KeepRule { ..rule, narrowest: rule.narrowest + step })
    }
    :smallest_area => if 1 <= rule.smallest_area + step <= bolt_length * bolt_width {
      app.shop.set_keep_rule(KeepRule { ..rule, smallest_area: rule.smallest_area + step })
    }
  }
}

pub fn draw(edit frame: Frame, app: App) {
  (basket, rule, row) = (app.shop.stock.basket(), app.shop.keep_rule, Row.all[app.row])
  row_title(edit frame, label_row, "", row is :scraps)
  row_title(
    edit frame,
    label_row + 1,
    "Keep new scraps at least ‹{rule.narrowest}› wide",
    row is :narrowest,
  )
  row_title(
    edit frame,
    label_row + 2,
    "and of at least ‹{rule.smallest_area}› squares",
    row is :smallest_area,
  )
  frame.put(
    40,
    label_row + 2,
    "{basket.size} of {app.shop.basket_room()}. The oldest goes first.",
    faint,
  )

  selected = app.selected_scrap() else return frame.put(3, label_row, "The basket is empty.", faint)
  chosen = basket[selected]
  frame.put(
    40,
    label_row + 1,
    "{chosen.fabric.title}, {chosen.size_text()}{if chosen.is_pinned { ", pinned" } else { "" }}",
    plain,
  )

  // The row scrolls just far enough to show the selected scrap.
  room = frame.columns - 5
  var first = 0
  while basket[first..=selected].sum(slot_width) > room { first += 1 }
  if first > 0 { frame.put(1, 2, "‹", strong) }

  var left = 3
  for at in first..basket.size {
    if left - 3 + slot_width(basket[at]) > room {
      return frame.put(frame.columns - 2, 2, "›", strong)
    }

    label_style = if at == selected {
      Style { ..strong, reverse: not app.scrap.is_lost }
    } else {
      faint
    }

    draw_scrap(edit frame, left, basket[at], label_style, app.palette)
    left += slot_width(basket[at])
  }
}

fn slot_width(scrap: Piece) -> Int { max(scrap.length, scrap.size_text().char_count() + 1) + 2 }

// Here a square is one cell wide and half a cell high.
fn draw_scrap(edit frame: Frame, left: Int, scrap: Piece, label_style: Style, palette: Palette) {
  look = palette.look_of(scrap.fabric)
  whole_rows = scrap.width / 2
  weave = look.weave.repeat(scrap.length).char_list()
  for row in picture_rows - whole_rows..picture_rows {
    for x in 0..scrap.length {
      frame.put(left + x, row, "{weave[x]}", ink(look.thread, look.ground))
    }
  }

  if scrap.width % 2 == 1 {
    frame.put(
      left,
      picture_rows - whole_rows - 1,
      "▄".repeat(scrap.length),
      ink(look.ground, paper),
    )
  }

  label = scrap.size_text() + if scrap.is_pinned { "*" } else { "" }
  frame.put(left, label_row, label, label_style)
}
