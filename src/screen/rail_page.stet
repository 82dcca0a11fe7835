// The pegs and their labels, and what has been sold and lost lately.
import extra/term_ui as ui
import extra/tui { Frame, Style }
import ../app { App }
import ../customers { peddlers_offer }
import ../draft { Draft }
import ../workshop { Peg, Workshop, coin_reserve, peg_count }
import ./keys { choose_row, downward_step, is_typed, sideways_step }
import ./paint { bad, faint, good, plain, row_title, strong }

pub const draft_keys = "←→ choose  ↑↓ change  enter confirm  esc cancel"
const not_sold = "Nothing hangs on that peg, so nothing was sold."
const not_unpicked = "Nothing hangs on that peg, so nothing was unpicked."
const no_room = "The basket has too many pinned scraps to take its panels. Unpin some first."

pub fn handle_keys(edit app: App) {
  if app.draft is some(draft) { return write_label(edit app, draft) }

  choose_row(edit app, peg_count)
  if ui.is_pressed(:enter) { app.draft = Draft(app.shop.labels[app.row]?.order) }
  if is_typed('c') { app.shop.set_label(app.row, none) }
  if is_typed('x') {
    if app.shop.sell_to_peddler(app.row) {
      app.take_down(:rail_refusal)
    } else {
      app.warn(not_sold, :rail_refusal)
    }
  }

  if is_typed('u') {
    match app.unpick(app.row) {
      :done(none) => app.take_down(:rail_refusal)
      :done(some(warning)) => app.warn(warning)
      :nothing_hangs => app.warn(not_unpicked, :rail_refusal)
      :too_many_pins => app.warn(no_room, :rail_refusal)
    }
  }
}

fn write_label(edit app: App, take draft: Draft) {
  (sideways, downward) = (sideways_step(), downward_step())
  if sideways != 0 { draft.change_field(sideways) }
  if downward != 0 { draft.change_value(downward) }
  if sideways != 0 or downward != 0 { app.draft = draft }

  if ui.is_pressed(:escape) { app.draft = none }
  if ui.is_pressed(:enter) {
    app.shop.set_label(app.row, draft.order())
    app.draft = none
  }
}

pub fn draw(edit frame: Frame, app: App) {
  shop = app.shop
  for peg in 0..peg_count {
    draft = if peg == app.row { app.draft } else { none }
    label = draft.map(draft_text) else shop.labels[peg]?.order.title() else "·"
    row_title(edit frame, peg, "{peg + 1} {label}", peg == app.row)
    (status, style) = describe(shop, peg, draft is not none)
    frame.put(40, peg, status, style)
  }

  recent = shop.demand.summary(shop.now)
  frame.put(
    3,
    peg_count,
    "This week and last: {recent.sold} sold to customers, {recent.lost} lost.",
    plain,
  )
  if recent.most_lost is some((order, count)) {
    frame.put(3, peg_count + 1, "Lost most often: {order.title()} ({count}).", strong)
  }

  if shop.hanging[app.row] is some(garment) {
    frame.put(58, peg_count + 1, "A peddler offers {peddlers_offer(garment.order)}.", faint)
  }
}

fn draft_text(draft: Draft) -> Text {
  words = draft.fields().map(field => {
    word = match field {
      :garment => draft.garment.title
      :size => draft.size.name
      :fabric => draft.fabric().title
    }

    if field == draft.field { "‹{word}›" } else { "{word}" }
  })

  words.join(", ")
}

fn describe(shop: Workshop, peg: Peg, has_draft: Bool) -> (Text, Style) {
  match shop.status_of(peg) {
    :hanging(order) => ("hanging: {order.title()}", good)
    :making(order) => ("making: {order.title()}", plain)
    // The other reasons are about the old label, which the draft hides.
    _ if has_draft => ("not confirmed yet", faint)
    :unlabeled => ("no label", faint)
    :cloth_is_wanted(:cloth(fabric)) => ("a customer is waiting for {fabric.title}", bad)
    :cloth_is_wanted(:scraps) => ("a customer is waiting for patchwork", bad)
    :no_place(part) => ("no place for a {part.name}", bad)
    :too_few_coins => ("you have under {coin_reserve} coins", bad)
    :ready => (why_not_yet(shop, peg), faint)
  }
}

fn why_not_yet(shop: Workshop, peg: Peg) -> Text {
  if shop.job is not none {
    "he's busy with another job"
  } else if shop.bench.any(customer => customer.missing is none) {
    "a customer's order comes first"
  } else if shop.next_peg() != peg {
    "an earlier peg comes first"
  } else {
    "he's about to start it"
  }
}
