// The table, seen from above: cloth being cut, or a garment being sewn.
import extra/tui { Frame, Style }
import ../cloth { Fabric, Piece, bolt_length, bolt_width }
import ../cuts { Cut, Spot, Way }
import ../layout { Mark }
import ../orders { Part }
import ../workshop { Job, Workshop, effort_per_panel }
import ./paint { Look, Palette, Rgb, blank, cream, gold, ink, rgb, shelf_text }

pub const columns = 2 * bolt_length + 4
pub const rows = bolt_width + 2

const chalk = rgb(0xff3d8b)
const white = rgb(0xffffff)
const shadow = rgb(0x120c08)

pub fn draw(shop: Workshop, palette: Palette) -> Frame {
  var frame = blank(columns, rows, palette.board)
  job = shop.job else {
    frame.put(2, 0, "The table is clear. On the shelf:", ink(gold, palette.board))
    draw_shelf(edit frame, shop, palette)
    frame.put(2, rows - 1, why_idle(shop), ink(cream, palette.board))
    return frame
  }

  title = match job.recipient {
    :customer(customer) => "{customer.name}'s {customer.order.title()}, for {customer.price}"
    :peg(peg) => "For the rail, peg {peg + 1}: {job.layout.order.title()}"
  }

  frame.put(2, 0, title, ink(gold, palette.board))
  match job.stage {
    :cutting => draw_cutting(edit frame, job, palette)
    :sewing => draw_sewing(edit frame, job, palette)
  }

  frame
}

// Each fabric is a strip that grows with its length, up to two bolts.
fn draw_shelf(edit frame: Frame, shop: Workshop, palette: Palette) {
  for at, fabric in Fabric.all {
    (row, look) = (3 + at, palette.look_of(fabric))
    length = shop.stock.shelf_length(fabric)
    frame.put(2, row, fabric.title, ink(cream, palette.board))
    frame.put(16, row, shelf_text(length), ink(cream, palette.board))
    frame.put(
      26,
      row,
      look.weave.repeat(min(length, 2 * bolt_length).ceil_div(4)),
      ink(look.thread, look.ground),
    )
  }
}

fn why_idle(shop: Workshop) -> Str {
  if shop.is_mending() {
    "With no order to cut, he mends for small coins."
  } else if shop.bench.any(customer => customer.missing is none) or shop.next_peg() is not none {
    "He's reaching for his chalk."
  } else if shop.bench.is_empty() {
    "He's waiting for a customer."
  } else {
    "No order fits the cloth that he has."
  }
}

fn draw_cutting(edit frame: Frame, job: Job, palette: Palette) {
  layout = job.layout
  mark = layout.marks[job.current_panel()]
  for (source, left) in pieces_in_view(layout.taken, mark.spot.source) {
    draw_piece(edit frame, job, source, 2 + 2 * left, palette)
  }

  (panel, from) = (mark.panel, mark.from.piece)
  caption = if mark.cuts.is_empty() {
    "Lifting a {panel.part.name}, {panel.size_text()}, which needs no cut"
  } else {
    "Cutting a {panel.part.name}, {panel.size_text()}, from a piece {from.size_text()}"
  }

  frame.put(2, rows - 1, caption, ink(cream, palette.board))
}

// He spreads out as many pieces as the table holds. Returns those in the same spread as `wanted`,
// each with the square where it starts.
fn pieces_in_view(taken: [Piece], wanted: Size) -> List<(Size, Int)> {
  var spread = List<(Size, Int)>(), left = 0
  for source, piece in taken {
    if left + piece.length > bolt_length {
      if source > wanted { break }
      spread.clear()
      left = 0
    }

    spread.push((source, left))
    left += piece.length + 1
  }

  spread
}

fn draw_piece(edit frame: Frame, job: Job, source: Size, left: Int, palette: Palette) {
  piece = job.layout.taken[source]
  look = palette.look_of(piece.fabric)
  current = job.current_panel()
  for y in 0..piece.width {
    for x in 0..piece.length {
      owner = job.layout.marks.find_where(
        mark => mark.spot.source == source and has_square(mark.spot, x, y)
      )
      square = if owner is some(at) { panel_look(look, at - current, palette) } else { look }
      frame.put(left + 2 * x, 1 + y, square.weave, ink(square.thread, square.ground))
      draw_edges(edit frame, job, Square { source, x, y }, left, square.ground)
    }
  }

  for at, mark in job.layout.marks {
    if mark.spot.source != source { continue }
    color = if at < current { cream } else { shadow }
    draw_name(edit frame, job, mark, left, color, panel_look(look, at - current, palette).ground)
  }

  mark = job.layout.marks[current]
  if mark.spot.source == source {
    draw_scissors(edit frame, mark, job.progress % effort_per_panel, left)
  }
}

fn has_square(spot: Spot, x: Int, y: Int) -> Bool {
  spot.x <= x < spot.x + spot.piece.length and spot.y <= y < spot.y + spot.piece.width
}

// `turn` is 0 for the panel that's being cut, and negative for one that has been lifted off.
fn panel_look(look: Look, turn: Int, palette: Palette) -> Look {
  if turn < 0 {
    return Look { ground: palette.hole, thread: palette.hole, weave: "  " }
  }

  Look { ..look, ground: look.ground.mixed(white, if turn == 0 { 55 } else { 30 }) }
}

// One square of a piece on the table.
data Square { source: Size, x: Int, y: Int }

// Draws any cut that runs below this square or on its right. A cell holds only one character, so a
// cut below is also an underline, which carries it on under another cut or a name.
fn draw_edges(edit frame: Frame, job: Job, square: Square, left: Int, ground: Rgb) {
  (column, row) = (left + 2 * square.x, 1 + square.y)
  below = line_color(job, square, :lengthwise)
  if below is some(color) {
    frame.put(column, row, "▁▁", Style { ..ink(color, ground), underline: true })
  }

  if line_color(job, square, :crosswise) is some(color) {
    frame.put(column + 1, row, "▕", Style { ..ink(color, ground), underline: below is not none })
  }
}

// An underline has the color of its letters. So a name that lies along a cut is written in the
// cut's color, on a paler ground where that can be read.
fn draw_name(edit frame: Frame, job: Job, mark: Mark, left: Int, color: Rgb, ground: Rgb) {
  spot = mark.spot
  for at, letter in mark.panel.part.name.first_bytes(2 * spot.piece.length - 1).char_list() {
    square = Square { source: spot.source, x: spot.x + at / 2, y: spot.y }
    style = if line_color(job, square, :lengthwise) is some(line) {
      Style { ..ink(line, ground.mixed(white, 70)), underline: true }
    } else {
      ink(color, ground)
    }

    frame.put(left + 2 * spot.x + at, 1 + spot.y, "{letter}", style)
  }
}

// Returns the color of the cut that runs this way past the square, if any does. It's a chalk line
// until the scissors have passed, and a dark gap afterward.
fn line_color(job: Job, square: Square, way: Way) -> Rgb? {
  for at, mark in job.layout.marks {
    for index, cut in mark.cuts {
      if cut.way != way { continue }
      distance = distance_along(cut, square) else continue
      is_cut = distance < scissors_distance(mark, index, job.progress - at * effort_per_panel)
      return if is_cut { shadow } else { chalk }
    }
  }

  none
}

// Returns how far along the cut this square is, if it's on the cut's near side and touches it.
fn distance_along(cut: Cut, square: Square) -> Int? {
  whole = cut.through
  if whole.source != square.source or not has_square(whole, square.x, square.y) { return none }
  match cut.way {
    :lengthwise if square.y == whole.y + cut.at - 1 => square.x - whole.x
    :crosswise if square.x == whole.x + cut.at - 1 => square.y - whole.y
    else => none
  }
}

fn cut_length(cut: Cut) -> Int {
  if cut.way is :lengthwise { cut.through.piece.length } else { cut.through.piece.width }
}

// Returns how far the scissors are along one of a mark's cuts, after this much effort on that mark.
// It's negative before they start, and may be past the end.
fn scissors_distance(mark: Mark, index: Size, effort: Int) -> Int {
  traveled = (effort * mark.cuts.sum(cut_length)).floor_div(effort_per_panel)
  traveled - mark.cuts[..index].sum(cut_length)
}

fn draw_scissors(edit frame: Frame, mark: Mark, effort: Int, left: Int) {
  for index, cut in mark.cuts {
    distance = scissors_distance(mark, index, effort)
    if not (0 <= distance < cut_length(cut)) { continue }
    (x, y) = if cut.way is :lengthwise { (distance, cut.at - 1) } else { (cut.at - 1, distance) }
    frame.put(
      left + 2 * (cut.through.x + x) + 1,
      1 + cut.through.y + y,
      "✂",
      ink(gold, shadow, bold: true),
    )
  }
}

fn draw_sewing(edit frame: Frame, job: Job, palette: Palette) {
  marks = job.layout.marks
  current = job.current_panel()
  breadth = marks.map(mark => mark.panel.left + mark.panel.width).max() else panic("no panels")
  height = marks.map(mark => mark.panel.top + mark.panel.height).max() else panic("no panels")
  (left, top) = (columns / 2 - breadth, 1 + (bolt_width - height) / 2)

  for at, mark in marks {
    look = sewn_look(mark, at <= current, palette)
    for y in 0..mark.panel.height {
      row = top + mark.panel.top + y
      frame.put(
        left + 2 * mark.panel.left,
        row,
        look.weave.repeat(mark.panel.width),
        ink(look.thread, look.ground),
      )
    }
  }

  panel = marks[current].panel
  stitches = 2 * panel.width * (job.progress % effort_per_panel) / effort_per_panel
  seam = ink(shadow, sewn_look(marks[current], true, palette).ground, bold: true)
  frame.put(left + 2 * panel.left, top + panel.top, "╌".repeat(stitches) + "▼", seam)
  frame.put(
    2,
    rows - 1,
    "Sewing a {panel.part.name}, {current + 1} of {marks.size}",
    ink(cream, palette.board),
  )
}

// The stripes are drawn from how the panel was really cut, and not from what the order asked for.
fn sewn_look(mark: Mark, is_attached: Bool, palette: Palette) -> Look {
  fabric = mark.spot.piece.fabric
  look = palette.look_of(fabric)
  ground = look.ground.mixed(shadow, shading(mark.panel.part))
  (ground_fade, thread_fade) = fading(is_attached, palette)
  Look {
    ground: ground.mixed(palette.board, ground_fade),
    thread: look.thread.mixed(palette.board, thread_fade),
    weave: if fabric.is_striped and mark.upright is :lengthwise {
      look.turned_weave
    } else {
      look.weave
    },
  }
}

// How far a panel's ground and thread fade into the table, in percent. With 256 colors there are no
// shades between the two, so one that isn't yet sewn shows only its weave.
table fading(is_attached: Bool, palette: Palette) -> (Int, Int) {
  true  | _       => (0, 0)
  false | :full   => (75, 75)
  false | :coarse => (100, 0)
}

// Small parts are a little darker, so that they stand out from the ones that they touch.
table shading(part: Part) -> Int {
  :sleeve or :base                      => 15
  :collar or :pocket or :belt or :strap => 30
  else                                  => 0
}
