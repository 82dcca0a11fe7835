// The colors, and small things that every part of the screen draws.
import extra/tui { Color, Frame, Style }
import ../cloth { Fabric }

pub data Rgb { red: u8, green: u8, blue: u8 }

pub fn rgb(code: Int) -> Rgb {
  Rgb { red: u8(code >> 16), green: u8.wrap(code >> 8), blue: u8.wrap(code) }
}

pub fn Rgb.color(self) -> Color { :rgb(@red, @green, @blue) }

// Returns this color, moved part of the way toward another.
pub fn Rgb.mixed(self, other: Rgb, percent: Int) -> Rgb {
  Rgb {
    red: mix(@red, other.red, percent),
    green: mix(@green, other.green, percent),
    blue: mix(@blue, other.blue, percent),
  }
}

fn mix(from: Int, to: Int, percent: Int) -> u8 { u8(from + (to - from) * percent / 100) }

pub fn ink(color: Rgb, background: Rgb, bold: Bool = false) -> Style {
  Style { color: color.color(), background: background.color(), bold }
}

pub const paper = rgb(0x1f1a16)
pub const wood = rgb(0x4a3222)
pub const cream = rgb(0xf0e6d2)
pub const gold = rgb(0xffc14d)

pub const plain = ink(cream, paper)
pub const faint = ink(rgb(0x9c8f7e), paper)
pub const strong = ink(gold, paper, bold: true)
pub const good = ink(rgb(0x8fd16a), paper)
pub const bad = ink(rgb(0xf08a6c), paper)

// A terminal with 256 colors has few dark ones, and shows most dark greens and browns as gray. So
// `coarse` has colors that it can show exactly. `hole` is where a panel has been lifted off the
// cutting table's `board`.
pub table Palette | board: Rgb    | hole: Rgb {
  full            | rgb(0x6b4a30) | wood
  coarse          | rgb(0x875f00) | rgb(0x875f00)
}

// A square of cloth is two cells wide. Each fabric has its own `weave`, so it can be told from the
// others without color. Stripes have a second one, for when they run down the screen.
pub data Look { ground: Rgb, thread: Rgb, weave: Str, turned_weave: Str = "" }

pub fn Palette.look_of(self, fabric: Fabric) -> Look {
  (ground, thread, weave, turned_weave) = looks(fabric, self)
  Look { ground: rgb(ground), thread: rgb(thread), weave, turned_weave }
}

// Each row has a Look's fields in order. The cutting table draws a panel's ground darker or paler,
// and with 256 colors those shades would run into the usual threads. The nearest of the 256 to
// indigo is a teal, which is too like the wax print.
table looks(fabric: Fabric, palette: Palette) -> (Int, Int, Str, Str) {
  :calico | :full   => (0xe3d5b5, 0xbfae88, "· ", "")
  :calico | :coarse => (0xe3d5b5, 0x303030, "· ", "")
  :khaki  | :full   => (0x9c8c55, 0x857542, "░░", "")
  :khaki  | :coarse => (0x9c8c55, 0x303030, "░░", "")
  :indigo | :full   => (0x2f4590, 0xaabcf0, "──", "│ ")
  :indigo | :coarse => (0x005faf, 0xd7d7ff, "──", "│ ")
  :mango  | :full   => (0xf09a2a, 0xb8401e, "━━", "┃ ")
  :mango  | :coarse => (0xf09a2a, 0x870000, "━━", "┃ ")
  :wax    | _       => (0x14806e, 0xf5d04a, "◆ ", "")
}

pub fn swatch(edit frame: Frame, column: Int, row: Int, look: Look) {
  frame.put(column, row, look.weave, ink(look.thread, look.ground))
}

pub fn blank(columns: Int, rows: Int, background: Rgb = paper) -> Frame {
  var frame = Frame.new((columns, rows))
  for row in 0..rows {
    frame.put(0, row, " ".repeat(columns), ink(cream, background))
  }

  frame
}

// Returns a bar of this many cells. It's empty only when `part` is 0.
pub fn meter(part: Int, whole: Int, cells: Int) -> Text {
  filled = (part * cells).ceil_div(whole)
  "■".repeat(filled) + "·".repeat(cells - filled)
}

// Draws the first words of a row that the player can select.
pub fn row_title(edit frame: Frame, row: Int, title: Str, is_selected: Bool) {
  if is_selected { frame.put(1, row, "▸ {title}", strong) } else { frame.put(3, row, title, plain) }
}

pub fn number(value: Int, width: Size) -> Text { value.with_commas().pad_start(width) }

// Says how much of a fabric is on the shelf.
pub fn shelf_text(length: Int) -> Text {
  if length == 0 { "none" } else { "{length} long" }
}
