// Kinds of cloth, and rectangular pieces of it. Everything is measured in whole squares of 10 cm.

pub const bolt_length = 24
pub const bolt_width = 10

pub type Side = Int where 1 <= it <= bolt_length

pub table Fabric | title: Str      | is_striped: Bool | usual_price: Size {
  calico         | "calico"        | false            | 40
  khaki          | "khaki"         | false            | 50
  indigo         | "indigo stripe" | true             | 60
  mango          | "mango stripe"  | true             | 70
  wax            | "wax print"     | false            | 90
}

// Stripes run along a piece's length. A piece keeps the directions that it had on the bolt, so an
// offcut may be wider than it's long. The player pins a scrap to keep it from being thrown out.
pub data Piece { fabric: Fabric, length: Side, width: Side, is_pinned: Bool = false }

pub fn Piece.bolt(fabric: Fabric) -> Piece {
  Piece { fabric, length: bolt_length, width: bolt_width }
}

pub fn Piece.area(self) -> Int { @length * @width }

pub fn Piece.size_text(self) -> Text { "{@length}×{@width}" }

// What's left of a bolt stays on the shelf while it has its full width and is at least this long.
const shortest_length = 6

pub fn Piece.is_scrap(self) -> Bool { @width < bolt_width or @length < shortest_length }

pub spec fn total_area(pieces: [Piece]) -> Int { pieces.sum(piece => piece.length * piece.width) }
