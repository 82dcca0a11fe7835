// Straight cuts, and how one or two of them free a rectangle from the corner of a larger one.
import ./cloth { Piece, Side, bolt_length }

// Directions on the cloth. Stripes run lengthwise.
pub type Way = lengthwise | crosswise

pub type Offset = Int where 0 <= it <= bolt_length

// A rectangle within one of the pieces on the table. `source` says which, and `x` is lengthwise.
pub data Spot { source: Size, x: Offset, y: Offset, piece: Piece }
  where x + piece.length <= bolt_length and y + piece.width <= bolt_length

pub spec fn Spot.covers(self, x: Int, y: Int) -> Bool {
  @x <= x < @x + @piece.length and @y <= y < @y + @piece.width
}

pub spec fn Spot.is_clear_of(self, other: Spot) -> Bool {
  @source != other.source
    or @x + @piece.length <= other.x
    or other.x + other.piece.length <= @x
    or @y + @piece.width <= other.y
    or other.y + other.piece.width <= @y
}

// A cut has no ends of its own, so it can only run from one edge of `through` to the other. It's
// made `at` squares in from the corner, and leaves cloth on both sides.
pub data Cut { through: Spot, way: Way, at: Side }
  where at < if way is :lengthwise { through.piece.width } else { through.piece.length }

// The half that has the corner.
pub fn Cut.near(self) -> Spot {
  whole = @through.piece
  match @way {
    :lengthwise => Spot { ..@through, piece: Piece { ..whole, width: @at } }
    :crosswise => Spot { ..@through, piece: Piece { ..whole, length: @at } }
  }
}

pub fn Cut.far(self) -> Spot {
  whole = @through.piece
  match @way {
    :lengthwise => Spot {
      ..@through,
      y: @through.y + @at,
      piece: Piece { ..whole, width: whole.width - @at },
    }
    :crosswise => Spot {
      ..@through,
      x: @through.x + @at,
      piece: Piece { ..whole, length: whole.length - @at },
    }
  }
}

// Every square of the cloth ends up on exactly one side of a cut, and no other square does.
pub proof fn halves_make_the_whole(cut: Cut, x: Int, y: Int) {
  claim cut.through.covers(x, y) == (cut.near().covers(x, y) or cut.far().covers(x, y))
  claim not (cut.near().covers(x, y) and cut.far().covers(x, y))
}

pub proof fn cut_keeps_area(cut: Cut) {
  claim cut.through.piece.area() == cut.near().piece.area() + cut.far().piece.area()
}

// Says that making these cuts in turn, each through all that the last one left, leaves `corner`.
pub spec fn frees(from: Spot, cuts: [Cut], corner: Spot) -> Bool {
  match cuts {
    [] => corner == from
    [only] => only.through == from and corner == only.near()
    [first, second] =>
      first.through == from and second.through == first.near() and corner == second.near()
    else => false
  }
}

// Returns a rectangle of this size in the corner of `from`, and the cuts that free it. If that
// takes two, `first` says which way he starts.
pub fn cut_corner(from: Spot, length: Side, width: Side, first: Way) -> (Spot, List<Cut>) {
  require length <= from.piece.length and width <= from.piece.width

  claim result.0 == Spot { ..from, piece: Piece { ..from.piece, length, width } }
  claim frees(from, result.1, result.0)

  var corner = from, cuts = List<Cut>()
  if first is :lengthwise { trim(edit corner, :lengthwise, width, edit cuts) }
  trim(edit corner, :crosswise, length, edit cuts)
  trim(edit corner, :lengthwise, width, edit cuts)
  (corner, cuts)
}

// Cuts the spot down to this size, unless it's no larger already.
fn trim(edit spot: Spot, way: Way, size: Side, edit cuts: List<Cut>) {
  if size < if way is :lengthwise { spot.piece.width } else { spot.piece.length } {
    cut = Cut { through: spot, way, at: size }
    cuts.push(cut)
    spot = cut.near()
  }
}
