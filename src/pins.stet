// What becomes of a scrap's pin when he cuts it.
import ./cloth { Piece }
import ./cuts { Spot }
import ./layout { Layout }

// A pin on anything narrower would only clog the basket.
const narrowest_heir = 2

pub spec fn pinned(pieces: [Piece]) -> [Piece] { pieces.filter(piece => piece.is_pinned) }

pub spec fn not_pinned(pieces: [Piece]) -> [Piece] { pieces.filter(piece => not piece.is_pinned) }

// Returns what he may cut for the rail, since a pin saves a scrap for customers.
pub fn unpinned(pieces: [Piece]) -> List<Piece> {
  claim result == not_pinned(pieces)

  pieces.filter(piece => not piece.is_pinned)
}

spec fn can_inherit(offcut: Spot, source: Int) -> Bool {
  offcut.source == source and offcut.piece.length >= 2 and offcut.piece.width >= 2
}

spec fn comes_before(one: Piece, other: Piece) -> Bool {
  (area, other_area) = (one.length * one.width, other.length * other.width)
  area > other_area or (area == other_area and one.length > other.length)
}

// Says that the offcut at `at` is the one to take this source's pin: the largest that's 2 both
// ways, then the longest, and then the first.
spec fn is_heir(offcuts: [Spot], source: Int, at: Int) -> Bool {
  0 <= at < offcuts.size and can_inherit(offcuts[at], source) and every other in 0..offcuts.size {
    if can_inherit(offcuts[other], source) {
      comes_before(offcuts[at].piece, offcuts[other].piece)
        or (at <= other and not comes_before(offcuts[other].piece, offcuts[at].piece))
    }
  }
}

spec fn takes_pin(layout: Layout, at: Int) -> Bool {
  source = layout.offcuts[at].source
  layout.taken[source].is_pinned and is_heir(layout.offcuts, source, at)
}

// Returns the offcuts as they leave the table, where each pinned piece has passed on its own pin.
pub fn leftovers(layout: Layout) -> List<Piece> {
  // Each has the fabric, shape and stripes that it had on the table, and only an heir is pinned.
  claim result.size == layout.offcuts.size and every at, offcut in layout.offcuts {
    result[at] == Piece { ..offcut.piece, is_pinned: takes_pin(layout, at) }
  }

  // If any useful part of a pinned piece is left, a part at least as large is still pinned.
  claim every offcut in layout.offcuts {
    if layout.taken[offcut.source].is_pinned
        and offcut.piece.length >= 2
        and offcut.piece.width >= 2 {
      any at in 0..result.size {
        result[at].is_pinned
          and layout.offcuts[at].source == offcut.source
          and result[at].length * result[at].width >= offcut.piece.length * offcut.piece.width
      }
    }
  }

  // Cutting never adds to the number of pins.
  claim pinned(result).size <= pinned(layout.taken).size

  var pieces = layout.offcuts.map(offcut => Piece { ..offcut.piece, is_pinned: false })
  for source, whole in layout.taken {
    invariant pinned(pieces).size <= pinned(layout.taken[..source]).size
    invariant pieces.size == layout.offcuts.size and every at, offcut in layout.offcuts {
      pieces[at]
        == Piece { ..offcut.piece, is_pinned: offcut.source < source and takes_pin(layout, at) }
    }

    invariant every offcut in layout.offcuts {
      if offcut.source < source
          and layout.taken[offcut.source].is_pinned
          and can_inherit(offcut, offcut.source) {
        any at in 0..layout.offcuts.size { is_heir(layout.offcuts, offcut.source, at) }
      }
    }

    if whole.is_pinned and heir_of(layout.offcuts, source) is some(at) {
      pieces[at].is_pinned = true
    }
  }

  pieces
}

// Returns the position of the offcut that would take this source's pin, if any would.
fn heir_of(offcuts: [Spot], source: Size) -> Size? {
  claim if result is some(at) {
    is_heir(offcuts, source, at)
  } else {
    every offcut in offcuts { not can_inherit(offcut, source) }
  }

  var heir: Size? = none
  for at, offcut in offcuts {
    piece = offcut.piece
    if offcut.source != source or min(piece.length, piece.width) < narrowest_heir { continue }
    if heir is some(so_far) and rank(offcuts[so_far].piece) >= rank(piece) { continue }
    heir = at
  }

  heir
}

fn rank(piece: Piece) -> (Int, Int) { (piece.area(), piece.length) }
