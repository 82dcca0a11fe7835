// How old scraps make way when the basket is full.
part of stock

// Throws out the oldest unpinned scraps until the basket holds no more than `room`, or only pins
// are left. Returns them, oldest first.
fn Stock.make_room(edit self, room: Size) -> List<Piece> {
  claim is_thinned(old @pieces, @pieces, room) and result == crowded_out(old @pieces, room)
  claim @table == old @table and @bought == old @bought and @panels == old @panels

  // If the pins alone fit in the basket, then all that's left does.
  claim if pinned(old @pieces).size <= room { scraps(@pieces).size <= room }
  claim if pins_only_scraps(pinned(old @pieces)) { pins_only_scraps(@pieces) }

  proof scraps_are_pinned_or_not(@pieces)
  var lost = List<Piece>()
  while @pieces.count(piece => piece.is_scrap()) > room {
    invariant total_area(@pieces) + total_area(lost) == total_area(old @pieces)
    invariant pinned(@pieces) == pinned(old @pieces)
    invariant lengths(@pieces) == lengths(old @pieces)
    invariant lost + unpinned_scraps(@pieces) == unpinned_scraps(old @pieces)
    invariant scraps(@pieces).size == scraps(old @pieces).size - lost.size
    invariant lost.size == 0 or scraps(@pieces).size >= room

    oldest = @pieces.find_where(piece => piece.is_scrap() and not piece.is_pinned) else break
    proof losing_a_scrap(@pieces, oldest)
    proof losing_oldest_unpinned(@pieces, oldest)
    lost.push(@pieces.remove(oldest))
  }

  @waste += lost.sum(scrap => scrap.area())
  proof only_pinned_ones_matter(@pieces)
  lost
}

// Returns how many pinned offcuts will come back from the table.
fn Stock.pins_to_come(self) -> Size {
  claim result == if @table is some(layout) { pinned(leftovers(layout)).size } else { 0 }

  layout = @table else return 0
  leftovers(layout).count(piece => piece.is_pinned)
}

// The rest of this file is only for claims.

// The scraps that may be thrown out to make room.
spec fn unpinned_scraps(pieces: [Piece]) -> [Piece] {
  pieces.filter(piece => not belongs_on_shelf(piece) and not piece.is_pinned)
}

// Says that `after` is `before`, less just enough of its oldest unpinned scraps to fit in the
// basket.
pub spec fn is_thinned(before: [Piece], after: [Piece], room: Int) -> Bool {
  excess = min(max(scraps(before).size - room, 0), unpinned_scraps(before).size)
  lengths(after) == lengths(before)
    and pinned(after) == pinned(before)
    and unpinned_scraps(after) == unpinned_scraps(before)[excess..]
    and scraps(after).size == scraps(before).size - excess
}

// The oldest unpinned scraps, which have to go if these pieces are to fit in the basket.
pub spec fn crowded_out(pieces: [Piece], room: Int) -> [Piece] {
  unpinned_scraps(pieces)[..min(max(scraps(pieces).size - room, 0), unpinned_scraps(pieces).size)]
}

// Says that the basket holds no more than `room`, even with a place kept for each pin that will
// come back from the table. That could be undone by a pin on anything but a scrap, so there's none.
pub spec fn Stock.fits_in(self, room: Int) -> Bool {
  scraps(@pieces).size + @pins_to_come() <= room
    and pins_only_scraps(@pieces)
    and pins_only_scraps(taken_for(@table))
}

spec fn taken_for(table: Layout?) -> [Piece] {
  if table is some(layout) { layout.taken } else { [] }
}

spec fn pins_only_scraps(pieces: [Piece]) -> Bool {
  every piece in pieces { not (piece.is_pinned and belongs_on_shelf(piece)) }
}

proof fn pins_are_among_scraps(pieces: [Piece]) {
  claim if pins_only_scraps(pieces) { pinned(pieces).size <= scraps(pieces).size }
}

proof fn scraps_are_pinned_or_not(pieces: [Piece]) {
  claim scraps(pieces).size <= pinned(pieces).size + unpinned_scraps(pieces).size
}

proof fn only_pinned_ones_matter(pieces: [Piece]) {
  claim pins_only_scraps(pieces) == pins_only_scraps(pinned(pieces))
}

proof fn losing_a_scrap(pieces: [Piece], at: Size) {
  require at < pieces.size

  claim if not belongs_on_shelf(pieces[at]) { lengths(pieces.without(at)) == lengths(pieces) }
}

proof fn losing_oldest_unpinned(pieces: [Piece], at: Size) {
  require at < pieces.size and not belongs_on_shelf(pieces[at]) and not pieces[at].is_pinned
  require every i in 0..at { belongs_on_shelf(pieces[i]) or pieces[i].is_pinned }

  claim pinned(pieces.without(at)) == pinned(pieces)
  claim unpinned_scraps(pieces).size > 0
    and unpinned_scraps(pieces.without(at)) == unpinned_scraps(pieces)[1..]
}
