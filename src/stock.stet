// All the cloth in the workshop, and the books that say where the rest went.
part stock/making_room

import bytes { Bytes }
import ./cloth { Fabric, Piece, Side, total_area }
import ./layout { Layout, panel_area }
import ./orders { Order }
import ./pins { leftovers, pinned, unpinned }
import ./planner { find_plan, missing_part, uses_smallest_pieces }

// Which scraps are worth keeping.
pub data KeepRule { narrowest: Side = 1, smallest_area: Size = 1 }

pub fn KeepRule.keeps(self, scrap: Piece) -> Bool {
  min(scrap.length, scrap.width) >= @narrowest and scrap.area() >= @smallest_area
}

// `pieces` are on the shelf or in the basket, oldest first. The last three fields are areas.
pub type Stock {
  pub readonly pieces: List<Piece> = [],
  pub readonly table: Layout? = none,
  pub readonly bought: Size = 0,
  pub readonly panels: Size = 0,
  pub readonly waste: Size = 0,
}
  // No cloth appears or vanishes.
  claim @bought == @panels + @waste + total_area(@pieces) + area_on(@table)

  // He starts only when every panel has a place.
  claim if @table is some(layout) { layout.marks.size == layout.order.panels.size }

pub Stock is Bytes

spec fn area_on(table: Layout?) -> Int {
  if table is some(layout) { total_area(layout.taken) } else { 0 }
}

// These say again what the notes mean by a scrap, so that a slip in the code can't hide in a claim.
spec fn belongs_on_shelf(piece: Piece) -> Bool { piece.width >= 10 and piece.length >= 6 }

pub spec fn lengths(pieces: [Piece]) -> [Piece] { pieces.filter(piece => belongs_on_shelf(piece)) }

pub spec fn scraps(pieces: [Piece]) -> [Piece] {
  pieces.filter(piece => not belongs_on_shelf(piece))
}

// The offcuts that he puts away.
pub spec fn put_away(offcuts: [Piece], rule: KeepRule) -> [Piece] {
  offcuts.filter(
    piece => belongs_on_shelf(piece)
      or piece.is_pinned
      or (piece.length >= rule.narrowest
        and piece.width >= rule.narrowest
        and piece.length * piece.width >= rule.smallest_area)
  )
}

pub fn Stock.new() -> Stock { Stock {} }

// Returns the lengths of this fabric that are on the shelf.
pub fn Stock.shelf(self, fabric: Fabric) -> List<Piece> {
  @pieces.filter(piece => piece.fabric == fabric and not piece.is_scrap())
}

pub fn Stock.shelf_length(self, fabric: Fabric) -> Int { @shelf(fabric).sum(piece => piece.length) }

pub fn Stock.basket(self) -> List<Piece> {
  claim result == scraps(@pieces)

  @pieces.filter(piece => piece.is_scrap())
}

pub fn Stock.add_bolt(edit self, fabric: Fabric) {
  claim @pieces == old @pieces + [Piece { fabric, length: 24, width: 10 }]
  claim @table == old @table and @bought == old @bought + 240
  claim every room: Int {
    if (old self).fits_in(room) { @fits_in(room) }
  }

  bolt = Piece.bolt(fabric)
  @pieces.push(bolt)
  @bought += bolt.area()
}

// Moves the cloth for this order to the table, with every panel marked. With `skips_pinned`, he
// cuts as if the pinned scraps weren't there.
pub fn Stock.lay_out(edit self, order: Order, skips_pinned: Bool = false) {
  require @table is none

  claim if succeeds { @table is some(layout) and layout.order == order }
  claim fails == (missing_part(order, usable(old @pieces, skips_pinned)) is not none)
  claim if fails { self == old self }

  // Each piece either stays or is on the table, just as it was.
  claim if @table is some(layout) { is_permutation(@pieces + layout.taken, old @pieces) }
  claim if @table is some(layout) { layout.uses_all_taken() }
  claim if @table is some(layout) {
    uses_smallest_pieces(order, usable(old @pieces, skips_pinned), layout.marks)
  }

  claim if skips_pinned { pinned(@pieces) == pinned(old @pieces) }
  claim @bought == old @bought and @panels == old @panels and @waste == old @waste
  claim every room: Int {
    if (old self).fits_in(room) { @fits_in(room) }
  }

  layout = find_plan(order, usable(@pieces, skips_pinned)).layout
  left = without_taken(@pieces, layout.taken)
  prove scraps(left + layout.taken).size == scraps(@pieces).size
  proof pins_are_among_scraps(layout.taken)
  @pieces = left
  @table = layout
}

fn usable(pieces: [Piece], skips_pinned: Bool) -> List<Piece> {
  if skips_pinned { unpinned(pieces) } else { copy pieces }
}

// The rest stay in order of age, and of two that are alike it's the older that goes. The plan's
// `untouched` won't do instead. It lacks any pinned scraps that were skipped, and adding them back
// would lose their place in that order.
fn without_taken(pieces: [Piece], taken: [Piece]) -> List<Piece> {
  claim is_permutation(result + taken, pieces)
  claim total_area(result) + total_area(taken) == total_area(pieces)
  claim if pinned(taken).size == 0 { pinned(result) == pinned(pieces) }

  var left = copy pieces
  for at, piece in taken {
    invariant is_permutation(left + taken[..at], pieces)
    invariant total_area(left) + total_area(taken[..at]) == total_area(pieces)
    invariant if pinned(taken).size == 0 { pinned(left) == pinned(pieces) }

    left.remove(left.find(piece) else panic("it wasn't in stock"))
  }

  left
}

// Lifts the panels and puts the offcuts away. If the basket then has more than `room` scraps, the
// oldest that aren't pinned are thrown out. Returns those.
pub fn Stock.clear_table(edit self, rule: KeepRule, room: Size) -> List<Piece> {
  require @table is not none

  claim @table is none and @bought == old @bought
  claim old @table is some(cut)
    and @panels == old @panels + panel_area(cut.marks)
    and is_thinned(old @pieces + put_away(leftovers(cut), rule), @pieces, room)
    and result == crowded_out(old @pieces + put_away(leftovers(cut), rule), room)
  claim if (old self).fits_in(room) { @fits_in(room) }

  // No pinned scrap is thrown out, and nor is an offcut that has taken over a pin.
  claim old @table is some(cut) and pinned(@pieces) == pinned(old @pieces) + pinned(leftovers(cut))

  layout = @table.take() else panic("the table is empty")
  offcuts = leftovers(layout)
  var thrown_out = 0
  for at, piece in offcuts {
    invariant total_area(@pieces) + thrown_out
      == total_area(old @pieces) + total_area(offcuts[..at])
    invariant @pieces == old @pieces + put_away(offcuts[..at], rule)
    invariant pinned(@pieces) == pinned(old @pieces) + pinned(offcuts[..at])

    if piece.is_scrap() and not piece.is_pinned and not rule.keeps(piece) {
      thrown_out += piece.area()
    } else {
      @pieces.push(piece)
    }
  }

  @waste += thrown_out
  @panels += layout.marks.sum(mark => mark.panel.height * mark.panel.width)

  // The pins are all on scraps, and had their places in the basket, so the pins alone fit.
  prove if pins_only_scraps(layout.taken) { pins_only_scraps(offcuts) }
  proof pins_are_among_scraps(old @pieces)
  @make_room(room)
}

// A garment's panels in the order that he cut them, each pinned and lying as it did on the cloth.
pub spec fn unpicked(garment: Layout) -> [Piece] {
  garment.marks.map(mark => {
    cut = mark.spot.piece
    Piece { fabric: cut.fabric, length: cut.length, width: cut.width, is_pinned: true }
  })
}

// Says that the basket could hold these panels, and every pin that's in it or will come back to it.
pub spec fn Stock.can_take(self, garment: Layout, room: Int) -> Bool {
  pinned(@pieces).size + @pins_to_come() + garment.marks.size <= room
}

// Says that `after` has gained just this garment's panels, and lost only its oldest unpinned
// scraps.
pub spec fn is_taken_back(before: Stock, after: Stock, garment: Layout, room: Int) -> Bool {
  is_thinned(before.pieces + unpicked(garment), after.pieces, room - before.pins_to_come())
    and after.panels == before.panels - panel_area(garment.marks)
    and after.bought == before.bought
    and after.table == before.table
}

// The scraps that have to make way for this garment's panels.
pub spec fn Stock.displaced_by(self, garment: Layout, room: Int) -> [Piece] {
  crowded_out(@pieces + unpicked(garment), room - @pins_to_come())
}

// Puts a garment's panels in the basket, pinned, where the oldest unpinned scraps make way for
// them. Returns those scraps. If there would be more pins than `room`, it changes nothing and
// returns none.
pub fn Stock.take_back(edit self, garment: Layout, room: Size) -> List<Piece>? {
  require every mark in garment.marks { mark.spot.piece.is_scrap() }

  claim (result is not none) == (old self).can_take(garment, room)
  claim if result is some(lost) { lost == (old self).displaced_by(garment, room) }
  claim if result is not none {
    is_taken_back(old self, self, garment, room)
  } else {
    self == old self
  }

  claim if result is not none { pinned(@pieces) == pinned(old @pieces) + unpicked(garment) }
  claim if (old self).fits_in(room) { @fits_in(room) }

  // The player may pin all that's in the basket, so a pinned offcut's place has to be free already.
  places = room - @pins_to_come()
  panels = garment.marks.map(mark => Piece { ..mark.spot.piece, is_pinned: true })
  if @pieces.count(piece => piece.is_pinned) + panels.size > places { return none }

  prove panels == unpicked(garment) and pinned(panels) == panels
  @pieces.extend(panels)
  prove pinned(@pieces) == pinned(old @pieces) + panels
  @panels -= panels.sum(piece => piece.area())
  @make_room(places)
}

// Returns the stock as it will be once the table is clear.
pub fn Stock.after_cutting(self, rule: KeepRule, room: Size) -> Stock {
  var after = copy self
  if after.table is not none { _ = after.clear_table(rule, room) }
  after
}

// Returns where the basket's scrap with this number is in `pieces`.
fn Stock.position_of_scrap(self, scrap: Size) -> Size {
  claim result < @pieces.size and not belongs_on_shelf(@pieces[result])
  claim scraps(@pieces[..result]).size == scrap

  var passed = 0
  for at, piece in @pieces {
    invariant passed == scraps(@pieces[..at]).size

    if not piece.is_scrap() { continue }
    if passed == scrap { return at }
    passed += 1
  }

  panic("the basket has no such scrap")
}

pub spec fn with_pin_toggled(piece: Piece) -> Piece {
  Piece { ..piece, is_pinned: not piece.is_pinned }
}

// `scrap` is a position in the basket, here and below.
pub fn Stock.toggle_pin(edit self, scrap: Size) {
  spec at = (old self).position_of_scrap(scrap)
  claim @pieces == (old @pieces).with_item_at(at, with_pin_toggled((old @pieces)[at]))
  claim every room: Int {
    if (old self).fits_in(room) { @fits_in(room) }
  }

  edit piece = @pieces[@position_of_scrap(scrap)]
  piece.is_pinned = not piece.is_pinned
}

// Returns false, and leaves the scrap alone, if it's pinned.
pub fn Stock.throw_out(edit self, scrap: Size) -> Bool {
  spec chosen = (old self).position_of_scrap(scrap)
  claim result == not (old @pieces)[chosen].is_pinned
  claim if result { @pieces == (old @pieces).without(chosen) } else { identical(self, old self) }
  claim lengths(@pieces) == lengths(old @pieces)
  claim every room: Int {
    if (old self).fits_in(room) { @fits_in(room) }
  }

  at = @position_of_scrap(scrap)
  if @pieces[at].is_pinned { return false }
  @waste += @pieces.remove(at).area()
  true
}
