// All the cloth in the workshop, and the books that say where the rest went.
import bytes { Bytes }
import ./cloth { Fabric, Piece, Side, total_area }
import ./layout { Layout, offcut_area, panel_area }
import ./orders { Order }
import ./planner { find_plan }

// Which scraps are worth keeping.
pub data KeepRule { narrowest: Side = 1, smallest_area: Size = 1 }

pub fn KeepRule.keeps(self, scrap: Piece) -> Bool {
  min(scrap.length, scrap.width) >= @narrowest and scrap.area() >= @smallest_area
}

// `pieces` are on the shelf or in the basket, oldest first. The last three fields are areas.
pub type Stock {
  pub readonly pieces: List<Piece> = [],
  pub readonly table: Layout? = none,
  pub readonly bought: Size = 0,
  pub readonly panels: Size = 0,
  pub readonly waste: Size = 0,
}
  // No cloth appears or vanishes.
  claim @bought == @panels + @waste + total_area(@pieces) + area_on(@table)

  // He starts only when every panel has a place.
  claim if @table is some(layout) { layout.marks.size == layout.order.panels.size }

pub Stock is Bytes

spec fn area_on(table: Layout?) -> Int {
  if table is some(layout) { total_area(layout.taken) } else { 0 }
}

spec fn pinned(pieces: [Piece]) -> [Piece] { pieces.filter(piece => piece.is_pinned) }

pub fn Stock.new() -> Stock { Stock {} }

// Returns the lengths of this fabric that are on the shelf.
pub fn Stock.shelf(self, fabric: Fabric) -> List<Piece> {
  @pieces.filter(piece => piece.fabric == fabric and not piece.is_scrap())
}

pub fn Stock.basket(self) -> List<Piece> { @pieces.filter(piece => piece.is_scrap()) }

pub fn Stock.add_bolt(edit self, fabric: Fabric) {
  claim @pieces == old @pieces + [Piece { fabric, length: 24, width: 10 }]
  claim @table == old @table and @bought == old @bought + 240

  bolt = Piece.bolt(fabric)
  @pieces.push(bolt)
  @bought += bolt.area()
}

// Moves the cloth for this order to the table, with every panel marked.
pub fn Stock.lay_out(edit self, order: Order) {
  require @table is none

  claim if succeeds { @table is some(layout) and layout.order == order }
  claim if fails { self == old self }
  claim @bought == old @bought and @panels == old @panels and @waste == old @waste

  plan = find_plan(order, @pieces)
  @pieces = plan.untouched
  @table = plan.layout
}

// Lifts the panels and puts the offcuts away. If the basket then has more than `room` scraps, the
// oldest that aren't pinned are thrown out.
pub fn Stock.clear_table(edit self, rule: KeepRule, room: Size) -> Layout {
  require @table is not none

  claim old @table == some(result) and @table is none
  claim @bought == old @bought and @panels == old @panels + panel_area(result.marks)
  claim pinned(@pieces) == pinned(old @pieces)

  layout = @table.take() else panic("the table is empty")
  var thrown_out = 0
  for at, offcut in layout.offcuts {
    invariant total_area(@pieces) + thrown_out
      == total_area(old @pieces) + offcut_area(layout.offcuts[..at])

    piece = Piece { ..offcut.piece, is_pinned: false }
    if piece.is_scrap() and not rule.keeps(piece) {
      thrown_out += piece.area()
    } else {
      @pieces.push(piece)
    }
  }

  @waste += thrown_out + make_room(edit @pieces, room)
  @panels += layout.marks.sum(mark => mark.panel.height * mark.panel.width)
  layout
}

// Returns the area that was thrown out.
fn make_room(edit pieces: List<Piece>, room: Size) -> Int {
  claim result >= 0 and total_area(pieces) + result == total_area(old pieces)
  claim pinned(pieces) == pinned(old pieces)

  var thrown_out = 0
  while pieces.count(piece => piece.is_scrap()) > room {
    invariant thrown_out >= 0 and total_area(pieces) + thrown_out == total_area(old pieces)
    invariant pinned(pieces) == pinned(old pieces)

    oldest = pieces.find_where(piece => piece.is_scrap() and not piece.is_pinned) else break
    thrown_out += pieces.remove(oldest).area()
  }

  thrown_out
}

// Returns where the basket's scrap with this number is in `pieces`.
pub fn Stock.position_of_scrap(self, scrap: Size) -> Size {
  List.filled_by(@pieces.size, at => at).filter(at => @pieces[at].is_scrap())[scrap]
}

pub fn Stock.toggle_pin(edit self, at: Size) {
  require at < @pieces.size

  @pieces[at].is_pinned = not @pieces[at].is_pinned
}

pub fn Stock.throw_out(edit self, at: Size) {
  require at < @pieces.size

  @waste += @pieces.remove(at).area()
}
