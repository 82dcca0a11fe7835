// The chalk marks for one order: the pieces that he has taken out, and where each panel lies on
// them.
import bytes { Bytes }
import ./cloth { Fabric, Piece, total_area }
import ./cuts { Cut, Spot, Way, cut_corner, cut_keeps_area, frees }
import ./orders { Material, Order, Panel }

// A panel's place. `upright` is the way that its height runs on the cloth, and `cuts` free it from
// `from`, which is a whole piece or an earlier panel's offcut.
pub data Mark { panel: Panel, upright: Way, spot: Spot, from: Spot, cuts: List<Cut> }

pub type Layout {
  pub readonly order: Order,
  pub readonly taken: List<Piece> = [],
  pub readonly marks: List<Mark> = [],
  pub readonly offcuts: List<Spot> = [],
}
  // The panels and the offcuts add up to the pieces that he took.
  claim total_area(@taken) == panel_area(@marks) + offcut_area(@offcuts)

  // The marks are for the order's panels, and each is the right size, the right way round, in the
  // right cloth and freed by cuts from edge to edge.
  claim @marks.size <= @order.panels.size
    and every i in 0..@marks.size { @marks[i].panel == @order.panels[i] }
  claim every mark in @marks {
    has_right_size(mark) and has_right_stripes(mark.panel, mark.upright, mark.spot.piece.fabric)
  }
  claim every mark in @marks { has_right_cloth(mark, @order.material) }
  claim every mark in @marks { frees(mark.from, mark.cuts, mark.spot) }

  // Everything lies on real cloth, and no square of it is used twice.
  claim every mark in @marks { lies_on(mark.spot, @taken) }
  claim every offcut in @offcuts { lies_on(offcut, @taken) }
  // allow(slow-guard): an order has only a few panels
  claim every i in 0..@marks.size {
    every j in 0..i { @marks[i].spot.is_clear_of(@marks[j].spot) }
  }
  // allow(slow-guard): an order has only a few panels
  claim every i in 0..@offcuts.size {
    every j in 0..i { @offcuts[i].is_clear_of(@offcuts[j]) }
  }
  // allow(slow-guard): an order has only a few panels
  claim every mark in @marks {
    every offcut in @offcuts { mark.spot.is_clear_of(offcut) }
  }

pub Layout is Bytes

pub spec fn panel_area(marks: [Mark]) -> Int {
  marks.sum(mark => mark.panel.height * mark.panel.width)
}

pub spec fn offcut_area(spots: [Spot]) -> Int {
  spots.sum(spot => spot.piece.length * spot.piece.width)
}

spec fn has_right_size(mark: Mark) -> Bool {
  piece = mark.spot.piece
  match mark.upright {
    :lengthwise => piece.length == mark.panel.height and piece.width == mark.panel.width
    :crosswise => piece.width == mark.panel.height and piece.length == mark.panel.width
  }
}

spec fn has_right_stripes(panel: Panel, upright: Way, fabric: Fabric) -> Bool {
  not fabric.is_striped or match panel.stripes {
    :down => upright is :lengthwise
    :across => upright is :crosswise
    :any_way => true
  }
}

spec fn has_right_cloth(mark: Mark, material: Material) -> Bool {
  match material {
    :cloth(fabric) => mark.spot.piece.fabric == fabric
    :scraps => mark.from.piece.is_scrap()
  }
}

spec fn lies_on(spot: Spot, taken: [Piece]) -> Bool {
  spot.source < taken.size
    and spot.piece.fabric == taken[spot.source].fabric
    and spot.x + spot.piece.length <= taken[spot.source].length
    and spot.y + spot.piece.width <= taken[spot.source].width
}

// Says that he has taken out no piece without cutting a panel from it.
pub spec fn Layout.uses_all_taken(self) -> Bool {
  every source in 0..@taken.size {
    any mark in @marks { mark.spot.source == source }
  }
}

pub fn Layout.new(order: Order) -> Layout { Layout { order } }

pub fn Layout.is_complete(self) -> Bool { @marks.size == @order.panels.size }

// Says whether the next panel could be cut from this piece.
pub fn Layout.suits(self, piece: Piece) -> Bool {
  claim result == would_suit(@order, @marks, piece)

  panel = @order.panels.get(@marks.size) else return false
  is_right_cloth = match @order.material {
    :cloth(fabric) => piece.fabric == fabric
    // Patches in a row of one fabric wouldn't look like patchwork.
    :scraps => piece.is_scrap() and @marks.last()?.spot.piece.fabric != piece.fabric
  }

  is_right_cloth and (fits(panel, :lengthwise, piece) or fits(panel, :crosswise, piece))
}

// Says that the panel which comes after these marks could be cut from this piece.
pub spec fn would_suit(order: Order, marks: [Mark], piece: Piece) -> Bool {
  marks.size < order.panels.size
    and may_follow(marks, order.material, piece)
    and any upright: Way { can_lie(order.panels[marks.size], upright, piece) }
}

spec fn may_follow(marks: [Mark], material: Material, piece: Piece) -> Bool {
  if material is :cloth(fabric) { return piece.fabric == fabric }
  piece.is_scrap() and (marks.size == 0 or marks[marks.size - 1].spot.piece.fabric != piece.fabric)
}

spec fn can_lie(panel: Panel, upright: Way, piece: Piece) -> Bool {
  has_right_stripes(panel, upright, piece.fabric) and match upright {
    :lengthwise => panel.height <= piece.length and panel.width <= piece.width
    :crosswise => panel.height <= piece.width and panel.width <= piece.length
  }
}

fn fits(panel: Panel, upright: Way, piece: Piece) -> Bool {
  claim result == can_lie(panel, upright, piece)

  (length, width, spoiled) = match upright {
    :lengthwise => (panel.height, panel.width, panel.stripes is :across)
    :crosswise => (panel.width, panel.height, panel.stripes is :down)
  }

  length <= piece.length and width <= piece.width and not (spoiled and piece.fabric.is_striped)
}

// How many pieces like this one are in `stock` or among the offcuts.
pub spec fn Layout.at_hand(self, stock: [Piece], piece: Piece) -> Int {
  stock.count_of(piece) + @offcuts.count(spot => spot.piece == piece)
}

// Says that `used` is at hand and suits the next panel, and that no smaller piece at hand does.
pub spec fn Layout.is_best_at_hand(self, stock: [Piece], used: Piece) -> Bool {
  @at_hand(stock, used) > 0 and would_suit(@order, @marks, used) and every piece: Piece {
    if @at_hand(stock, piece) > 0 and would_suit(@order, @marks, piece) {
      used.length * used.width <= piece.length * piece.width
    }
  }
}

// How many more pieces like this one there are once a panel has been cut.
pub spec fn gain(mark: Mark, piece: Piece) -> Int {
  mark.cuts.count(cut => cut.far().piece == piece) - if mark.from.piece == piece { 1 } else { 0 }
}

// Marks the next panel on the smallest piece that suits it, among the offcuts so far and `stock`.
// Returns false, and changes nothing, if there's none or the panel can't lie this way on it.
pub fn Layout.mark_next(edit self, edit stock: List<Piece>, upright: Way, first_cut: Way) -> Bool {
  claim @order == old @order
  claim total_area(stock) + total_area(@taken) == total_area(old stock) + total_area(old @taken)
  claim is_permutation(stock + @taken, old stock + old @taken)
  claim @marks.size == old @marks.size + if result { 1 } else { 0 }

  // He refuses only if nothing suits the panel, or it can't lie this way on the best piece.
  claim if not result { self == old self and stock == old stock }
  claim if not result and any piece: Piece {
    @at_hand(stock, piece) > 0 and would_suit(@order, @marks, piece)
  } {
    any best: Piece {
      @is_best_at_hand(stock, best) and not can_lie(@order.panels[@marks.size], upright, best)
    }
  }

  // He uses up one loose piece, and gains what the cuts take off it.
  claim if result {
    @marks == old @marks + [@marks[@marks.size - 1]] and every piece: Piece {
      @at_hand(stock, piece)
        == (old self).at_hand(old stock, piece) + gain(@marks[@marks.size - 1], piece)
    }
  }

  claim if (old self).uses_all_taken() { @uses_all_taken() }

  // No smaller piece would have done.
  claim if result {
    (old self).is_best_at_hand(old stock, @marks[@marks.size - 1].from.piece)
  }

  on_table = @smallest_suitable(@offcuts.map(spot => spot.piece))
  in_stock = @smallest_suitable(stock)
  panel = @order.panels.get(@marks.size) else return false

  // Of two pieces with the same area, he prefers the one that's already on the table.
  if in_stock is some(at)
      and not (on_table is some(rival) and @offcuts[rival].piece.area() <= stock[at].area()) {
    if not fits(panel, upright, stock[at]) { return false }
    @take_out(stock.remove(at))
    @mark_on(@offcuts.size - 1, upright, first_cut)
  } else {
    at = on_table else return false
    if not fits(panel, upright, @offcuts[at].piece) { return false }
    @mark_on(at, upright, first_cut)
  }

  true
}

// Returns the first, if several have the same area.
fn Layout.smallest_suitable(self, pieces: [Piece]) -> Size? {
  claim if result is some(at) { at < pieces.size and @suits(pieces[at]) }
  claim every piece in pieces {
    not @suits(piece) or (result is some(at) and pieces[at].area() <= piece.area())
  }

  var best: Size? = none
  for at, piece in pieces {
    if best is some(so_far) and pieces[so_far].area() <= piece.area() { continue }
    if @suits(piece) { best = at }
  }

  best
}

fn Layout.take_out(edit self, piece: Piece) {
  claim @order == old @order and @marks == old @marks and @taken == old @taken + [piece]
  claim @offcuts == old @offcuts + [Spot { source: old @taken.size, x: 0, y: 0, piece }]

  @offcuts.push(Spot { source: @taken.size, x: 0, y: 0, piece })
  @taken.push(piece)
}

fn Layout.mark_on(edit self, at: Size, upright: Way, first_cut: Way) {
  proved require at < @offcuts.size and @suits(@offcuts[at].piece)
  proved require fits(@order.panels[@marks.size], upright, @offcuts[at].piece)

  claim @order == old @order and @taken == old @taken and @marks.size == old @marks.size + 1
  claim @marks == old @marks + [@marks[@marks.size - 1]]
  claim @marks[@marks.size - 1].from == (old @offcuts)[at]
  claim @marks[@marks.size - 1].spot.source == (old @offcuts)[at].source

  // What lies loose afterward is just what the cuts took off.
  claim @offcuts == (old @offcuts).without(at) + @marks[@marks.size - 1].cuts.map(cut => cut.far())

  panel = @order.panels[@marks.size]
  from = @offcuts.remove(at)
  (length, width) = if upright is :lengthwise {
    (panel.height, panel.width)
  } else {
    (panel.width, panel.height)
  }

  (spot, cuts) = cut_corner(from, length, width, first_cut)
  spec rest = offcut_area(@offcuts)
  prove rest == offcut_area(old @offcuts) - from.piece.area()
  if cuts.size > 0 {
    proof cut_keeps_area(cuts[0])
    @offcuts.push(cuts[0].far())
  }

  if cuts.size > 1 {
    proof cut_keeps_area(cuts[1])
    @offcuts.push(cuts[1].far())
  }

  prove offcut_area(@offcuts) + spot.piece.area() == rest + from.piece.area()
  prove spot.piece.area() == panel.height * panel.width
  @marks.push(Mark { panel, upright, spot, from, cuts })
}
