// Searches for a place for every panel of an order. `Layout` keeps the rules of cutting, so this
// only chooses which way each panel lies and which of its two cuts comes first.
import ./cloth { Piece, total_area }
import ./cuts { Way }
import ./layout { Layout, Mark, gain, would_suit }
import ./orders { Order, Panel, Part }

// `untouched` is the stock that the layout doesn't use.
pub data Plan { layout: Layout, untouched: List<Piece> }

// `panel` is the furthest that any attempt got.
pub data NoPlace { panel: Panel }

pub fn find_plan(order: Order, stock: [Piece]) -> Plan {
  claim if succeeds {
    result.layout.order == order and result.layout.marks.size == order.panels.size
  }

  claim if succeeds { result.area() == total_area(stock) }

  // The plan uses pieces that he really has, and each of them once.
  claim if succeeds {
    is_permutation(result.pieces(), stock) and result.layout.uses_all_taken()
  }

  claim if succeeds { uses_smallest_pieces(order, stock, result.layout.marks) }

  var furthest: Size = 0
  start = Plan { layout: Layout(order), untouched: copy stock }
  complete(start, edit furthest, proof_only(stock))
    else fail NoPlace { panel: order.panels[furthest] }
}

// Returns the part that he can't find a place for, or none if he could take the order.
pub fn missing_part(order: Order, stock: [Piece]) -> Part? {
  _ = find_plan(order, stock) catch e { return e.panel.part }
  none
}

spec fn Plan.area(self) -> Int { total_area(@layout.taken) + total_area(@untouched) }

spec fn Plan.pieces(self) -> [Piece] { @untouched + @layout.taken }

// How many pieces like this one lie loose, in stock or on the table, once these panels have been
// cut from `stock`. It goes by the cuts alone, and not by what the layout says is left.
spec fn loose_after(stock: [Piece], marks: [Mark], piece: Piece) -> Int {
  stock.count_of(piece) + marks.sum(mark => gain(mark, piece))
}

// Says that `used` lies loose after these marks and suits the next panel, and no smaller piece
// does.
spec fn is_smallest(order: Order, stock: [Piece], marks: [Mark], used: Piece) -> Bool {
  loose_after(stock, marks, used) > 0 and would_suit(order, marks, used) and every piece: Piece {
    if loose_after(stock, marks, piece) > 0 and would_suit(order, marks, piece) {
      used.length * used.width <= piece.length * piece.width
    }
  }
}

// Says that each panel is cut from the smallest piece that suits it when its turn comes, among all
// of `stock` and the earlier panels' offcuts.
pub spec fn uses_smallest_pieces(order: Order, stock: [Piece], marks: [Mark]) -> Bool {
  every i in 0..marks.size { is_smallest(order, stock, marks[..i], marks[i].from.piece) }
}

// Says that a plan has kept that rule so far, and has lost sight of no piece.
spec fn Plan.follows_from(self, stock: [Piece]) -> Bool {
  opaque
  uses_smallest_pieces(@layout.order, stock, @layout.marks) and every piece: Piece {
    @layout.at_hand(@untouched, piece) == loose_after(stock, @layout.marks, piece)
  }
}

proof fn step_follows(plan: Plan, next: Plan, mark: Mark, stock: [Piece]) {
  require plan.follows_from(stock)
  require next.layout.order == plan.layout.order and next.layout.marks == plan.layout.marks + [mark]
  require every piece: Piece {
    next.layout.at_hand(next.untouched, piece)
      == plan.layout.at_hand(plan.untouched, piece) + gain(mark, piece)
  }

  require plan.layout.is_best_at_hand(plan.untouched, mark.from.piece)

  claim next.follows_from(stock)

  (order, earlier, marks) = (plan.layout.order, plan.layout.marks, next.layout.marks)
  prove is_smallest(order, stock, earlier, mark.from.piece)
  prove every i in 0..earlier.size { marks[..i] == earlier[..i] and marks[i] == earlier[i] }
  prove every piece: Piece {
    loose_after(stock, marks, piece) == loose_after(stock, earlier, piece) + gain(mark, piece)
  }
}

fn complete(plan: Plan, edit furthest: Size, stock: ProofOnly<[Piece]>) -> Plan? {
  proved require plan.follows_from(stock)

  claim if result is some(done) { done.follows_from(stock) }
  claim if result is some(done) {
    done.layout.is_complete()
      and done.layout.order == plan.layout.order
      and done.area() == plan.area()
  }

  claim if result is some(done) { is_permutation(done.pieces(), plan.pieces()) }
  claim if result is some(done) and plan.layout.uses_all_taken() { done.layout.uses_all_taken() }

  if plan.layout.is_complete() { return plan }
  furthest = max(furthest, plan.layout.marks.size)
  for next in next_steps(plan, stock) {
    if complete(next, edit furthest, stock) is some(done) { return done }
  }

  none
}

// Returns the ways to mark the next panel that leave different shapes, with the tidiest first.
fn next_steps(plan: Plan, stock: ProofOnly<[Piece]>) -> List<Plan> {
  proved require plan.follows_from(stock)

  claim every next in result { next.follows_from(stock) }
  claim every next in result {
    next.layout.order == plan.layout.order and next.area() == plan.area()
  }

  claim every next in result { is_permutation(next.pieces(), plan.pieces()) }
  claim every next in result {
    if plan.layout.uses_all_taken() { next.layout.uses_all_taken() }
  }

  var steps = List<Plan>()
  for upright in Way.all {
    // Without this and the next, the proof takes a long search.
    invariant every step in steps { step.follows_from(stock) }

    for first_cut in [Way.crosswise, Way.lengthwise] {
      // A step is kept only once `step_follows` has shown this of it.
      invariant every step in steps { step.follows_from(stock) }

      var next = copy plan
      if not next.layout.mark_next(edit next.untouched, upright, first_cut) { break }
      proof step_follows(plan, next, next.layout.marks[next.layout.marks.size - 1], stock)
      if not steps.any(other => other.layout.offcuts == next.layout.offcuts) { steps.push(next) }
    }
  }

  steps.sorted_by(step => -tidiness(step.layout))
}

// Squaring the areas makes one large offcut count for more than several small ones. What can go
// back on the shelf counts double, so he doesn't split a bolt down its length for a small gain.
fn tidiness(layout: Layout) -> Int {
  layout.offcuts.sum(spot => spot.piece.area().pow(2) * if spot.piece.is_scrap() { 1 } else { 2 })
}
