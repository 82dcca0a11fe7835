// Searches for a place for every panel of an order. `Layout` keeps the rules of cutting, so this
// only chooses which way each panel lies and which of its two cuts comes first.
import ./cloth { Piece, total_area }
import ./cuts { Way }
import ./layout { Layout }
import ./orders { Order, Panel }

// `untouched` is the stock that the layout doesn't use.
pub data Plan { layout: Layout, untouched: List<Piece> }

// `panel` is the furthest that any attempt got.
pub data NoPlace { panel: Panel }

pub fn find_plan(order: Order, stock: [Piece]) -> Plan {
  claim if succeeds {
    result.layout.order == order and result.layout.marks.size == order.panels.size
  }

  claim if succeeds { result.area() == total_area(stock) }

  // The plan uses pieces that he really has, and each of them once.
  claim if succeeds { is_permutation(result.pieces(), stock) }

  var furthest: Size = 0
  start = Plan { layout: Layout(order), untouched: copy stock }
  complete(start, edit furthest) else fail NoPlace { panel: order.panels[furthest] }
}

spec fn Plan.area(self) -> Int { total_area(@layout.taken) + total_area(@untouched) }

spec fn Plan.pieces(self) -> [Piece] { @untouched + @layout.taken }

fn complete(plan: Plan, edit furthest: Size) -> Plan? {
  claim if result is some(done) {
    done.layout.is_complete()
      and done.layout.order == plan.layout.order
      and done.area() == plan.area()
  }

  claim if result is some(done) { is_permutation(done.pieces(), plan.pieces()) }

  if plan.layout.is_complete() { return plan }
  furthest = max(furthest, plan.layout.marks.size)
  for next in next_steps(plan) {
    if complete(next, edit furthest) is some(done) { return done }
  }

  none
}

// Returns the ways to mark the next panel that leave different shapes, with the tidiest first.
fn next_steps(plan: Plan) -> List<Plan> {
  claim every next in result {
    next.layout.order == plan.layout.order and next.area() == plan.area()
  }

  claim every next in result { is_permutation(next.pieces(), plan.pieces()) }

  var steps = List<Plan>()
  for upright in Way.all {
    for first_cut in [Way.crosswise, Way.lengthwise] {
      var next = copy plan
      if not next.layout.mark_next(edit next.untouched, upright, first_cut) { break }
      if not steps.any(other => other.layout.offcuts == next.layout.offcuts) { steps.push(next) }
    }
  }

  steps.sorted_by(step => -tidiness(step.layout))
}

// Squaring the areas makes one large offcut count for more than several small ones. What can go
// back on the shelf counts double, so he doesn't split a bolt down its length for a small gain.
fn tidiness(layout: Layout) -> Int {
  layout.offcuts.sum(spot => spot.piece.area().pow(2) * if spot.piece.is_scrap() { 1 } else { 2 })
}
