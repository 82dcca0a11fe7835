import random
import ./calendar { festival_in }
import ./customers { Visitor }

test "the labels that can be written are just the orders that visitors ask for" {
  var rng = random.new(7)
  asked = Set.of(List.filled_by(5000, week => Visitor.random(edit rng, festival_in(week)).order))

  var reached = Set<Draft>(), pending: List<Draft> = [Draft(none)]
  while pending.pop() is some(draft) {
    if reached.has(draft) { continue }
    reached.add(draft)
    for step in [-1, 1] {
      var moved = copy draft, changed = copy draft
      moved.change_field(step)
      changed.change_value(step)
      pending.extend([moved, changed])
    }
  }

  expect Set.of(reached.map(draft => draft.order())) == asked and asked.size == 42
  expect asked.all(order => Draft(order).order() == order)
}
