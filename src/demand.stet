// What was sold from the rail and what was lost, this week and last.
import ./calendar { week_of }
import ./orders { Order }

// A customer bought a rail garment, or else gave up or found the bench full.
pub type Outcome = sold | lost(Order)

pub data Visit { week: Size, outcome: Outcome }

// `visits` are oldest first. Some may be too old to count, until the next one is recorded.
pub data Demand { visits: List<Visit> = [] }

pub data Summary { sold: Int, lost: Int, most_lost: (Order, Int)? }

pub fn Demand.record(edit self, now: Size, take outcome: Outcome) {
  @visits.retain(visit => visit.is_recent(now))
  @visits.push(Visit { week: week_of(now), outcome })
}

fn Visit.is_recent(self, now: Size) -> Bool { @week + 1 >= week_of(now) }

pub fn Demand.summary(self, now: Size) -> Summary {
  var summary = Summary { sold: 0, lost: 0, most_lost: none }
  var counts = Map<Order, Int>(), most = 0
  for visit in @visits {
    if not visit.is_recent(now) { continue }
    match visit.outcome {
      :sold => summary.sold += 1
      :lost(order) => {
        summary.lost += 1
        edit count = counts.get_or_insert(order, 0)
        count += 1

        // A tie goes to the one that was lost latest.
        if count >= most { (most, summary.most_lost) = (count, (order, count)) }
      }
    }
  }

  summary
}
