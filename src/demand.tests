import ./calendar { ticks_per_day }
import ./orders { GarmentSize }

fn quilt(size: GarmentSize) -> Order { Order(:quilt, size, :scraps) }

// Each step is a wait, and then the size of a quilt that was lost, or none for a sale.
test "the summary is what a full diary says of this week and last" (
  steps: List<(u8, GarmentSize?)>,
) {
  var demand = Demand {}, diary = List<(Int, GarmentSize?)>(), now = 0
  for (wait, size) in steps {
    now += 5 * Int(wait)
    demand.record(now, if size is some(lost) { :lost(quilt(lost)) } else { :sold })
    diary.push((now, size))
    for days_later in [0, 7, 14] {
      later = now + days_later * ticks_per_day
      expect demand.summary(later) == read_diary(diary, later)
    }
  }
}

fn read_diary(diary: [(Int, GarmentSize?)], now: Int) -> Summary {
  week = 7 * ticks_per_day
  recent = diary.filter(((tick, _)) => tick >= now - now % week - week)
  lost = recent.filter_map(((_, size)) => size)
  most = lost.map(size => lost.count(other => other == size)).max() else 0
  latest = lost.last_where(size => lost.count(other => other == size) == most)
  Summary {
    sold: recent.size - lost.size,
    lost: lost.size,
    most_lost: latest.map(size => (quilt(size), most)),
  }
}

test "older weeks aren't kept" {
  var demand = Demand {}
  for day in 0..70 { demand.record(day * ticks_per_day, :sold) }
  expect demand.visits.size == 14
}
