// What cloth costs from week to week.
import random
import ./calendar { festival_in }
import ./cloth { Fabric }

const festival_markup = 25

// Prices start at the usual ones, and after that are within a fifth of them. A festival's own
// fabric is dearer still, so it pays to stock up the week before.
pub fn bolt_price(seed: u64, week: Size, fabric: Fabric) -> Size {
  // Mending stops at 100 coins, so that has to be enough for some cloth in any week.
  claim if fabric is :calico { result <= 100 }

  if week == 0 { return fabric.usual_price }

  // The streams from 0 up are for visitors.
  var rng = random.stream(seed, -(week * Fabric.all.size + Int(fabric)))
  is_in_demand = festival_in(week) is some(festival) and festival.fabric == fabric
  percent = if is_in_demand { 100 + festival_markup + rng.below(21) } else { rng.between(80, 120) }
  fabric.usual_price * percent / 100
}

test "prices stay near the usual ones, except for a festival's fabric" (seed: u64) {
  expect bolt_price(seed, 0, :khaki) == 50
  expect 40 <= bolt_price(seed, 1, :khaki) <= 60
  expect 62 <= bolt_price(seed, 4, :khaki) <= 72
}
