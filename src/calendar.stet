// Time in the workshop, which is counted in ticks. At normal speed there are ten in a second.
import ./cloth { Fabric }
import ./orders { Garment }

pub const ticks_per_day = 300

// Days and weeks are counted from 0.
pub fn day_of(tick: Size) -> Size { tick / ticks_per_day }

pub fn week_of(tick: Size) -> Size { day_of(tick) / 7 }

// Many of a festival's visitors want its garment, and in its fabric if it has one.
pub table Festival | title: Str       | garment: Garment | fabric: Fabric? {
  mango_fair       | "Mango Fair"     | :shirt           | :mango
  school_opening   | "School Opening" | :uniform         | :khaki
  lantern_week     | "Lantern Week"   | :quilt           | none
  harvest_market   | "Harvest Market" | :bag             | :wax
}

const weeks_between_festivals = 3

// The first festival is in the second week, so that a new player soon meets one.
pub fn festival_in(week: Size) -> Festival? {
  if week % weeks_between_festivals != 1 { return none }
  Festival.all[week / weeks_between_festivals % Festival.all.size]
}

// Returns the next festival that hasn't begun by this day, and the number of days until it does.
pub fn next_festival(day: Size) -> (Festival, Int) {
  var week = day / 7 + 1
  loop {
    if festival_in(week) is some(festival) { return (festival, 7 * week - day) }
    week += 1
  }
}

test "every third week is a festival, and they take turns" {
  expect List.filled_by(14, festival_in).filter_map(each => each)
    == [:mango_fair, :school_opening, :lantern_week, :harvest_market, :mango_fair]
  expect next_festival(6) == (:mango_fair, 1) and next_festival(7) == (:school_opening, 21)
}
