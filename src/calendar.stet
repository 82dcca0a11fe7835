// Time in the workshop, which is counted in ticks. At normal speed there are ten in a second.

pub const ticks_per_day = 300

// Days and weeks are counted from 0.
pub fn day_of(tick: Size) -> Size { tick / ticks_per_day }

pub fn week_of(tick: Size) -> Size { day_of(tick) / 7 }
