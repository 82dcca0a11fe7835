// What the player can save up for. Each tool starts at level 0.

pub const top_level = 3

pub type Level = Int where 0 <= it <= top_level

// A tool's `effect` is `base` at first, and each level adds `gain`. It's the scraps that
// the basket holds, the effort that goes into a job in each tick, or a percentage of visitors.
pub table Tool | title: Str         | first_cost: Size | base: Size | gain: Size {
  basket       | "Deeper basket"    | 120              | 10         | 5
  shears       | "Sharper shears"   | 160              | 8          | 3
  treadle      | "Smoother treadle" | 140              | 12         | 4
  sign         | "Brighter sign"    | 200              | 100        | 25
}

pub fn Tool.effect(self, level: Level) -> Size { @base + @gain * level }

// Returns the cost of going up from this level, or none if it's the top.
pub fn Tool.cost(self, level: Level) -> Size? {
  if level == top_level { none } else { @first_cost * 3.pow(level) }
}
