// How fast a client's hair grows, as learned from measuring it.
import ./services { Length }

// How far one section grew in some days.
pub data Spurt { mm: Length, days: Size }

// Steady growth, of this many millimeters in this many days.
pub data Pace { mm: Size, days: Size } where days > 0

// Shares growth evenly over some days. With no days, there's none to share.
pub fn Pace.even(mm: Size, days: Size) -> Pace {
  if days == 0 { Pace { mm: 0, days: 1 } } else { Pace { mm, days } }
}

// How far the hair grows in this many days, to the nearest millimeter, halves up.
pub fn Pace.over(self, days: Size) -> Size { (2 * @mm * days + @days) / (2 * @days) }

pub fn Pace.is_slower_than(self, other: Pace) -> Bool { @mm * other.days < other.mm * @days }

const typical = Pace { mm: 12, days: 30 }

// Over a shorter time than this, a slip of the tape measure outweighs the growth.
const days_to_learn = 28

// The totals of all that has been measured.
pub type Growth { mm: Size = 0, days: Size = 0, pub readonly measurements: Size = 0 }

pub fn Growth.unknown() -> Growth { Growth {} }

pub fn Growth.is_learned(self) -> Bool { @days >= days_to_learn }

pub fn Growth.pace(self) -> Pace {
  if @is_learned() { Pace { mm: @mm, days: @days } } else { typical }
}

pub fn Growth.over(self, days: Size) -> Size { @pace().over(days) }

// Takes in the sections that were measured at one visit. Only the median counts, so that one slip,
// or a fringe that was trimmed at home, doesn't change the rate. Of two in the middle it takes the
// slower, which keeps old treatments on the hair for longer.
pub fn Growth.learning(self, spurts: [Spurt]) -> Growth {
  var ranked = spurts.filter(spurt => spurt.days > 0)
  if ranked.is_empty() { return self }

  ranked.sort_with((a, b) => a.mm * b.days < b.mm * a.days)
  median = ranked[(ranked.size - 1) / 2]
  Growth { mm: @mm + median.mm, days: @days + median.days, measurements: @measurements + 1 }
}

// The fastest hair grows under 1 mm a day. The rest is room for measuring curls.
pub fn most_possible(days: Size) -> Int { days + 50 }
