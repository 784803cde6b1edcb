// How fast a client's hair grows, as learned from measuring it.
import ./services { Length }

// How far one section grew in some days.
pub data Spurt { mm: Length, days: Size }

// Hair typically grows 12 mm in 30 days.
const typical = (12, 30)

// Over a shorter time than this, a slip of the tape measure outweighs the growth.
const days_to_learn = 28

// The totals of all that has been measured.
pub type Growth { mm: Size = 0, days: Size = 0, pub readonly measurements: Size = 0 }

pub fn Growth.unknown() -> Growth { Growth {} }

pub fn Growth.is_learned(self) -> Bool { @days >= days_to_learn }

// How far the hair grows in this many days, to the nearest millimeter.
pub fn Growth.over(self, days: Size) -> Size {
  (mm, period) = if @is_learned() { (@mm, @days) } else { typical }
  (2 * mm * days + period) / (2 * period)
}

// Takes in the sections that were measured at one visit. Only the median counts, so that one slip,
// or a fringe that was trimmed at home, doesn't change the rate. Of two in the middle it takes the
// slower, which keeps old treatments on the hair for longer.
pub fn Growth.learning(self, spurts: [Spurt]) -> Growth {
  var ranked = spurts.filter(spurt => spurt.days > 0)
  if ranked.is_empty() { return self }

  ranked.sort_with((a, b) => a.mm * b.days < b.mm * a.days)
  median = ranked[(ranked.size - 1) / 2]
  Growth { mm: @mm + median.mm, days: @days + median.days, measurements: @measurements + 1 }
}

// The fastest hair grows under 1 mm a day. The rest is room for measuring curls.
pub fn most_possible(days: Size) -> Int { days + 50 }
