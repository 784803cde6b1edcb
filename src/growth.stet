// How fast a client's hair grows, as learned from measuring it.
import ./services { Length }

// How far one section grew in some days.
pub data Spurt { mm: Length, days: Size }

// Steady growth, of this many millimeters in this many days.
pub data Pace { mm: Size, days: Size } where days > 0

// Shares growth evenly over some days. With no days, there's none to share.
pub fn Pace.even(mm: Size, days: Size) -> Pace {
  if days == 0 { Pace { mm: 0, days: 1 } } else { Pace { mm, days } }
}

// Of `mm` that grew evenly in `all_days`, how much grew in `days`: the nearest millimeter, halves
// up.
pub spec fn share(mm: Int, all_days: Int, days: Int) -> Int {
  opaque

  claim if all_days > 0 {
    (2 * result - 1) * all_days <= 2 * mm * days < (2 * result + 1) * all_days
  }

  if all_days <= 0 { 0 } else { (2 * mm * days + all_days).floor_div(2 * all_days) }
}

pub spec fn Pace.growth_in(self, days: Int) -> Int { share(@mm, @days, days) }

// How far the hair grows in this many days, to the nearest millimeter, halves up.
pub fn Pace.over(self, days: Size) -> Size {
  claim result == @growth_in(days)

  (2 * @mm * days + @days) / (2 * @days)
}

pub fn Pace.is_slower_than(self, other: Pace) -> Bool { @mm * other.days < other.mm * @days }

// Rounding never lets a slower pace overtake a faster one.
pub proof fn slower_grows_less(slow: Pace, fast: Pace, days: Int) {
  require days >= 0, slow.mm * fast.days <= fast.mm * slow.days
  claim slow.growth_in(days) <= fast.growth_in(days)
}

const typical = Pace { mm: 12, days: 30 }

// Over a shorter time than this, a slip of the tape measure outweighs the growth.
const days_to_learn = 28

// The totals of all that has been measured.
pub type Growth { mm: Size = 0, days: Size = 0, pub readonly measurements: Size = 0 }

pub fn Growth.unknown() -> Growth {
  claim result.mm == 0 and result.days == 0 and result.measurements == 0

  Growth {}
}

pub fn Growth.is_learned(self) -> Bool { @days >= days_to_learn }

pub fn Growth.pace(self) -> Pace {
  claim (result.mm, result.days) == if @days >= 28 { (@mm, @days) } else { (12, 30) }

  if @is_learned() { Pace { mm: @mm, days: @days } } else { typical }
}

pub fn Growth.over(self, days: Size) -> Size { @pace().over(days) }

spec fn Spurt.is_slower_than(self, other: Spurt) -> Bool { @mm * other.days < other.mm * @days }

// Whether fewer than half of the spurts are slower than this one, and at most half are faster.
spec fn Spurt.is_median_of(self, spurts: [Spurt]) -> Bool {
  2 * spurts.count(other => other.is_slower_than(self)) < spurts.size
    and 2 * spurts.count(other => @is_slower_than(other)) <= spurts.size
}

// Whether it's an earlier total with the median added, of the spurts that took a day or more.
pub spec fn Growth.has_learned(self, was: Growth, spurts: [Spurt]) -> Bool {
  timed = spurts.filter(spurt => spurt.days > 0)
  if timed.is_empty() { return self == was }
  @measurements == was.measurements + 1 and any median in timed {
    median.is_median_of(timed) and @mm == was.mm + median.mm and @days == was.days + median.days
  }
}

// Takes in the sections that were measured at one visit. Only the median counts, so that one slip,
// or a fringe that was trimmed at home, doesn't change the rate. Of two in the middle it takes the
// slower, which keeps old treatments on the hair for longer.
pub fn Growth.learning(self, spurts: [Spurt]) -> Growth {
  claim result.has_learned(self, spurts)

  var ranked = spurts.filter(spurt => spurt.days > 0)
  if ranked.is_empty() { return self }

  ranked.sort_with((a, b) => i128(a.mm) * b.days < i128(b.mm) * a.days)
  median = ranked[(ranked.size - 1) / 2]
  proof middle_is_median(ranked)
  Growth { mm: @mm + median.mm, days: @days + median.days, measurements: @measurements + 1 }
}

proof fn middle_is_median(ranked: [Spurt]) {
  require ranked.size > 0
  require ranked.sorted((a, b) => a.mm * b.days < b.mm * a.days)

  claim ranked[(ranked.size - 1) / 2].is_median_of(ranked)

  at = (ranked.size - 1) / 2
  prove ranked[at..].count(other => other.is_slower_than(ranked[at])) == 0
}

// The fastest hair grows under 1 mm a day. The rest is room for measuring curls.
pub fn most_possible(days: Size) -> Int { days + 50 }

// That room can add up to a rate that no hair has, by which a cut takes off too much.
pub fn Growth.is_too_fast(self) -> Bool { @pace().mm > @pace().days }

// Under 6 mm in 30 days, it's likely that the hair was cut between two of its lengths.
pub fn Growth.is_too_slow(self) -> Bool { 30 * @pace().mm < 6 * @pace().days }

// The pace that the bands move at. Visits are still judged by the uncapped one.
pub fn Growth.capped_pace(self) -> Pace {
  claim result.mm <= result.days
  claim if @pace().mm <= @pace().days { result == @pace() } else { result.mm == result.days }

  if @is_too_fast() { Pace { mm: 1, days: 1 } } else { @pace() }
}

// How far off growth that wasn't measured may be, as a percentage of it.
pub type Margin = Int where 0 <= it <= 50

// The fewest whole millimeters that are at least that percentage of `mm`.
pub spec fn percent_of(percent: Int, mm: Int) -> Int {
  claim 100 * (result - 1) < percent * mm <= 100 * result

  (percent * mm + 99).floor_div(100)
}

// The margin's share of that much growth, rounded up to a whole millimeter.
pub fn slack(margin: Margin, unmeasured: Size) -> Size {
  claim result == percent_of(margin, unmeasured)

  (margin * unmeasured).ceil_div(100)
}
