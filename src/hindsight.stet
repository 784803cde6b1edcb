// What a section's visits add up to, as NOTES.md words it. Only claims use this, so it shares no
// code with what it checks.
import ./growth { Pace, share }
import ./tress { Stop }

// How far the hair had grown, that many days after its last recorded length. That's settled by the
// first visit from `next` on that gives a length, or if none does, by the learned rate.
pub spec fn grown_by(stops: [Stop], next: Int, days: Int, learned: Pace) -> Int {
  decreases stops.size - next

  if not (0 <= next < stops.size) { return learned.growth_in(days) }
  stop = stops[next]
  if stop.measured is some(length) { return share(length - stop.from, stop.days, days) }
  cut = stop.cut else return grown_by(stops, next + 1, days, learned)
  if cut > stop.from + slower_growth(stop, stop.days, learned) {
    share(cut - stop.from, stop.days, days)
  } else {
    slower_growth(stop, days, learned)
  }
}

// By the learned rate or the one that was known at this visit, whichever gives less.
pub spec fn slower_growth(stop: Stop, days: Int, learned: Pace) -> Int {
  min(learned.growth_in(days), stop.pace.growth_in(days))
}

// The hair's length as the client arrived for a visit.
pub spec fn length_before(stops: [Stop], at: Int, learned: Pace) -> Int {
  stop = stops.get(at) else return 0
  if stop.measured is some(length) { return length }
  if stop.cut is some(cut) {
    return max(cut, stop.from + slower_growth(stop, stop.days, learned))
  }

  stop.from + grown_by(stops, at + 1, stop.days, learned)
}

// Its length as she left, which is what the services went on.
pub spec fn length_after(stops: [Stop], at: Int, learned: Pace) -> Int {
  stop = stops.get(at) else return 0
  if stop.cut is some(cut) { cut } else { length_before(stops, at, learned) }
}
