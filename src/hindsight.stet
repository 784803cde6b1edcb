// What a section's visits add up to, as NOTES.md words it. Only claims use this, so it shares no
// code with what it checks.
import time
import ./growth { Pace, percent_of, share }
import ./head { Visit }
import ./services { Section }
import ./strand { Layer }
import ./tress { Stop }

// The last length that was recorded, at this visit or before it.
pub spec fn last_length(stop: Stop) -> Int { stop.cut else stop.grown_to else stop.from }

// The days from when that length was recorded until a later date.
pub spec fn days_since_length(stop: Stop, date: time.Date) -> Int {
  since_visit = time.epoch_day(date) - time.epoch_day(stop.date)
  if stop.cut is none and stop.grown_to is none { stop.days + since_visit } else { since_visit }
}

// Whether these are the stops that some visits, in order, make at a section.
pub spec fn records(stops: [Stop], visits: [Visit], section: Section) -> Bool {
  stops.size == visits.size
    and (every at, stop in stops { is_stop_of(stop, visits[at], section) })
    and (if stops.size > 0 { is_first(stops[0]) })
    and every at in 1..stops.size { follows(stops[at], stops[at - 1]) }
}

pub spec fn is_stop_of(stop: Stop, visit: Visit, section: Section) -> Bool {
  stop.date == visit.date
    and stop.services == visit.services
    and stop.cut == visit.cut.get(section)
    and stop.grown_to == visit.grown_to.get(section)
}

// A first visit gives a length, and there's no growth before it.
pub spec fn is_first(stop: Stop) -> Bool {
  not stop.is_long_cut
    and (stop.grown_to else stop.cut) == stop.from
    and stop.days == 0
    and stop.assumed_length == last_length(stop)
}

// A later one counts from the last recorded length. With no --grown-to, its cut is a long one if
// it leaves more hair than was expected before it.
pub spec fn follows(stop: Stop, before: Stop) -> Bool {
  expected = stop.from + before.pace.growth_in(stop.days)
  uncut = stop.grown_to else (stop.from + stop.pace.growth_in(stop.days))
  before.date <= stop.date
    and stop.from == last_length(before)
    and stop.days == days_since_length(before, stop.date)
    and stop.is_long_cut == (stop.grown_to is none and stop.cut is some(cut) and cut > expected)
    and stop.assumed_length == (stop.cut else uncut)
}

// How far the hair had grown, that many days after its last recorded length. That's settled by the
// first visit from `next` on that gives a length, or if none does, by the learned rate.
pub spec fn grown_by(stops: [Stop], next: Int, days: Int, learned: Pace) -> Int {
  decreases stops.size - next

  if not (0 <= next < stops.size) { return learned.growth_in(days) }
  stop = stops[next]
  if stop.grown_to is some(length) { return share(length - stop.from, stop.days, days) }
  cut = stop.cut else return grown_by(stops, next + 1, days, learned)
  if stop.is_long_cut or cut > stop.from + slower_growth(stop, stop.days, learned) {
    share(cut - stop.from, stop.days, days)
  } else {
    slower_growth(stop, days, learned)
  }
}

// By the learned rate or the one that was known at this visit, whichever gives less.
pub spec fn slower_growth(stop: Stop, days: Int, learned: Pace) -> Int {
  min(learned.growth_in(days), stop.pace.growth_in(days))
}

// The hair's length as the client arrived for a visit.
pub spec fn length_before(stops: [Stop], at: Int, learned: Pace) -> Int {
  stop = stops.get(at) else return 0
  if stop.grown_to is some(length) { return length }
  if stop.cut is some(cut) {
    if stop.is_long_cut { return cut }
    return max(cut, stop.from + slower_growth(stop, stop.days, learned))
  }

  stop.from + grown_by(stops, at + 1, stop.days, learned)
}

// Its length as she left, which is what the services went on.
pub spec fn length_after(stops: [Stop], at: Int, learned: Pace) -> Int {
  stop = stops.get(at) else return 0
  if stop.cut is some(cut) { cut } else { length_before(stops, at, learned) }
}

// All that was cut off at this visit and the later ones.
pub spec fn cut_since(stops: [Stop], at: Int, learned: Pace) -> Int {
  decreases stops.size - at

  if not (0 <= at < stops.size) { return 0 }
  length_before(stops, at, learned)
    - length_after(stops, at, learned)
    + cut_since(stops, at + 1, learned)
}

// Whether a visit put a layer on this millimeter of hair that had this length. A service that was
// thought to land, but turns out to miss, is on the last millimeter.
pub spec fn treats(stop: Stop, section: Section, length: Int, layer: Layer, mm: Int) -> Bool {
  layer.date == stop.date and any service in stop.services {
    service.treatment == layer.treatment
      and if service.lands(section, length) {
        service.lands_on(section, length, mm)
      } else {
        0 <= mm == length - 1 and stop.seemed_to_land(service, section)
      }
  }
}

// Whether some visit put a layer on the hair that's now `from_tip` from the tip, where 1 is the
// last millimeter. Hair grows at the scalp, so only a cut changes how far it is from the tip.
pub spec fn was_treated(
  stops: [Stop],
  section: Section,
  learned: Pace,
  layer: Layer,
  from_tip: Int,
) -> Bool {
  opaque

  any at, stop in stops {
    length = length_after(stops, at, learned)
    from_tip > 0
      and treats(
        stop,
        section,
        length,
        layer,
        length - from_tip - cut_since(stops, at + 1, learned),
      )
  }
}

// Whether the growth up to a visit is measured: the first length from there on is a --grown-to.
pub spec fn is_measured(stops: [Stop], next: Int) -> Bool {
  decreases stops.size - next

  if not (0 <= next < stops.size) { return false }
  stop = stops[next]
  if stop.grown_to is none and stop.cut is none {
    is_measured(stops, next + 1)
  } else {
    stop.grown_to is not none
  }
}

// How far the hair grew between the visit before this one and this one.
pub spec fn growth_before(stops: [Stop], at: Int, learned: Pace) -> Int {
  length_before(stops, at, learned) - length_after(stops, at - 1, learned)
}

// Whether the hair never shrinks between visits, and no cut makes it longer.
pub spec fn adds_up(stops: [Stop], learned: Pace) -> Bool {
  every at in 1..stops.size {
    growth_before(stops, at, learned) >= 0
      and length_after(stops, at, learned) <= length_before(stops, at, learned)
  }
}

// All the growth from one visit to a later one.
pub spec fn growth_between(stops: [Stop], at: Int, later: Int, learned: Pace) -> Int {
  decreases later - at

  if later <= at { return 0 }
  growth_between(stops, at, later - 1, learned) + growth_before(stops, later, learned)
}

// The part of that which is unmeasured.
pub spec fn unmeasured_between(stops: [Stop], at: Int, later: Int, learned: Pace) -> Int {
  decreases later - at

  if later <= at { return 0 }
  unmeasured_between(stops, at, later - 1, learned)
    + if is_measured(stops, later) { 0 } else { growth_before(stops, later, learned) }
}

// Whether a later visit left any hair as far out as the nearest that a millimeter could then be,
// which was at `was` after an earlier visit.
pub spec fn outlasts(
  stops: [Stop],
  learned: Pace,
  margin: Int,
  at: Int,
  was: Int,
  later: Int,
) -> Bool {
  slack = percent_of(margin, unmeasured_between(stops, at, later, learned))
  was + growth_between(stops, at, later, learned) - slack < length_after(stops, later, learned)
}

// Whether that millimeter may be at `mm`, once the hair has grown on to `length`.
pub spec fn may_reach(
  stops: [Stop],
  learned: Pace,
  margin: Int,
  at: Int,
  was: Int,
  length: Int,
  mm: Int,
) -> Bool {
  opaque

  last = stops.size - 1
  since_last = length - length_after(stops, last, learned)
  expected = was + growth_between(stops, at, last, learned) + since_last
  slack = percent_of(margin, unmeasured_between(stops, at, last, learned) + since_last)
  expected - slack <= mm <= expected + slack
    and mm < length
    and every later in at + 1..stops.size { outlasts(stops, learned, margin, at, was, later) }
}

// Whether this millimeter is within the reach of a layer that some visit applied.
pub spec fn is_in_reach(
  stops: [Stop],
  section: Section,
  learned: Pace,
  margin: Int,
  length: Int,
  layer: Layer,
  mm: Int,
) -> Bool {
  opaque

  any at, stop in stops {
    any was in 0..length_after(stops, at, learned) {
      treats(stop, section, length_after(stops, at, learned), layer, was)
        and may_reach(stops, learned, margin, at, was, length, mm)
    }
  }
}
