// A client's whole head, worked out by going through their visits in order.
import time
import ./growth { Growth, Spurt }
import ./services { Length, Section, Service }
import ./strand { Layer, Mark, Strand }
import ./tress { Stop, Tress }

pub type Lengths = Map<Section, Length>

// At a visit the hair is measured, then cut, and then treated.
pub data Visit {
  date: time.Date,
  grown_to: Lengths = Map(),  // on arrival, where it's uncut since its last recorded length
  cut: Lengths = Map(),
  services: List<Service> = [],
}

// Why a visit can't have happened as it was entered.
pub type Impossible =
  | no_first_length(Section)
  | shrank(Section, was: Length)
  | grew_too_fast(Section, was: Length)
  | cut_adds_length(Section)
  | no_hair_there(Service)

// The tresses are in the order of Section.all.
pub type Head {
  tresses: List<Tress>,
  pub readonly rate: Growth,
  pub readonly last_visit: time.Date,
  is_lenient: Bool,
}
  claim @tresses.size == Section.all.size

// A section's hair as the last visit left it, by all that's known now.
pub fn Head.strand(self, section: Section) -> Strand {
  @tresses[Int(section)].strand(section, @rate.pace())
}

pub fn Head.at_first_visit(visit: Visit, is_lenient: Bool = false) -> Head {
  tresses = Section.all.map(section => {
    length = visit.grown_to.get(section)
      else visit.cut.get(section)
      else fail Impossible.no_first_length(section)
    Tress { recorded: length, recorded_on: visit.date }
  })

  Head { tresses, rate: Growth.unknown(), last_visit: visit.date, is_lenient }.after(visit)
}

// Earlier versions never took back growth that they had assumed, so they saved visits that only fit
// on that longer hair. A lenient head lets a cut or a service reach that far.
fn Head.allowance(self, section: Section) -> Size {
  if not @is_lenient { return 0 }
  @tresses[Int(section)].stops.last()?.assumed_length else 0
}

// The length that a visit shows a section to have grown to, if it does. A cut that leaves more hair
// than was expected shows that too.
fn Head.measured_length(self, section: Section, visit: Visit) -> Length? {
  if visit.grown_to.get(section) is some(length) { return length }
  cut = try visit.cut.get(section)
  if cut > @tresses[Int(section)].expected_length(@rate.pace(), visit.date) { cut } else { none }
}

// The growth to learn from. It refuses a length that can't be right, since that would move the
// bands to the wrong place.
fn Head.spurts(self, visit: Visit) -> List<Spurt> {
  var measured = List<Spurt>(), implied = List<Spurt>()
  for section in Section.all {
    length = @measured_length(section, visit) else continue
    was = @tresses[Int(section)]
    days = was.days_until(visit.date)
    mm = Length.of(length - was.recorded) else fail Impossible.shrank(section, was.recorded)
    if mm > growth.most_possible(days) {
      if not visit.grown_to.has(section) and length <= @allowance(section) { continue }
      fail Impossible.grew_too_fast(section, was.recorded)
    }

    if visit.cut.get(section) is some(cut) and cut > length {
      fail Impossible.cut_adds_length(section)
    }

    spurt = Spurt { mm, days }
    if visit.grown_to.has(section) { measured.push(spurt) } else { implied.push(spurt) }
  }

  // Long cuts only count if most of the head has one. Otherwise a whole-head length that forgot a
  // short fringe would speed up every section, and push old treatments off the ends.
  if implied.size > Section.all.size / 2 { measured + implied } else { measured }
}

// Whether `now` has all that `was` had, moved outward by `moved`, except what lay past a cut.
pub spec fn keeps_history(was: Strand, now: Strand, moved: Int, cut: Length?) -> Bool {
  every layer: Layer, mm: Int {
    if was.carries(layer, mm) {
      now.carries(layer, mm + moved) or (cut is some(length) and mm + moved >= length)
    }
  }
}

// The marks that some services leave on a section of this length, in the order given.
pub fn marks_of(applied: [Service], section: Section, length: Size, date: time.Date) -> List<Mark> {
  claim every mark in result { mark.span.to <= length }
  claim every service in applied {
    if service.span(section, length) is some(span) {
      result.has(Mark { layer: Layer { treatment: service.treatment, date }, span })
    }
  }

  applied.filter_map(service => {
    span = try service.span(section, length)
    Mark { layer: Layer { treatment: service.treatment, date }, span }
  })
}

spec fn is_stop_of(stop: Stop, visit: Visit, section: Section) -> Bool {
  stop.date == visit.date
    and stop.services == visit.services
    and stop.cut == visit.cut.get(section)
    and if visit.grown_to.get(section) is some(length) { stop.measured == length }
}

// What's known of a section at a visit. The rate counts what that visit taught.
fn Head.stop(self, section: Section, visit: Visit, rate: Growth) -> Stop {
  was = @tresses[Int(section)]
  measured = @measured_length(section, visit)
  cut = visit.cut.get(section)
  uncut: Size = measured else was.expected_length(rate.pace(), visit.date)
  Stop {
    date: visit.date,
    from: was.recorded,
    days: was.days_until(visit.date),
    measured,
    cut,
    services: visit.services,
    pace: rate.pace(),
    assumed_length: cut else max(uncut, @allowance(section)),
  }
}

// The rate is learned, and the visit is refused, by what's known at that visit alone.
pub fn Head.after(take self, visit: Visit) -> Head {
  require visit.date >= @last_visit

  // Every section keeps its earlier visits, and gains this one.
  claim if succeeds {
    every section: Section {
      was = (old self).tresses[Int(section)].stops
      now = result.tresses[Int(section)].stops
      now.size == was.size + 1
        and now[..was.size] == was
        and is_stop_of(now[was.size], visit, section)
    }
  }

  // The hair is as long as the stylist says it is.
  claim if succeeds {
    every section: Section {
      if (visit.cut.get(section) else visit.grown_to.get(section)) is some(length) {
        if result.strand(section) returns hair { hair.length == length }
      }
    }
  }

  rate = @rate.learning(@spurts(visit))
  stops = Section.all.map(section => @stop(section, visit, rate))
  for service in visit.services {
    if Section.all.all(
      section => service.span(section, stops[Int(section)].assumed_length) is none
    ) {
      fail Impossible.no_hair_there(service)
    }
  }

  var tresses = take @tresses
  spec before = tresses
  spec added = stops
  for at, stop in take stops {
    invariant tresses.size == before.size
    invariant every i in 0..at { tresses[i].stops == before[i].stops + [added[i]] }
    invariant every i in at..before.size { tresses[i].stops == before[i].stops }

    tresses[at].add(stop)
  }

  Head { tresses, rate, last_visit: visit.date, is_lenient: @is_lenient }
}

// A section's hair as it's expected to be on a later day.
pub fn Head.forecast(self, section: Section, date: time.Date) -> Strand {
  require date >= @last_visit

  // Time alone removes nothing.
  claim keeps_history(@strand(section), result, result.length - @strand(section).length, none)

  hair = @strand(section)
  hair.grown(@tresses[Int(section)].expected_length(@rate.pace(), date) - hair.length)
}
