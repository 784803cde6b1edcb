// A client's whole head, worked out by going through their visits in order.
import time
import ./growth { Growth, Spurt }
import ./services { Length, Section, Service }
import ./strand { Layer, Mark, Strand }

pub type Lengths = Map<Section, Length>

// At a visit the hair is measured, then cut, and then treated.
pub data Visit {
  date: time.Date,
  grown_to: Lengths = Map(),  // on arrival, where it's uncut since its last recorded length
  cut: Lengths = Map(),
  services: List<Service> = [],
}

// Why a visit can't have happened as it was entered.
pub type Impossible =
  | no_first_length(Section)
  | shrank(Section, was: Length)
  | grew_too_fast(Section, was: Length)
  | cut_adds_length(Section)
  | no_hair_there(Service)

// One section's hair, and its last recorded length. Growth is always counted from that day, so
// that rounding doesn't build up over visits where nobody measured.
type Tress {
  strand: Strand,
  recorded: Length,
  recorded_on: time.Date,
  moved: Size = 0,  // how far the bands moved between the last two visits
}

fn Tress.days_until(self, date: time.Date) -> Size { time.days_between(@recorded_on, date) }

// A slower rate that's learned later doesn't pull hair back into the scalp.
fn Tress.expected_length(self, rate: Growth, date: time.Date) -> Size {
  max(@recorded + rate.over(@days_until(date)), @strand.length)
}

// The tresses are in the order of Section.all, as they were after the last visit.
pub type Head {
  tresses: List<Tress>,
  pub readonly rate: Growth,
  pub readonly last_visit: time.Date,
}
  claim @tresses.size == Section.all.size

pub fn Head.strand(self, section: Section) -> read Strand { @tresses[Int(section)].strand }

pub fn Head.at_first_visit(visit: Visit) -> Head {
  tresses = Section.all.map(section => {
    length = visit.grown_to.get(section)
      else visit.cut.get(section)
      else fail Impossible.no_first_length(section)
    Tress { strand: Strand.untreated(length), recorded: length, recorded_on: visit.date }
  })

  Head { tresses, rate: Growth.unknown(), last_visit: visit.date }.after(visit)
}

// The length that a visit shows a section to have grown to, if it does. A cut that leaves more hair
// than was expected shows that too.
fn Head.measured_length(self, section: Section, visit: Visit) -> Length? {
  if visit.grown_to.get(section) is some(length) { return length }
  cut = try visit.cut.get(section)
  if cut > @tresses[Int(section)].expected_length(@rate, visit.date) { cut } else { none }
}

// The growth to learn from. It refuses a length that can't be right, since that would move the
// bands to the wrong place.
fn Head.spurts(self, visit: Visit) -> List<Spurt> {
  var measured = List<Spurt>(), implied = List<Spurt>()
  for section in Section.all {
    length = @measured_length(section, visit) else continue
    tress = @tresses[Int(section)]
    days = tress.days_until(visit.date)
    mm = Length.of(length - tress.recorded) else fail Impossible.shrank(section, tress.recorded)
    if mm > growth.most_possible(days) { fail Impossible.grew_too_fast(section, tress.recorded) }
    if visit.cut.get(section) is some(cut) and cut > length {
      fail Impossible.cut_adds_length(section)
    }

    spurt = Spurt { mm, days }
    if visit.grown_to.has(section) { measured.push(spurt) } else { implied.push(spurt) }
  }

  // Long cuts only count if most of the head has one. Otherwise a whole-head length that forgot a
  // short fringe would speed up every section, and push old treatments off the ends.
  if implied.size > Section.all.size / 2 { measured + implied } else { measured }
}

// How far a section has grown since the last visit: as measured, or else at the client's rate.
fn Head.new_growth(self, section: Section, visit: Visit, rate: Growth) -> Size {
  tress = @tresses[Int(section)]
  on_arrival: Int = @measured_length(section, visit) else tress.expected_length(rate, visit.date)
  at_least = max(tress.strand.length, visit.cut.get(section) else 0)
  max(on_arrival, at_least) - tress.strand.length
}

// Whether `now` has all that `was` had, moved outward by `moved`, except what lay past a cut.
pub spec fn keeps_history(was: Strand, now: Strand, moved: Int, cut: Length?) -> Bool {
  every layer: Layer, mm: Int {
    if was.carries(layer, mm) {
      now.carries(layer, mm + moved) or (cut is some(length) and mm + moved >= length)
    }
  }
}

// The marks that some services leave on a section of this length, in the order given.
pub fn marks_of(applied: [Service], section: Section, length: Size, date: time.Date) -> List<Mark> {
  claim every mark in result { mark.span.to <= length }
  claim every service in applied {
    if service.span(section, length) is some(span) {
      result.has(Mark { layer: Layer { treatment: service.treatment, date }, span })
    }
  }

  applied.filter_map(service => {
    span = try service.span(section, length)
    Mark { layer: Layer { treatment: service.treatment, date }, span }
  })
}

// A visit only takes a treatment off hair that it cuts off, and all that it applies is remembered.
spec fn follows(was: Strand, now: Strand, moved: Int, section: Section, visit: Visit) -> Bool {
  cut = visit.cut.get(section)
  keeps_history(was, now, moved, cut)
    and now.length == min(was.length + moved, cut else was.length + moved)
    and every service in visit.services {
      if service.span(section, now.length) is some(span) {
        now.marks.has(Mark {
          layer: Layer { treatment: service.treatment, date: visit.date },
          span,
        })
      }
    }
}

fn strand_after(was: Strand, moved: Size, section: Section, visit: Visit) -> Strand {
  claim follows(was, result, moved, section, visit)

  var now = was.grown(moved)
  if visit.cut.get(section) is some(length) { now = now.cut(length) }
  spec untreated = now
  marks = marks_of(visit.services, section, now.length, visit.date)
  for done, mark in marks {
    invariant now.length == untreated.length and now.marks == untreated.marks + marks[..done]

    now.treat(mark)
  }

  now
}

fn Head.tress_after(self, section: Section, visit: Visit, rate: Growth) -> Tress {
  claim follows(@strand(section), result.strand, result.moved, section, visit)

  was = @tresses[Int(section)]
  moved = @new_growth(section, visit, rate)
  hair = strand_after(was.strand, moved, section, visit)
  recorded = visit.cut.get(section)
    else visit.grown_to.get(section)
    else return Tress { ..was, strand: hair, moved }
  Tress { strand: hair, recorded, recorded_on: visit.date, moved }
}

pub fn Head.after(self, visit: Visit) -> Head {
  require visit.date >= @last_visit
  claim if succeeds {
    every section: Section {
      follows(
        @strand(section),
        result.strand(section),
        result.tresses[Int(section)].moved,
        section,
        visit,
      )
    }
  }

  // The hair is as long as the stylist says it is.
  claim if succeeds {
    every section: Section {
      if (visit.cut.get(section) else visit.grown_to.get(section)) is some(length) {
        result.strand(section).length == length
      }
    }
  }

  rate = @rate.learning(@spurts(visit))
  tresses = Section.all.map(section => @tress_after(section, visit, rate))
  for service in visit.services {
    if Section.all.all(
      section => service.span(section, tresses[Int(section)].strand.length) is none
    ) {
      fail Impossible.no_hair_there(service)
    }
  }

  Head { tresses, rate, last_visit: visit.date }
}

// A section's hair as it's expected to be on a later day.
pub fn Head.forecast(self, section: Section, date: time.Date) -> Strand {
  require date >= @last_visit

  // Time alone removes nothing.
  claim keeps_history(@strand(section), result, result.length - @strand(section).length, none)

  tress = @tresses[Int(section)]
  tress.strand.grown(tress.expected_length(@rate, date) - tress.strand.length)
}
