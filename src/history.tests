import time
import ./growth { Margin }
import ./head { Lengths }
import ./helpers { day, did }
import ./services { Length, Placement, Section, Service, Zone }
import ./strand { Mark, Span }

// Drawn histories. Each length is relative to the last one, so that most visits are accepted.
type Mm = Int where 0 <= it <= 60
type Place = whole_head | crown | all_but_front | three_sections | four_sections
type Aim = zone(Zone) | all | around_tip(from: Mm, size: Mm)

table Gap   | days: Int {
  same_day  | 0
  next_day  | 1
  two_weeks | 14
  month     | 30
  season    | 101
  half_year | 180
}

type Tape = unused | grown(Mm) | cut(Mm) | grown_and_cut(grew: Mm, off: Mm)
data Trip { gap: Gap, tape: Tape, place: Place, aim: Aim? }
type Trips = List<Trip> where it.size <= 12

fn Place.sections(self) -> List<Section> {
  match self {
    :whole_head => copy Section.all
    :crown => [:crown]
    :all_but_front => Section.all.filter(section => section != :front)
    :three_sections => [:front, :left, :right]
    :four_sections => [:crown, :left, :back, :nape]
  }
}

fn Aim.placement(self, length: Int) -> Placement {
  match self {
    :zone(zone) => :zones(zone, zone)
    :all => :zones(:roots, :ends)
    :around_tip(from, size) => {
      start = max(length - 10 + from, 0)
      :exactly(start, start + size + 1)
    }
  }
}

fn History.visits(self) -> List<Visit> { @by_date().map(each => each.visit) }

fn length_given(visit: Visit, section: Section) -> Length? {
  visit.cut.get(section) else visit.grown_to.get(section)
}

fn last_length(visits: [Visit], section: Section) -> Length {
  visits.filter_map(visit => length_given(visit, section)).last() else panic("the first has one")
}

// Each visit's treatment has a name of its own, so that it can be followed.
fn Trip.visit_after(self, visits: [Visit]) -> Visit {
  date = helpers.later(visits[visits.size - 1].date, @gap.days)
  var visit = Visit { date }
  for section in @place.sections() {
    was = last_length(visits, section)
    match @tape {
      :unused => {}
      :grown(grew) => visit.grown_to[section] = was + grew
      :cut(change) => visit.cut[section] = max(was + 2 * change - 40, 0)
      :grown_and_cut(grew, off) => {
        visit.grown_to[section] = was + grew
        visit.cut[section] = max(was + grew - off, 0)
      }
    }
  }

  if @aim is some(aim) {
    placement = aim.placement(last_length(visits, :crown))
    visit.services = [Service { treatment: "dye{visits.size}", placement, sections: Section.all }]
  }

  visit
}

fn first_visit() -> Visit {
  Visit {
    date: day(0),
    cut: Map.of(Section.all, section => (section, if section == :front { 20 } else { 80 })),
    services: did("bleach"),
  }
}

// Fails if a visit doesn't fit those before it.
pub fn check_adds_up(past: History) { _ = past.replay(none, is_lenient: false) }

// Returns none if the visit is refused.
fn History.recording(self, visit: Visit, is_lenient: Bool = false) -> History? {
  var changed = copy self
  _ = changed.add(visit)
  _ = changed.replay(none, is_lenient) catch _ { return none }
  changed
}

fn drawn(trips: [Trip], is_lenient: Bool = false) -> History {
  var past = History { entries: [Entry { visit: first_visit() }] }
  for trip in trips {
    past = past.recording(trip.visit_after(past.visits()), is_lenient) else continue
  }

  past
}

fn History.hair_on(self, section: Section, date: time.Date) -> strand.Strand {
  (@head_by(date) else panic("there's a visit by then")).forecast(section, date)
}

test "on the day of a length, the bands end at the last one that was given" (trips: Trips) {
  past = drawn(trips)
  for visit in past.visits() {
    so_far = past.visits().filter(other => other.date <= visit.date)
    for section in Section.all.filter(section => length_given(visit, section) is not none) {
      tip = past.hair_on(section, visit.date).bands().last()?.span.to else 0
      expect tip == last_length(so_far, section)
    }
  }
}

// It begins with hair that's 70 mm shorter than was assumed, so that later visits can use
// leniency.
test "a history that needs leniency opens on every day, at the lengths given" (trips: Trips) {
  slow_start = [
    Trip { gap: :half_year, tape: :unused, place: :whole_head, aim: :all },
    Trip { gap: :same_day, tape: :grown(2), place: :whole_head, aim: none },
    Trip { gap: :same_day, tape: :unused, place: :whole_head, aim: :around_tip(30, 5) },
  ]

  past = drawn(slow_start + trips, is_lenient: true)
  expect past.replay(none, is_lenient: false) fails Inconsistent { .. }
  for visit in past.visits() {
    so_far = past.visits().filter(other => other.date <= visit.date)
    for section in Section.all {
      length = past.hair_on(section, visit.date).length
      expect length >= last_length(so_far, section)
      if length_given(visit, section) is not none { expect length == last_length(so_far, section) }
    }
  }
}

test "a cut from a measured length takes off just the difference" (
  trips: Trips,
  gap: Gap,
  grew: Mm,
  off: Mm,
  is_one_visit: Bool,
) {
  past = drawn(trips)
  both = Trip { gap, tape: :grown_and_cut(grew, off), place: :whole_head, aim: none }.visit_after(
    past.visits()
  )
  measured = past.recording(Visit { ..both, cut: Map() }) else return
  recorded = if is_one_visit {
    past.recording(both)
  } else {
    measured.recording(Visit { ..both, grown_to: Map() })
  }

  cut = recorded else panic("a measured length can be cut")
  for section, length in both.cut {
    uncut = measured.hair_on(section, both.date)
    expect uncut.length == both.grown_to.get(section)
    expect cut.hair_on(section, both.date) == uncut.cut(length)
  }
}

type Day = Int where 0 <= it <= 600

test "a visit with no length leaves the other treatments where they were" (
  trips: Trips,
  on: Day,
  shown: Day,
) {
  past = drawn(trips)
  toned = past.recording(Visit { date: day(on), services: did("toner") }) else return
  for date in past.visits().map(visit => visit.date) + [day(shown)] {
    for section in Section.all {
      was = past.hair_on(section, date)
      now = toned.hair_on(section, date)
      expect now.length == was.length
      expect now.marks.filter(mark => mark.layer.treatment != "toner") == was.marks
    }
  }
}

// A slow model of where the treatments are, written from the rules in NOTES.md. It keeps a list of
// treatments for each millimeter. A rate is (mm, days).
fn grown_in(days: Int, rate: (Int, Int)) -> Int {
  whole = rate.0 * days / rate.1
  if 2 * (rate.0 * days % rate.1) >= rate.1 { whole + 1 } else { whole }
}

fn at_most_a_mm_a_day(rate: (Int, Int)) -> (Int, Int) { (min(rate.0, rate.1), rate.1) }

// The growth that a visit teaches. The former rate also learns from cuts that are longer than it
// gave.
fn model_measurement(earlier: [Visit], visit: Visit, former_rate: (Int, Int)?) -> (Int, Int)? {
  var measured = List<(Int, Int)>(), long_cuts = List<(Int, Int)>()
  for section in Section.all {
    last = try earlier.last_where(other => length_given(other, section) is not none)
    from = last_length(earlier, section)
    days = time.days_between(last.date, visit.date)
    if visit.grown_to.get(section) is some(length) {
      measured.push((length - from, days))
    } else if former_rate is some(rate)
        and visit.cut.get(section) is some(length)
        and length > from + grown_in(days, rate) {
      long_cuts.push((length - from, days))
    }
  }

  if long_cuts.size >= 4 { measured += long_cuts }
  ranked = measured.filter(((_, days)) => days > 0).sorted_by(((mm, days)) => F64(mm) / F64(days))
  ranked.get((ranked.size + 1) / 2 - 1)
}

// The rate that's known before each visit, and after the last.
fn rates_known(visits: [Visit], is_former: Bool = false) -> List<(Int, Int)> {
  var rates: List<(Int, Int)> = [(12, 30)], all_mm = 0, all_days = 0
  for at, visit in visits {
    if model_measurement(visits[..at], visit, if is_former { rates[at] } else { none })
        is some((mm, days)) {
      all_mm += mm
      all_days += days
    }

    rates.push(if all_days >= 28 { (all_mm, all_days) } else { (12, 30) })
  }

  rates
}

// A visit's length on arrival, and the length that its services were thought to go on by these
// rates.
fn model_lengths(visits: [Visit], at: Int, section: Section, rates: [(Int, Int)]) -> (Int, Int) {
  if at == 0 {
    return (last_length(visits[..1], section), last_length(visits[..1], section))
  }

  earlier = visits[..at].last_where(visit => length_given(visit, section) is not none)
    else panic("the first has one")
  from = last_length(visits[..at], section)
  days = time.days_between(earlier.date, visits[at].date)
  thought = length_given(visits[at], section) else (from + grown_in(days, rates[at + 1]))
  learned = at_most_a_mm_a_day(rates[visits.size])
  ahead = visits[at..].find_where(visit => length_given(visit, section) is not none)
    else return (from + grown_in(days, learned), thought)

  later = visits[at + ahead]
  all_days = time.days_between(earlier.date, later.date)
  to = later.grown_to.get(section) else last_length([later], section)
  if not later.grown_to.has(section) {
    known = at_most_a_mm_a_day(rates[at + ahead + 1])
    slower = if learned.0 * known.1 < known.0 * learned.1 { learned } else { known }
    if to - from <= min(grown_in(all_days, slower), grown_in(all_days, rates[at + ahead])) {
      return (from + grown_in(days, slower), thought)
    }
  }

  if ahead == 0 { return (to, thought) }
  (if all_days == 0 { from } else { from + grown_in(days, (to - from, all_days)) }, thought)
}

// Whether a service landed on a section as it was known at its visit, or by the former rate.
fn was_thought_to_land(service: Service, visits: [Visit], at: Int, section: Section) -> Bool {
  [false, true].any(is_former => {
    (_, thought) = model_lengths(visits, at, section, rates_known(visits, is_former))
    service.span(section, thought) is not none
  })
}

fn model_hair(visits: [Visit], section: Section, date: time.Date) -> List<List<Text>> {
  and_shown = visits + [Visit { date }]
  rates = rates_known(and_shown)
  var hair = List<List<Text>>()
  for at, visit in and_shown {
    (on_arrival, _) = model_lengths(and_shown, at, section, rates)
    hair = List.filled(on_arrival - hair.size, List<Text>()) + hair
    if visit.cut.get(section) is some(length) { hair.truncate(length) }
    for service in visit.services {
      if service.span(section, hair.size) is some(span) {
        for mm in span.from..span.to { hair[mm].push(service.treatment) }
      } else if was_thought_to_land(service, and_shown, at, section)
          and edit hair.last() is some(tip) {
        tip.push(service.treatment)
      }
    }
  }

  hair
}

test "the treatments are where a plain model puts them" (trips: Trips, shown: Day) {
  past = drawn(trips)
  for date in [day(shown), day(2200)] {
    so_far = past.visits().filter(visit => visit.date <= date)
    for section in [Section.front, :crown, :nape] {
      var unrolled = List<List<Text>>()
      for band in past.hair_on(section, date).bands() {
        unrolled.grow_to(band.span.to, band.layers.map(layer => layer.treatment))
      }

      expect unrolled == model_hair(so_far, section, date)
    }
  }
}

test "the rate is the one that a plain model learns" (trips: Trips) {
  past = drawn(trips)
  pace = (past.latest_head() else panic("it has a visit")).rate.pace()
  expect rates_known(past.visits()).last() == (Int(pace.mm), Int(pace.days))
}

// These teach a fast former rate, and then make the crown the longest section.
const generous_start: List<Trip> = [
  Trip { gap: :month, tape: :cut(40), place: :whole_head, aim: none },
  Trip { gap: :same_day, tape: :cut(30), place: :crown, aim: none },
]

test "a service that an earlier version could save still fits, and stays on each section" (
  trips: Trips,
) {
  var past = drawn(generous_start)
  for trip in trips {
    visit = trip.visit_after(past.visits())
    if past.recording(Visit { ..visit, services: [] }) is none { continue }
    visits = past.visits() + [visit]
    saved = past.recording(visit)
    for service in visit.services {
      for section in Section.all {
        if was_thought_to_land(service, visits, visits.size - 1, section) {
          hair = (saved else panic("it still fits")).hair_on(section, visit.date)
          expect hair.length == 0
            or hair.marks.any(mark => mark.layer.treatment == service.treatment)
        }
      }
    }

    past = saved else continue
  }
}

test "the misses are the services that a plain model lands on no hair" (trips: Trips) {
  past = drawn(generous_start + trips)
  visits = past.visits()
  rates = rates_known(visits)
  var expected = List<Miss>()
  for at, visit in visits {
    for service in visit.services {
      if Section.all.all(
        section => service.span(section, model_lengths(visits, at, section, rates).1) is none
      ) {
        expected.push(Miss { number: at + 1, date: visit.date, service })
      }
    }
  }

  expect past.misses() == expected
}

// What happens to a section up to a visit and at it, by the same model.
data Leg { grown: Int, is_measured: Bool, cut: Length?, length: Int, applied: List<(Text, Span)> }

// The last one is for the day that's shown.
fn model_legs(visits: [Visit], section: Section, date: time.Date) -> List<Leg> {
  and_shown = visits + [Visit { date }]
  rates = rates_known(and_shown)
  var legs = List<Leg>()
  for at, visit in and_shown {
    (on_arrival, _) = model_lengths(and_shown, at, section, rates)
    cut = visit.cut.get(section)
    length: Int = cut else on_arrival
    applied = visit.services.filter_map(service => {
      if service.span(section, length) is some(span) { return (service.treatment, span) }
      if length == 0 or not was_thought_to_land(service, and_shown, at, section) { return none }
      (service.treatment, Span { from: length - 1, to: length })
    })

    next = and_shown[at..].first_where(later => length_given(later, section) is not none)
    is_measured = next is some(later) and later.grown_to.has(section)
    grown = on_arrival - (legs.last()?.length else 0)
    legs.push(Leg { grown, is_measured, cut, length, applied })
  }

  legs
}

fn model_widened(span: Span, since: [Leg], margin: Int) -> (Int, Int) {
  hundredths = margin * since.filter(leg => not leg.is_measured).sum(leg => leg.grown)
  slack = hundredths / 100 + if hundredths % 100 > 0 { 1 } else { 0 }
  moved = since.sum(leg => leg.grown)
  (span.from + moved - slack, span.to + moved + slack)
}

fn model_reaches(legs: [Leg], margin: Int) -> List<(Text, Int, Int)> {
  var found = List<(Text, Int, Int)>()
  for at, leg in legs {
    for (treatment, span) in leg.applied {
      var is_removed = false
      for later in at + 1..legs.size {
        (began, _) = model_widened(span, legs[at + 1..later + 1], margin)
        if legs[later].cut is some(left) and left <= began { is_removed = true }
      }

      (from, to) = model_widened(span, legs[at + 1..], margin)
      if not is_removed {
        found.push((treatment, from, min(to, legs[legs.size - 1].length)))
      }
    }
  }

  found
}

fn History.reaches_on(self, section: Section, date: time.Date, margin: Margin) -> strand.Strand {
  (@head_by(date) else panic("there's a visit by then")).reaches(section, date, margin)
}

test "the reaches are where a plain model puts them" (trips: Trips, shown: Day, margin: Margin) {
  past = drawn(trips)
  for date in [day(shown), day(2200)] {
    so_far = past.visits().filter(visit => visit.date <= date)
    for section in [Section.front, :crown, :nape] {
      marks = past.reaches_on(section, date, margin).marks
      expect marks.map(mark => (mark.layer.treatment, Int(mark.span.from), Int(mark.span.to)))
        == model_reaches(model_legs(so_far, section, date), margin)
    }
  }
}

test "with no margin the reaches are the bands, and a larger one never shrinks them" (
  trips: Trips,
  shown: Day,
  one: Margin,
  other: Margin,
) {
  past = drawn(trips)
  for section in Section.all {
    expect past.reaches_on(section, day(shown), 0) == past.hair_on(section, day(shown))
    wider = past.reaches_on(section, day(shown), max(one, other)).marks
    for mark in past.reaches_on(section, day(shown), min(one, other)).marks {
      expect wider.any(wide => {
        wide.layer == mark.layer
          and wide.span.from <= mark.span.from
          and mark.span.to <= wide.span.to
      })
    }
  }
}

// This follows real hair, in hundredths of a millimeter, whose unmeasured growth was up to the
// margin slower or faster than was worked out, and differently between each two visits.
test "a treatment that's really still there is within its reach" (
  trips: Trips,
  margin: Margin,
  errors: [i8; 14],
) {
  past = drawn(trips)
  for section in [Section.front, :crown] {
    legs = model_legs(past.visits(), section, day(2200))
    hair = past.reaches_on(section, day(2200), margin)
    for at, leg in legs {
      for (treatment, span) in leg.applied {
        for mm in span.from..span.to {
          var place = 100 * mm, is_cut_off = false
          for later in at + 1..legs.size {
            error = if legs[later].is_measured {
              0
            } else {
              Int(errors[later]).clamp(-margin, margin)
            }

            place += legs[later].grown * (100 + error)
            if legs[later].cut is some(left) and place >= 100 * left { is_cut_off = true }
          }

          // Hair that's longer than was thought has its treatment at the tip.
          there = min(place / 100, hair.length - 1)
          expect is_cut_off
            or hair.marks.any(mark => mark.layer.treatment == treatment and mark.span.covers(there))
        }
      }
    }
  }
}
