// What a client relies on, worded from her visits alone. These would catch a mistake that the code
// shared with hindsight.stet.
part of head

pub spec fn Visit.length_given(self, section: Section) -> Length? {
  @cut.get(section) else @grown_to.get(section)
}

// The hair has the last length that was given, plus growth at the capped rate since that day.
pub proof fn grows_from_last_length(
  hair: Head,
  section: Section,
  date: time.Date,
  at: Int,
  length: Length,
) {
  require 0 <= at < hair.visits.size, hair.visits[at].length_given(section) == length
  require every later in at + 1..hair.visits.size {
    hair.visits[later].length_given(section) is none
  }

  claim hair.length_on(section, date)
    == length + hair.rate.capped_pace().growth_in(time.days_between(hair.visits[at].date, date))
  claim if date == hair.visits[at].date { hair.length_on(section, date) == length }

  stops = hair.tresses[Int(section)].stops
  prove every i in at..stops.size {
    last_length(stops[i]) == length
      and days_since_length(stops[i], date) == time.days_between(hair.visits[at].date, date)
  }
}

// No treatment is on a section unless a visit on its date applied it to that section.
pub proof fn has_only_what_was_applied(
  hair: Head,
  section: Section,
  date: time.Date,
  layer: Layer,
  mm: Int,
) {
  claim if hair.carries_on(section, date, layer, mm) {
    any visit in hair.visits {
      visit.date == layer.date and any service in visit.services {
        service.treatment == layer.treatment and service.sections.has(section)
      }
    }
  }
}

// With no cut since, every millimeter that a service went on is as far from the tip as it was,
// whatever has been measured or applied since.
pub proof fn uncut_hair_loses_nothing(
  hair: Head,
  section: Section,
  date: time.Date,
  at: Int,
  length: Length,
  service: Service,
  mm: Int,
) {
  require 0 <= at < hair.visits.size, hair.visits[at].length_given(section) == length
  require hair.visits[at].services.has(service), service.lands_on(section, length, mm)
  require every later in at + 1..hair.visits.size { not hair.visits[later].cut.has(section) }

  claim hair.carries_on(
    section,
    date,
    Layer { treatment: service.treatment, date: hair.visits[at].date },
    hair.length_on(section, date) - (length - mm),
  )

  stops = hair.tresses[Int(section)].stops
  learned = hair.rate.capped_pace()
  prove every i in 0..stops.size - at { hindsight.cut_since(stops, stops.size - i, learned) == 0 }
  prove hindsight.cut_since(stops, at + 1, learned) == 0

  // The visit itself is the one that accounts for the treatment.
  layer = Layer { treatment: service.treatment, date: hair.visits[at].date }
  prove hindsight.treats(stops[at], section, length, layer, mm)
  prove was_treated(stops, section, learned, layer, length - mm)
}

// The least that a visit's lengths show the hair to have grown to.
spec fn length_shown(stop: Stop) -> Length? { stop.grown_to else stop.cut }

// Whether the first length that's given from this visit on shows more than 1 mm a day.
spec fn is_shown_faster(stops: [Stop], next: Int) -> Bool {
  decreases stops.size - next

  if not (0 <= next < stops.size) { return false }
  stop = stops[next]
  length = length_shown(stop) else return is_shown_faster(stops, next + 1)
  length > stop.from + stop.days
}

proof fn grown_by_is_possible(stops: [Stop], next: Int, days: Int, learned: Pace) {
  require next >= 0, days >= 0, learned.mm <= learned.days
  decreases stops.size - next
  claim is_shown_faster(stops, next) or hindsight.grown_by(stops, next, days, learned) <= days

  if next < stops.size { grown_by_is_possible(stops, next + 1, days, learned) }
}

// Unless a length shows it, hair is never taken to grow more than 1 mm a day: neither up to a
// visit, nor after the last one.
pub proof fn grows_a_millimeter_a_day_at_most(hair: Head, section: Section, date: time.Date) {
  require date >= hair.last_visit

  spec tress = hair.tresses[Int(section)]
  claim hair.length_on(section, date) <= tress.recorded + hair.days_since_recorded(section, date)
  claim every at, stop in tress.stops {
    is_shown_faster(tress.stops, at)
      or hindsight.length_before(tress.stops, at, hair.rate.capped_pace()) <= stop.from + stop.days
  } by {
    grown_by_is_possible(tress.stops, at + 1, stop.days, hair.rate.capped_pace())
  }
}

// The most that hair can have grown over these visits, up to the last that gives a length. That's
// 1 mm a day, or what a length shows if that's more.
spec fn most_growth(stops: [Stop]) -> Int {
  stops.sum(stop => {
    if length_shown(stop) is some(length) { max(stop.days, length - stop.from) } else { 0 }
  })
}

// Up to the visit `last`, the cuts don't reach the hair that was `mm` from the scalp at `at`.
proof fn cuts_fall_short(stops: [Stop], at: Int, last: Int, mm: Int, learned: Pace) {
  require 0 <= at <= last < stops.size, mm < last_length(stops[at]), learned.mm <= learned.days
  require every i in 1..stops.size { stops[i].from == last_length(stops[i - 1]) }
  require every later in at + 1..stops.size {
    if stops[later].cut is some(cut) { mm + most_growth(stops[at + 1..later + 1]) < cut }
  }

  decreases last

  spec off =
    hindsight.cut_since(stops, at + 1, learned) - hindsight.cut_since(stops, last + 1, learned)
  claim mm + off < last_length(stops[at])
  claim last_length(stops[last]) + off
    <= last_length(stops[at]) + most_growth(stops[at + 1..last + 1])

  if at < last {
    cuts_fall_short(stops, at, last - 1, mm, learned)
    prove learned.growth_in(stops[last].days) <= stops[last].days
    prove most_growth(stops[at + 1..last + 1])
      == most_growth(stops[at + 1..last]) + most_growth([stops[last]])
  }
}

// A treatment is still on the hair if even that much growth couldn't have carried it past a cut.
pub proof fn no_rate_removes_what_must_remain(
  hair: Head,
  section: Section,
  date: time.Date,
  at: Int,
  length: Length,
  service: Service,
  mm: Int,
) {
  spec stops = hair.tresses[Int(section)].stops

  require 0 <= at < hair.visits.size, hair.visits[at].length_given(section) == length
  require hair.visits[at].services.has(service), service.lands_on(section, length, mm)
  require every later in at + 1..hair.visits.size {
    if hair.visits[later].cut.get(section) is some(cut) {
      mm + most_growth(stops[at + 1..later + 1]) < cut
    }
  }

  spec layer = Layer { treatment: service.treatment, date: hair.visits[at].date }
  spec learned = hair.rate.capped_pace()
  spec from_tip = length - mm - hindsight.cut_since(stops, at + 1, learned)
  claim hair.carries_on(section, date, layer, hair.length_on(section, date) - from_tip)

  prove last_length(stops[at]) == length and hindsight.length_after(stops, at, learned) == length
  cuts_fall_short(stops, at, stops.size - 1, mm, learned)
  prove hindsight.treats(stops[at], section, length, layer, mm)
}
