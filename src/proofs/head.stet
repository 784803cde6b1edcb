// What a client relies on, worded from her visits alone. These would catch a mistake that the code
// shared with hindsight.stet.
part of head

spec fn Visit.length_given(self, section: Section) -> Length? {
  @cut.get(section) else @grown_to.get(section)
}

// The hair has the last length that was given, plus growth at the learned rate since that day.
pub proof fn grows_from_last_length(
  hair: Head,
  section: Section,
  date: time.Date,
  at: Int,
  length: Length,
) {
  require 0 <= at < hair.visits.size, hair.visits[at].length_given(section) == length
  require every later in at + 1..hair.visits.size {
    hair.visits[later].length_given(section) is none
  }

  claim hair.length_on(section, date)
    == length + hair.rate.pace().growth_in(time.days_between(hair.visits[at].date, date))
  claim if date == hair.visits[at].date { hair.length_on(section, date) == length }

  stops = hair.tresses[Int(section)].stops
  prove every i in at..stops.size {
    last_length(stops[i]) == length
      and days_since_length(stops[i], date) == time.days_between(hair.visits[at].date, date)
  }
}

// No treatment is on a section unless a visit on its date applied it to that section.
pub proof fn has_only_what_was_applied(
  hair: Head,
  section: Section,
  date: time.Date,
  layer: Layer,
  mm: Int,
) {
  claim if hair.carries_on(section, date, layer, mm) {
    any visit in hair.visits {
      visit.date == layer.date and any service in visit.services {
        service.treatment == layer.treatment and service.sections.has(section)
      }
    }
  }
}

// With no cut since, every millimeter that a service went on is as far from the tip as it was,
// whatever has been measured or applied since.
pub proof fn uncut_hair_loses_nothing(
  hair: Head,
  section: Section,
  date: time.Date,
  at: Int,
  length: Length,
  service: Service,
  mm: Int,
) {
  require 0 <= at < hair.visits.size, hair.visits[at].length_given(section) == length
  require hair.visits[at].services.has(service), service.lands_on(section, length, mm)
  require every later in at + 1..hair.visits.size { not hair.visits[later].cut.has(section) }

  claim hair.carries_on(
    section,
    date,
    Layer { treatment: service.treatment, date: hair.visits[at].date },
    hair.length_on(section, date) - (length - mm),
  )

  stops = hair.tresses[Int(section)].stops
  learned = hair.rate.pace()
  prove every i in 0..stops.size - at { hindsight.cut_since(stops, stops.size - i, learned) == 0 }
  prove hindsight.cut_since(stops, at + 1, learned) == 0

  // The visit itself is the one that accounts for the treatment.
  layer = Layer { treatment: service.treatment, date: hair.visits[at].date }
  prove hindsight.treats(stops[at], section, length, layer, mm)
  prove was_treated(stops, section, learned, layer, length - mm) by {
    prove hindsight.length_after(stops, at, learned) == length
    unfold was_treated(stops, section, learned, layer, length - mm)
  }
}
