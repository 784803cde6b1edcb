import time
import ./head { Lengths, Visit }
import ./services { Reach, Section, Service }

type Small = Int where 0 <= it <= 120
type Product = bleach | dye
data Dab { product: Product, reach: Reach, section: Section? }
data Trip { days_ago: Small, grown_to: Small?, cut: Small?, dabs: List<Dab> }

const today = time.Date { year: 2027, month: 1, day: 9 }

fn everywhere(length: Small?) -> Lengths {
  mm = length else return Map()
  Map.of(Section.all, section => (section, mm))
}

fn services_of(dabs: [Dab]) -> List<Service> {
  dabs.map(dab => Service {
    treatment: dab.product.name,
    reach: dab.reach,
    sections: Section.all.filter(section => section == (dab.section else section)),
  })
}

// The visits come in any order, and those that the salon refuses are left out.
test "every warning reaches the sheet, in words and in the diagram" (
  trips: List<Trip>,
  planned: List<Dab>,
  cut: Small?,
) {
  var kept = Salon.empty()
  for product in Product.all { kept.add_treatment(product.name) }
  kept.set_rule(Rule { planned: "bleach", over: "dye", extra_minutes: 15 })
  _ = kept.add_client("Ann")
  for trip in [Trip { days_ago: 120, grown_to: none, cut: 60, dabs: [] }] + trips {
    visit = Visit {
      date: today.plus_days(-trip.days_ago) else panic("it's in range"),
      grown_to: everywhere(trip.grown_to),
      cut: everywhere(trip.cut),
      services: services_of(trip.dabs),
    }

    var changed = copy kept
    _ = changed.record("Ann", visit, today) catch _ { continue }
    kept = changed
  }

  noon = time.TimeOfDay { hour: 12, minute: 0, second: 0, ms: 0 }
  booked = Appointment {
    date: today,
    time: noon,
    cut: everywhere(cut),
    services: services_of(planned),
  }

  hair = kept.client("Ann").history.latest_head() else panic("the first visit is accepted")
  is_warned = not booked.review(hair, kept.rules).warnings.is_empty()
  text = entry(kept.client("Ann"), booked, kept.rules).text
  expect text.contains("WARNING  bleach over dye") == is_warned
  expect text.contains("!") == is_warned
  expect text.contains("Book 15 min extra.") == is_warned
  expect not (is_warned and text.contains("No warnings"))
}
