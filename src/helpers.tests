// Short ways to make the values that many modules' tests need.
import time
import ./head { Lengths }
import ./rules { Rule }
import ./salon { Salon }
import ./services { Length, Section, Service }
import ./strand { Layer, Mark, Span, Strand }

pub const today = time.Date { year: 2027, month: 1, day: 9 }

pub fn later(date: time.Date, days: Int) -> time.Date {
  date.plus_days(days) else panic("it's in range")
}

// Counts from 1 January 2025, which is day 0.
pub fn day(number: Int) -> time.Date { later(time.Date { year: 2025, month: 1, day: 1 }, number) }

pub fn clock(hour: Int, minute: Int = 0) -> time.TimeOfDay {
  time.TimeOfDay { hour, minute, second: 0, ms: 0 }
}

// Gives each of these sections the same length, if there is one.
pub fn lengths_on(sections: [Section], length: Int?) -> Lengths {
  mm = length else return Map()
  Map.of(sections, section => (section, Length(mm)))
}

pub fn everywhere(length: Int?) -> Lengths { lengths_on(Section.all, length) }

// Reads services as they're typed, such as "bleach dye:roots@front".
pub fn did(typed: Str) -> List<Service> {
  typed.words().map(word => Service.read(word) else panic("it's valid"))
}

pub fn mark(treatment: Str, from: Size, to: Size) -> Mark {
  Mark { layer: Layer { treatment, date: day(0) }, span: Span { from, to } }
}

// Lists the bands and their treatments, as in "0-12 [], 12-300 [bleach dye]".
pub fn outline(hair: Strand) -> Text {
  hair.bands()
    .map(band => "{band.span} [{band.layers.map(layer => layer.treatment).join(" ")}]")
    .join(", ")
}

// A salon with these treatments and rules, and with clients who have no visits yet.
pub fn stocked(treatments: [Text], rules: [Rule] = [], clients: [Str] = ["Ann"]) -> Salon {
  var kept = Salon.empty()
  for name in treatments { kept.add_treatment(name) }
  for rule in rules { _ = kept.set_rule(rule) }
  for name in clients { _ = kept.add_client(name) }
  kept
}
