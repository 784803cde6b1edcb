// What's planned for a client, and what it will be working on.
import time
import ./head { Head, Lengths }
import ./rules { Rule, SectionPlan, Warning }
import ./services { Section, Service }
import ./strand { Layer, Mark, Strand }

pub type StartTime = time.TimeOfDay where it.second == 0 and it.ms == 0, "must be like 14:30"

// As at a visit, any cut comes first, and then the services in order.
pub data Appointment {
  date: time.Date,
  time: StartTime,
  cut: Lengths = Map(),
  services: List<Service> = [],
}

pub fn Appointment.starts(self) -> (time.Date, Int) { (@date, @time.ms_since_midnight()) }

pub fn Appointment.clock_time(self) -> Text {
  "{@time.hour.zero_pad(2)}:{@time.minute.zero_pad(2)}"
}

// The plans are in the order of Section.all.
pub data Review { plans: List<SectionPlan>, warnings: List<Warning>, extra_minutes: Int }

// Whether `found` is the hair that's forecast, with all of its history but for what's to be cut.
spec fn is_cut_from(forecast: Strand, found: Strand, cut: services.Length?) -> Bool {
  head.keeps_history(forecast, found, 0, cut)
    and found.length == min(forecast.length, cut else forecast.length)
}

fn Appointment.plan(self, hair: Head, section: Section) -> SectionPlan {
  require @date >= hair.last_visit
  claim if hair.forecast(section, @date) returns forecast {
    is_cut_from(forecast, result.hair, @cut.get(section))
  }

  claim every service in @services {
    if service.span(section, result.hair.length) is some(span) {
      result.planned.has(Mark { layer: Layer { treatment: service.treatment, date: @date }, span })
    }
  }

  var found = hair.forecast(section, @date)
  if @cut.get(section) is some(length) { found = found.cut(length) }
  planned = head.marks_of(@services, section, found.length, @date)
  SectionPlan { section, hair: found, planned }
}

pub fn Appointment.review(self, hair: Head, salon_rules: [Rule]) -> Review {
  require @date >= hair.last_visit

  claim every section: Section {
    if hair.forecast(section, @date) returns forecast {
      is_cut_from(forecast, result.plans[Int(section)].hair, @cut.get(section))
    }
  }

  // A service never goes on or next to a millimeter that it's ruled incompatible with, unless
  // there's a warning.
  claim every section: Section, layer: Layer, mm: Int {
    found = result.plans[Int(section)].hair
    every service in @services {
      every rule in salon_rules {
        if service.lands_near(section, found.length, mm)
            and found.carries(layer, mm)
            and rule.planned == service.treatment
            and rule.over == layer.treatment {
          any warning in result.warnings { warning.rule == rule }
        }
      }
    }
  }

  // The extra time is that of the rules that are broken, each counted once.
  claim result.extra_minutes
    == salon_rules
      .filter(rule => result.plans.any(plan => rule.is_broken_in(plan)))
      .sum(rule => rule.extra_minutes)

  var plans = List<SectionPlan>()
  for section in Section.all { plans.push(@plan(hair, section)) }
  warnings = rules.warnings(salon_rules, plans)
  Review { plans, warnings, extra_minutes: warnings.sum(warning => warning.rule.extra_minutes) }
}
