// What's planned for a client, and what it will be working on.
part proofs/appointments

import time
import ./growth { Margin }
import ./head { Head, Lengths }
import ./rules { Rule, SectionPlan, Alert }
import ./services { Section, Service }
import ./strand { Layer, Mark, Strand }

pub type StartTime = time.TimeOfDay where it.second == 0 and it.ms == 0, "must be like 14:30"

// As at a visit, any cut comes first, and then the services in order.
pub data Appointment {
  date: time.Date,
  time: StartTime,
  cut: Lengths = Map(),
  services: List<Service> = [],
}

pub fn Appointment.starts(self) -> (time.Date, Int) { (@date, @time.ms_since_midnight()) }

pub fn Appointment.clock_time(self) -> Text {
  "{@time.hour.zero_pad(2)}:{@time.minute.zero_pad(2)}"
}

// The plans are in the order of Section.all.
pub data Review {
  plans: List<SectionPlan>,
  warnings: List<Alert>,
  extra_minutes: Int,
  maybes: List<Alert>,
  minutes_in_hand: Int,
}

// Whether `found` is the hair that's forecast, with all of its history but for what's to be cut.
spec fn is_cut_from(forecast: Strand, found: Strand, cut: services.Length?) -> Bool {
  head.keeps_history(forecast, found, 0, cut)
    and found.length == min(forecast.length, cut else forecast.length)
}

// The length that the services will go on, after any cut.
pub spec fn Appointment.length_left(self, hair: Head, section: Section) -> Int {
  grown = hair.length_on(section, @date)
  min(grown, @cut.get(section) else grown)
}

pub spec fn Appointment.services_on_no_hair(self, hair: Head) -> [Service] {
  opaque

  @services.filter(service => every section: Section {
    not service.lands(section, @length_left(hair, section))
  })
}

pub fn Appointment.misplaced(self, hair: Head) -> List<Service> {
  require @date >= hair.last_visit
  claim result == @services_on_no_hair(hair)

  lengths = Section.all.map(section => {
    grown = hair.forecast_length(section, @date)
    Size(min(grown, @cut.get(section) else grown))
  })

  prove every section: Section { lengths[Int(section)] == @length_left(hair, section) }
  @services.filter(service => {
    Section.all.all(section => service.span(section, lengths[Int(section)]) is none)
  })
}

// Whether a service goes on or next to a millimeter that it's ruled incompatible with, because of
// a visit or of an earlier service in this appointment.
pub spec fn Appointment.breaks_in(self, rule: Rule, hair: Head, section: Section) -> Bool {
  opaque

  length = @length_left(hair, section)
  any at, service in @services {
    service.treatment == rule.planned and any mm in 0..length {
      service.lands_near(section, length, mm)
        and ((any layer: Layer {
          layer.treatment == rule.over and hair.carries_on(section, @date, layer, mm)
        })
          or any earlier in @services[..at] {
            earlier.treatment == rule.over and earlier.lands_on(section, length, mm)
          })
    }
  }
}

pub spec fn Appointment.broken_rules(self, hair: Head, salon_rules: [Rule]) -> [Rule] {
  opaque

  salon_rules.filter(rule => any section: Section { @breaks_in(rule, hair, section) })
}

// Whether a service goes on or next to a millimeter that's within a reach that it's ruled against.
pub spec fn Appointment.touches_reach_in(
  self,
  rule: Rule,
  hair: Head,
  section: Section,
  margin: Int,
) -> Bool {
  opaque

  length = @length_left(hair, section)
  any service in @services {
    service.treatment == rule.planned and any mm in 0..length {
      service.lands_near(section, length, mm) and any layer: Layer {
        layer.treatment == rule.over and hair.may_carry_on(section, @date, margin, layer, mm)
      }
    }
  }
}

// The rules that are due a MAYBE, since that happens in a section where they aren't broken.
pub spec fn Appointment.maybe_rules(self, hair: Head, salon_rules: [Rule], margin: Int) -> [Rule] {
  opaque

  salon_rules.filter(rule => any section: Section {
    @touches_reach_in(rule, hair, section, margin) and not @breaks_in(rule, hair, section)
  })
}

// The time for the rules that have a MAYBE and no warning.
pub spec fn time_in_hand(broken: [Rule], possible: [Rule]) -> Int {
  possible.filter(rule => not broken.has(rule)).sum(rule => rule.extra_minutes)
}

// Whether a mark is a service's treatment, on just the millimeters that it names.
spec fn is_mark_of(mark: Mark, service: Service, section: Section, length: Int) -> Bool {
  mark.layer.treatment == service.treatment and every mm: Int {
    service.lands_on(section, length, mm) == (mark.span.from <= mm < mark.span.to)
  }
}

// Whether each mark is a service's, and those before it are from earlier services.
spec fn are_only_marks_of(
  marks: [Mark],
  applied: [Service],
  section: Section,
  length: Int,
) -> Bool {
  every i, mark in marks {
    any at, service in applied {
      is_mark_of(mark, service, section, length) and every under in marks[..i] {
        any earlier in applied[..at] { is_mark_of(under, earlier, section, length) }
      }
    }
  }
}

// Whether each service that lands has a mark, which comes after those of the earlier services.
spec fn are_all_marks_of(marks: [Mark], applied: [Service], section: Section, length: Int) -> Bool {
  every at, service in applied {
    if service.lands(section, length) {
      any i, mark in marks {
        is_mark_of(mark, service, section, length) and every earlier in applied[..at] {
          if earlier.lands(section, length) {
            any under in marks[..i] { is_mark_of(under, earlier, section, length) }
          }
        }
      }
    }
  }
}

// The marks that some services leave on a section of this length, in the order given.
fn marks_of(applied: [Service], section: Section, length: Size, date: time.Date) -> List<Mark> {
  claim every mark in result { mark.span.to <= length }

  // The claims after this one say nothing of a mark's date.
  claim every service in applied {
    if service.span(section, length) is some(span) {
      result.has(Mark { layer: Layer { treatment: service.treatment, date }, span })
    }
  }

  claim are_only_marks_of(result, applied, section, length)
  claim are_all_marks_of(result, applied, section, length)

  applied.filter_map(service => {
    span = try service.span(section, length)
    Mark { layer: Layer { treatment: service.treatment, date }, span }
  })
}

fn Appointment.plan(self, hair: Head, section: Section, margin: Margin) -> SectionPlan {
  require @date >= hair.last_visit
  claim if hair.forecast(section, @date) returns forecast {
    is_cut_from(forecast, result.hair, @cut.get(section))
  }

  claim every service in @services {
    if service.span(section, result.hair.length) is some(span) {
      result.planned.has(Mark { layer: Layer { treatment: service.treatment, date: @date }, span })
    }
  }

  claim result.section == section and is_plan_of(result, self, hair)
  claim every rule: Rule { rule.is_broken_in(result) == @breaks_in(rule, hair, section) }
  claim every rule: Rule {
    rule.may_be_broken_in(result) == @touches_reach_in(rule, hair, section, margin)
  }

  var found = hair.forecast(section, @date), reaches = hair.reaches(section, @date, margin)
  if @cut.get(section) is some(length) {
    found = found.cut(length)
    reaches = reaches.cut(length)
  }

  planned = marks_of(@services, section, found.length, @date)
  plan = SectionPlan { section, hair: found, reaches, planned }
  prove every rule: Rule { rule.is_broken_in(plan) == @breaks_in(rule, hair, section) } by {
    if rule.is_broken_in(plan) { contact_breaks_rule(self, hair, plan, rule) }
    if @breaks_in(rule, hair, section) { broken_rule_has_contact(self, hair, plan, rule) }
  }

  prove every rule: Rule {
    rule.may_be_broken_in(plan) == @touches_reach_in(rule, hair, section, margin)
  } by {
    reaches_meet_as_marks_do(self, hair, margin, plan, rule)
  }

  plan
}

pub fn Appointment.review(self, hair: Head, salon_rules: [Rule], margin: Margin) -> Review {
  require @date >= hair.last_visit

  claim every section: Section {
    if hair.forecast(section, @date) returns forecast {
      is_cut_from(forecast, result.plans[Int(section)].hair, @cut.get(section))
    }
  }

  // The plans have just the hair and the services that the warnings and the time are about.
  claim result.plans.size == Section.all.size and every section: Section {
    plan = result.plans[Int(section)]
    plan.section == section and is_plan_of(plan, self, hair)
  }

  claim result.warnings.map(warning => warning.rule) == @broken_rules(hair, salon_rules)
  claim result.extra_minutes == @broken_rules(hair, salon_rules).sum(rule => rule.extra_minutes)

  claim result.maybes.map(maybe => maybe.rule) == @maybe_rules(hair, salon_rules, margin)
  claim result.minutes_in_hand
    == time_in_hand(@broken_rules(hair, salon_rules), @maybe_rules(hair, salon_rules, margin))

  var plans = List<SectionPlan>()
  for section in Section.all { plans.push(@plan(hair, section, margin)) }
  prove every rule: Rule, section: Section {
    rule.is_broken_in(plans[Int(section)]) == @breaks_in(rule, hair, section)
  }

  prove every rule in salon_rules {
    plans.any(plan => rule.is_broken_in(plan))
      == any section: Section { @breaks_in(rule, hair, section) }
  } by {
    if plans.find_where(plan => rule.is_broken_in(plan)) is some(at) {
      prove @breaks_in(rule, hair, Section.all[at])
    }
  }

  prove salon_rules.filter(rule => plans.any(plan => rule.is_broken_in(plan)))
      == @broken_rules(hair, salon_rules) by {
    unfold @broken_rules(hair, salon_rules)
  }

  prove every rule: Rule, section: Section {
    rule.may_be_broken_in(plans[Int(section)]) == @touches_reach_in(rule, hair, section, margin)
  }

  prove every rule in salon_rules {
    plans.any(plan => rule.is_maybe_in(plan)) == any section: Section {
      @touches_reach_in(rule, hair, section, margin) and not @breaks_in(rule, hair, section)
    }
  } by {
    if plans.find_where(plan => rule.is_maybe_in(plan)) is some(at) {
      prove @touches_reach_in(rule, hair, Section.all[at], margin)
        and not @breaks_in(rule, hair, Section.all[at])
    }
  }

  prove salon_rules.filter(rule => plans.any(plan => rule.is_maybe_in(plan)))
      == @maybe_rules(hair, salon_rules, margin) by {
    unfold @maybe_rules(hair, salon_rules, margin)
  }

  warnings = rules.warnings(salon_rules, plans)
  extra_minutes = warnings.sum(warning => warning.rule.extra_minutes)
  maybes = rules.maybes(salon_rules, plans)

  // A rule with a warning anywhere has its time booked already.
  warned = warnings.map(warning => warning.rule)
  minutes_in_hand = maybes
    .map(maybe => maybe.rule)
    .filter(rule => not warned.has(rule))
    .sum(rule => rule.extra_minutes)
  Review { plans, warnings, extra_minutes, maybes, minutes_in_hand }
}

// A service never goes on or next to a millimeter that it's ruled incompatible with, unless there's
// a warning. The claim doesn't use `breaks_in`, so it would catch a mistake there.
pub proof fn no_band_goes_unwarned(
  booked: Appointment,
  hair: Head,
  salon_rules: [Rule],
  margin: Margin,
  rule: Rule,
  service: Service,
  section: Section,
  layer: Layer,
  mm: Int,
) {
  require booked.date >= hair.last_visit, salon_rules.has(rule), booked.services.has(service)
  require rule.planned == service.treatment, rule.over == layer.treatment

  claim if booked.review(hair, salon_rules, margin) returns review {
    found = review.plans[Int(section)].hair
    if service.lands_near(section, found.length, mm) and found.carries(layer, mm) {
      any warning in review.warnings { warning.rule == rule }
    }
  }

  length = booked.length_left(hair, section)
  if 0 <= mm < length
      and service.lands_near(section, length, mm)
      and hair.carries_on(section, booked.date, layer, mm) {
    prove booked.breaks_in(rule, hair, section)
    prove booked.broken_rules(hair, salon_rules).has(rule)
  }
}

// A service never goes on or next to hair that may have a treatment that it's ruled against, unless
// that rule gets a warning or a MAYBE.
pub proof fn no_reach_goes_unmentioned(
  booked: Appointment,
  hair: Head,
  salon_rules: [Rule],
  margin: Margin,
  rule: Rule,
  service: Service,
  section: Section,
  layer: Layer,
  mm: Size,
) {
  spec length = booked.length_left(hair, section)

  require salon_rules.has(rule), booked.services.has(service)
  require rule.planned == service.treatment, rule.over == layer.treatment
  require mm < length, service.lands_near(section, length, mm)
  require hair.may_carry_on(section, booked.date, margin, layer, mm)

  claim booked.broken_rules(hair, salon_rules).has(rule)
    or booked.maybe_rules(hair, salon_rules, margin).has(rule)

  prove booked.touches_reach_in(rule, hair, section, margin)
}
