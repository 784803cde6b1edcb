// Why comparing the marks in a plan finds just the rules that are broken millimeter by millimeter.
part of appointments

spec fn is_plan_of(plan: SectionPlan, booked: Appointment, hair: Head) -> Bool {
  length = booked.length_left(hair, plan.section)
  plan.hair.length == length
    and (every layer: Layer, mm: Int {
      plan.hair.carries(layer, mm)
        == (hair.carries_on(plan.section, booked.date, layer, mm) and mm < length)
    })
    and (every mark in plan.planned { mark.span.to <= length })
    and are_only_marks_of(plan.planned, booked.services, plan.section, length)
    and are_all_marks_of(plan.planned, booked.services, plan.section, length)
}

proof fn contact_breaks_rule(booked: Appointment, hair: Head, plan: SectionPlan, rule: Rule) {
  require is_plan_of(plan, booked, hair)
  claim if rule.is_broken_in(plan) { booked.breaks_in(rule, hair, plan.section) }

  section = plan.section
  length = booked.length_left(hair, section)
  prove every work in plan.planned {
    every under in plan.hair.marks {
      if work.layer.treatment == rule.planned
          and under.layer.treatment == rule.over
          and rules.touch(work.span, under.span) {
        booked.breaks_in(rule, hair, section)
      }
    }
  } by {
    mm = max(under.span.from, work.span.from - 1)
    prove plan.hair.carries(under.layer, mm)
  }

  prove every i, work in plan.planned {
    every under in plan.planned[..i] {
      if work.layer.treatment == rule.planned
          and under.layer.treatment == rule.over
          and rules.touch(work.span, under.span) {
        booked.breaks_in(rule, hair, section)
      }
    }
  } by {
    mm = max(under.span.from, work.span.from - 1)
    prove any at, service in booked.services {
      service.treatment == rule.planned
        and service.lands_near(section, length, mm)
        and any earlier in booked.services[..at] {
          earlier.treatment == rule.over and earlier.lands_on(section, length, mm)
        }
    }
  }
}

proof fn broken_rule_has_contact(booked: Appointment, hair: Head, plan: SectionPlan, rule: Rule) {
  require is_plan_of(plan, booked, hair)
  claim if booked.breaks_in(rule, hair, plan.section) { rule.is_broken_in(plan) }

  section = plan.section
  length = booked.length_left(hair, section)
  prove every service in booked.services {
    every mm in 0..length {
      every layer: Layer {
        if service.treatment == rule.planned
            and service.lands_near(section, length, mm)
            and layer.treatment == rule.over
            and hair.carries_on(section, booked.date, layer, mm) {
          rule.is_broken_in(plan)
        }
      }
    }
  }
}

proof fn reaches_meet_as_marks_do(
  booked: Appointment,
  hair: Head,
  margin: Margin,
  plan: SectionPlan,
  rule: Rule,
) {
  spec section = plan.section
  spec length = booked.length_left(hair, section)

  require is_plan_of(plan, booked, hair), plan.reaches.length == length
  require every layer: Layer, mm: Int {
    plan.reaches.carries(layer, mm)
      == (hair.may_carry_on(section, booked.date, margin, layer, mm) and mm < length)
  }

  claim rule.may_be_broken_in(plan) == booked.touches_reach_in(rule, hair, section, margin)

  prove every work in plan.planned {
    every under in plan.reaches.marks {
      if work.layer.treatment == rule.planned
          and under.layer.treatment == rule.over
          and rules.touch(work.span, under.span) {
        booked.touches_reach_in(rule, hair, section, margin)
      }
    }
  } by {
    mm = max(under.span.from, work.span.from - 1)
    prove plan.reaches.carries(under.layer, mm)
  }

  prove every service in booked.services {
    every mm in 0..length {
      every layer: Layer {
        if service.treatment == rule.planned
            and service.lands_near(section, length, mm)
            and layer.treatment == rule.over
            and hair.may_carry_on(section, booked.date, margin, layer, mm) {
          rule.may_be_broken_in(plan)
        }
      }
    }
  }
}
