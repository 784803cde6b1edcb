// The salon's own rules, and the warnings that they give about planned work.
import ./services { Section }
import ./strand { Layer, Mark, Span, Strand }

pub type Minutes = Int where 0 <= it <= 24 * 60

// Applying `planned` on hair that has had `over` needs a warning, and perhaps more time.
pub data Rule { planned: Text, over: Text, extra_minutes: Minutes = 0, note: Text = "" }

pub fn Rule.summary(self) -> Text {
  var line = "{@planned} over {@over}"
  if @extra_minutes > 0 { line += " (+{@extra_minutes} min)" }
  if not @note.is_empty() { line += ": {@note}" }
  line
}

// A section's hair as the services will find it, the same with each mark as wide as its reach, and
// the marks that the services will leave, in order.
pub data SectionPlan { section: Section, hair: Strand, reaches: Strand, planned: List<Mark> }

// Where planned work touches a layer. `from` equals `to` where they only meet edge to edge.
pub data Contact { section: Section, from: Size, to: Size, layer: Layer, is_planned_too: Bool }

// A WARNING or a MAYBE about a rule, and the places where it applies.
pub data Alert { rule: Rule, contacts: List<Contact> }

fn Rule.is_about(self, planned: Mark, under: Mark) -> Bool {
  planned.layer.treatment == @planned
    and under.layer.treatment == @over
    and max(planned.span.from, under.span.from) <= min(planned.span.to, under.span.to)
}

// Whether two spans share a millimeter, or one begins just where the other ends.
pub spec fn touch(a: Span, b: Span) -> Bool { not (a.to < b.from or b.to < a.from) }

// Whether some planned work goes against the rule, on the hair or on earlier planned work.
pub spec fn Rule.is_broken_in(self, plan: SectionPlan) -> Bool {
  any i in 0..plan.planned.size {
    work = plan.planned[i]
    work.layer.treatment == @planned
      and ((any mark in plan.hair.marks {
        mark.layer.treatment == @over and touch(work.span, mark.span)
      })
        or (any j in 0..i {
          plan.planned[j].layer.treatment == @over and touch(work.span, plan.planned[j].span)
        }))
  }
}

// Whether some planned work touches a reach that the rule is against.
pub spec fn Rule.may_be_broken_in(self, plan: SectionPlan) -> Bool {
  any work in plan.planned {
    work.layer.treatment == @planned and any mark in plan.reaches.marks {
      mark.layer.treatment == @over and touch(work.span, mark.span)
    }
  }
}

pub spec fn Rule.is_maybe_in(self, plan: SectionPlan) -> Bool {
  @may_be_broken_in(plan) and not @is_broken_in(plan)
}

fn Rule.contacts(
  self,
  section: Section,
  work: Mark,
  under: [Mark],
  is_planned_too: Bool,
) -> List<Contact> {
  under.filter(mark => @is_about(work, mark)).map(mark => Contact {
    section,
    from: max(work.span.from, mark.span.from),
    to: min(work.span.to, mark.span.to),
    layer: mark.layer,
    is_planned_too,
  })
}

pub fn Rule.contacts_in(self, plan: SectionPlan) -> List<Contact> {
  claim result.is_empty() == not @is_broken_in(plan)

  var found = List<Contact>()
  for i, work in plan.planned {
    found.append(@contacts(plan.section, work, plan.hair.marks, false))
    found.append(@contacts(plan.section, work, plan.planned[..i], true))
  }

  found
}

// Where planned work touches a reach that it's ruled against.
pub fn Rule.possible_contacts_in(self, plan: SectionPlan) -> List<Contact> {
  claim result.is_empty() == not @may_be_broken_in(plan)

  plan.planned.flat_map(work => @contacts(plan.section, work, plan.reaches.marks, false))
}

fn Rule.warning(self, plans: [SectionPlan]) -> Alert? {
  claim (result is not none) == any plan in plans { @is_broken_in(plan) }
  claim if result is some(warning) { warning.rule == self }

  var contacts = List<Contact>()
  for plan in plans { contacts.append(@contacts_in(plan)) }
  if contacts.is_empty() { none } else { Alert { rule: self, contacts } }
}

pub fn warnings(rules: [Rule], plans: [SectionPlan]) -> List<Alert> {
  // There's one warning for each rule that's broken anywhere, and no other.
  claim result.map(warning => warning.rule)
    == rules.filter(rule => plans.any(plan => rule.is_broken_in(plan)))

  var found = List<Alert>()
  for rule in rules {
    if rule.warning(plans) is some(warning) { found.push(warning) }
  }

  found
}

// It leaves out the sections where the rule has a warning.
fn Rule.maybe(self, plans: [SectionPlan]) -> Alert? {
  claim (result is not none) == any plan in plans { @is_maybe_in(plan) }
  claim if result is some(maybe) { maybe.rule == self }

  var contacts = List<Contact>()
  for plan in plans {
    if @contacts_in(plan).is_empty() { contacts.append(@possible_contacts_in(plan)) }
  }

  if contacts.is_empty() { none } else { Alert { rule: self, contacts } }
}

pub fn maybes(rules: [Rule], plans: [SectionPlan]) -> List<Alert> {
  claim result.map(maybe => maybe.rule)
    == rules.filter(rule => plans.any(plan => rule.is_maybe_in(plan)))

  rules.filter_map(rule => rule.maybe(plans))
}
