// The sheet for a day's appointments: what each will be working on, and what to watch for.
import time
import zone
import ./appointments { Appointment, Review }
import ./diagram { Scale }
import ./growth { Margin }
import ./head { Head }
import ./pages { describe_plan, group_sections, indented }
import ./rules { Contact, Rule, Alert }
import ./salon { Client, Salon }
import ./wording { is_one_line, keeps, says, says_all }

// An appointment's part of the sheet.
pub data Briefing { text: Text, warnings: Int = 0, extra_minutes: Int = 0, is_fully_checked: Bool }

spec fn warning_line(rule: Rule) -> [u8] {
  "WARNING  {rule.planned} over {rule.over}".bytes
    + (if rule.extra_minutes > 0 { " (+{rule.extra_minutes} min)".bytes } else { [] })
    + if rule.note.is_empty() { [] } else { ": {rule.note}".bytes }
}

spec fn time_line(minutes: Int) -> [u8] {
  "Book ".bytes + signed_decimal(minutes) + " min extra.".bytes
}

spec fn maybe_line(rule: Rule) -> [u8] {
  "MAYBE    {rule.planned} over {rule.over}".bytes
    + if rule.note.is_empty() { [] } else { ": {rule.note}".bytes }
}

spec fn in_hand_line(minutes: Int) -> [u8] {
  "Keep ".bytes + signed_decimal(minutes) + " min in hand.".bytes
}

// Whether a text warns of each of these rules, and says how much time they take. A rule only has a
// line break if the file was edited by hand.
pub spec fn reports(text: [u8], broken: [Rule]) -> Bool {
  minutes = broken.sum(rule => rule.extra_minutes)
  (every rule in broken {
    if is_one_line(warning_line(rule)) { says(text, warning_line(rule)) }
  }) and if minutes > 0 { says(text, time_line(minutes)) }
}

// Whether it has a MAYBE for each of the possible rules, and says how much time to keep in hand.
pub spec fn reports_maybes(text: [u8], broken: [Rule], possible: [Rule]) -> Bool {
  opaque

  minutes = appointments.time_in_hand(broken, possible)
  (every rule in possible {
    if is_one_line(maybe_line(rule)) { says(text, maybe_line(rule)) }
  }) and if minutes > 0 { says(text, in_hand_line(minutes)) }
}

pub spec fn Briefing.is_true_to(self, broken: [Rule], possible: [Rule]) -> Bool {
  reports(@text, broken)
    and reports_maybes(@text, broken, possible)
    and @warnings == broken.size
    and @extra_minutes == broken.sum(rule => rule.extra_minutes)
}

proof fn still_reports(text: [u8], part: [u8]) {
  require says_all(text, part)
  claim every broken: [Rule] {
    if reports(part, broken) { reports(text, broken) }
  }

  claim every broken: [Rule], possible: [Rule] {
    if reports_maybes(part, broken, possible) { reports_maybes(text, broken, possible) }
  }

  prove every rule: Rule {
    keeps(text, part, warning_line(rule)) and keeps(text, part, maybe_line(rule))
  }
}

fn describe_contacts(contacts: [Contact]) -> Text {
  newest = contacts.max_by(contact => (contact.is_planned_too, contact.layer.date)) else return ""
  places = diagram.list_stretches(contacts.map(contact => (contact.from, contact.to)))
  applied = if newest.is_planned_too {
    "earlier in this appointment"
  } else {
    "{newest.layer.date}"
  }

  "{places} (latest {newest.layer.treatment}: {applied})"
}

fn list_places(contacts: [Contact]) -> Text {
  groups = group_sections(section => {
    describe_contacts(contacts.filter(contact => contact.section == section))
  })

  groups.map(((names, places)) => "         {names}: {places}\n").join("")
}

fn describe_warning(warning: Alert) -> Text {
  claim says(result, warning_line(warning.rule))

  "WARNING  {warning.rule.summary()}\n{list_places(warning.contacts)}"
}

fn describe_maybe(maybe: Alert) -> Text {
  claim says(result, maybe_line(maybe.rule))

  untimed = Rule { ..maybe.rule, extra_minutes: 0 }
  "MAYBE    {untimed.summary()}\n{list_places(maybe.contacts)}"
}

// Whether that day's visits have each treatment that was booked, or the cut if that's all it was.
// What the day's earlier bookings account for doesn't count again.
fn is_recorded(booked: Appointment, client: Client) -> Bool {
  that_day = client.history.visits_on(booked.date)
  earlier = client.appointments.filter(other => {
    other.date == booked.date and other.starts() < booked.starts()
  })

  if booked.services.is_empty() {
    return that_day.count(visit => not visit.cut.is_empty())
      > earlier.count(other => not other.cut.is_empty())
  }

  done = that_day.flat_map(visit => visit.services)
  due_earlier = earlier.flat_map(other => other.services)
  booked.services.all(planned => {
    done.count(service => service.treatment == planned.treatment)
      > due_earlier.count(service => service.treatment == planned.treatment)
  })
}

spec fn unrecorded_before(client: Client, booked: Appointment) -> Int {
  client.appointments.count(
    other => other.starts() < booked.starts() and not is_recorded(other, client)
  )
}

// An earlier appointment that isn't recorded may put something on the hair that isn't known.
fn unrecorded_work(client: Client, booked: Appointment) -> List<Text> {
  claim result.size == unrecorded_before(client, booked)

  client.appointments
    .filter(other => other.starts() < booked.starts() and not is_recorded(other, client))
    .map(other => {
      "Booked for {other.date} {other.clock_time()} but not recorded or canceled: {describe_plan(other)}."
    })
}

fn misplaced_services(booked: Appointment, hair: Head) -> List<Text> {
  booked.misplaced(hair).map(service => "No hair is expected where {service} would go.")
}

// One for each earlier booking that isn't recorded, each service that lands on no hair, a salon
// with no rules, and a rate that's outside 6 to 30 mm in 30 days.
pub spec fn checks_due(
  client: Client,
  booked: Appointment,
  hair: Head,
  salon_rules: [Rule],
) -> Int {
  opaque

  pace = hair.rate.pace()
  unrecorded_before(client, booked)
    + booked.services_on_no_hair(hair).size
    + (if salon_rules.is_empty() { 1 } else { 0 })
    + if 6 * pace.days <= 30 * pace.mm <= 30 * pace.days { 0 } else { 1 }
}

fn doubts_about(
  client: Client,
  booked: Appointment,
  hair: Head,
  salon_rules: [Rule],
) -> List<Text> {
  claim result.size == checks_due(client, booked, hair, salon_rules)

  var doubts = unrecorded_work(client, booked) + misplaced_services(booked, hair)
  if salon_rules.is_empty() { doubts.push("The salon has no rules to check this against.") }
  if hair.rate.is_too_fast() {
    doubts.push(
      "No hair grows that fast, so a length is off, and older treatments may still be there."
    )
  }

  if hair.rate.is_too_slow() {
    doubts.push(
      "Hair seldom grows that slowly, so a length may be off, and treatments may be further out."
    )
  }

  doubts
}

fn list_doubts(doubts: [Text]) -> Text { doubts.map(doubt => "CHECK    {doubt}\n").join("") }

fn draw_sections(review: Review, salon_rules: [Rule]) -> Text {
  scale = Scale.fitting(review.plans.map(plan => plan.hair.length))
  pages.under_section_names(section => diagram.draw(review.plans[Int(section)], salon_rules, scale))
}

fn describe_review(
  client: Client,
  booked: Appointment,
  hair: Head,
  salon_rules: [Rule],
  margin: Margin,
) -> Briefing {
  claim result.is_true_to(
    booked.broken_rules(hair, salon_rules),
    booked.maybe_rules(hair, salon_rules, margin),
  )
  claim result.is_fully_checked
    == (checks_due(client, booked, hair, salon_rules) == 0
      and booked.maybe_rules(hair, salon_rules, margin).is_empty())

  review = booked.review(hair, salon_rules, margin)
  doubts = doubts_about(client, booked, hair, salon_rules)
  warned = review.warnings.map(warning => describe_warning(warning))
  maybes = review.maybes.map(maybe => describe_maybe(maybe))
  is_fully_checked = maybes.is_empty() and doubts.is_empty()
  parts: List<Text> = [
    "Last visit {hair.last_visit}. {pages.describe_growth(hair)}\n",
    draw_sections(review, salon_rules),
    warned.join(""),
    maybes.join(""),
    list_doubts(doubts),
    if review.warnings.is_empty() and is_fully_checked { "No warnings.\n" } else { "" },
    if review.extra_minutes > 0 { "Book {review.extra_minutes} min extra.\n" } else { "" },
    if review.minutes_in_hand > 0 { "Keep {review.minutes_in_hand} min in hand.\n" } else { "" },
  ]

  text = parts.join("")
  proof wording.join_says_all(warned, "")
  prove every at, warning in review.warnings {
    says(warned[at], warning_line(warning.rule)) and says_all(parts[2], warned[at])
  }

  prove if review.extra_minutes > 0 {
    appears_at(parts[6], time_line(review.extra_minutes) + ['\n'], 0)
  }

  proof wording.join_says_all(maybes, "")
  prove every at, maybe in review.maybes {
    says(maybes[at], maybe_line(maybe.rule)) and says_all(parts[3], maybes[at])
  }

  prove if review.minutes_in_hand > 0 {
    appears_at(parts[7], in_hand_line(review.minutes_in_hand) + ['\n'], 0)
  }

  Briefing {
    text,
    warnings: review.warnings.size,
    extra_minutes: review.extra_minutes,
    is_fully_checked,
  }
}

fn unchecked(reason: Str) -> Briefing {
  Briefing { text: list_doubts(["Nothing could be checked: {reason}."]), is_fully_checked: false }
}

// One client's broken history doesn't keep the other appointments off the sheet.
fn briefing_body(
  client: Client,
  booked: Appointment,
  salon_rules: [Rule],
  margin: Margin,
) -> Briefing {
  known = client.history.head_by(booked.date) catch e { return unchecked("{e}") }
  hair = known else return unchecked("no visit is recorded, so ask what's on the hair")
  describe_review(client, booked, hair, salon_rules, margin)
}

pub fn briefing(
  client: Client,
  booked: Appointment,
  salon_rules: [Rule],
  margin: Margin,
) -> Briefing {
  claim if client.history.head_by(booked.date) returns some(hair) {
    result.is_true_to(
      booked.broken_rules(hair, salon_rules),
      booked.maybe_rules(hair, salon_rules, margin),
    )
      and result.is_fully_checked
        == (checks_due(client, booked, hair, salon_rules) == 0
          and booked.maybe_rules(hair, salon_rules, margin).is_empty())
  } else {
    not result.is_fully_checked
  }

  body = briefing_body(client, booked, salon_rules, margin)
  heading = "{booked.clock_time()}  {client.name}: {describe_plan(booked)}"
  text = "{heading}\n{indented(body.text)}"
  proof still_reports(text, body.text)
  Briefing { ..body, text }
}

pub fn long_date(date: time.Date) -> Text { zone.format("%A %-d %B %Y", date.start_of_day()) }

// Whether a text reports every rule that an appointment breaks or may, by the client's saved
// visits.
pub spec fn covers(
  text: [u8],
  client: Client,
  booked: Appointment,
  salon_rules: [Rule],
  margin: Margin,
) -> Bool {
  opaque

  if client.history.head_by(booked.date) returns some(hair) {
    broken = booked.broken_rules(hair, salon_rules)
    reports(text, broken)
      and reports_maybes(text, broken, booked.maybe_rules(hair, salon_rules, margin))
  }
}

pub spec fn covers_day(text: [u8], kept: Salon, date: time.Date) -> Bool {
  every client in kept.clients {
    every booked in client.appointments {
      if booked.date == date { covers(text, client, booked, kept.rules, kept.margin) }
    }
  }
}

// Whether each of these bookings that's on the day has a briefing that covers it.
spec fn has_briefings(
  timed: [(Int, Briefing)],
  client: Client,
  bookings: [Appointment],
  date: time.Date,
  salon_rules: [Rule],
  margin: Margin,
) -> Bool {
  every booked in bookings {
    if booked.date == date {
      any pair in timed { covers(pair.1.text, client, booked, salon_rules, margin) }
    }
  }
}

// A day's briefings, in order of time.
fn briefings_for(kept: Salon, date: time.Date) -> List<Briefing> {
  claim every client in kept.clients {
    every booked in client.appointments {
      if booked.date == date {
        any each in result { covers(each.text, client, booked, kept.rules, kept.margin) }
      }
    }
  }

  var timed = List<(Int, Briefing)>()
  for done, client in kept.clients {
    invariant every each in kept.clients[..done] {
      has_briefings(timed, each, each.appointments, date, kept.rules, kept.margin)
    }

    spec earlier = timed
    for seen, booked in client.appointments {
      invariant earlier.is_prefix_of(timed)
      invariant has_briefings(
        timed,
        client,
        client.appointments[..seen],
        date,
        kept.rules,
        kept.margin,
      )

      if booked.date == date {
        timed.push((booked.starts().1, briefing(client, booked, kept.rules, kept.margin)))
      }
    }
  }

  timed.sorted_by(pair => pair.0).map(pair => pair.1)
}

fn describe_totals(briefings: [Briefing]) -> Text {
  var totals: List<Text> = [
    briefings.size.with_noun("appointment", "appointments"),
    briefings.sum(each => each.warnings).with_noun("warning", "warnings"),
    "{briefings.sum(each => each.extra_minutes)} min extra to book",
  ]

  in_doubt = briefings.count(each => not each.is_fully_checked)
  if in_doubt > 0 { totals.push("{in_doubt} to check by hand") }
  totals.join(", ")
}

pub fn for_day(kept: Salon, date: time.Date) -> Text {
  claim covers_day(result, kept, date)

  briefings = briefings_for(kept, date)
  if briefings.is_empty() { return "{long_date(date)}: no appointments\n" }
  heading = "{long_date(date)}: {describe_totals(briefings)}\n{diagram.legend(kept.margin)}\n"
  texts = briefings.map(each => each.text)
  page = "{heading}{texts.join("\n")}"
  prove every at, each in briefings {
    (every broken: [Rule] {
      if reports(each.text, broken) { reports(page, broken) }
    })
      and every broken: [Rule], possible: [Rule] {
        if reports_maybes(each.text, broken, possible) { reports_maybes(page, broken, possible) }
      }
  } by {
    still_reports(page, texts[at])
  }

  page
}
