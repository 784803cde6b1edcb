import time
import ./head { Visit }
import ./helpers { clock, did, everywhere, later, stocked, today }
import ./services { Length, Placement, Section, Service }

type Small = Int where 0 <= it <= 120
type Product = bleach | dye
data Dab { product: Product, placement: Placement, section: Section? }
data Trip { days_ago: Small, grown_to: Small?, cut: Small?, dabs: List<Dab> }

fn days_ago(days: Int) -> time.Date { later(today, -days) }

// One section, or else the whole head.
fn sections_of(only: Section?) -> List<Section> {
  Section.all.filter(section => section == (only else section))
}

fn services_of(dabs: [Dab]) -> List<Service> {
  dabs.map(dab => Service {
    treatment: dab.product.name,
    placement: dab.placement,
    sections: sections_of(dab.section),
  })
}

// The visits come in any order, and those that the salon refuses are left out.
test "every warning reaches the sheet, in words and in the diagram" (
  trips: List<Trip>,
  planned: List<Dab>,
  cut: Small?,
) {
  var kept =
    stocked(["bleach", "dye"], [Rule { planned: "bleach", over: "dye", extra_minutes: 15 }])
  for trip in [Trip { days_ago: 120, grown_to: none, cut: 60, dabs: [] }] + trips {
    visit = Visit {
      date: days_ago(trip.days_ago),
      grown_to: everywhere(trip.grown_to),
      cut: everywhere(trip.cut),
      services: services_of(trip.dabs),
    }

    var changed = copy kept
    _ = changed.record("Ann", visit, today) catch _ { continue }
    kept = changed
  }

  booked = Appointment {
    date: today,
    time: clock(12),
    cut: everywhere(cut),
    services: services_of(planned),
  }

  hair = kept.client("Ann").history.latest_head() else panic("the first visit is accepted")
  is_warned = not booked.review(hair, kept.rules, kept.margin).warnings.is_empty()
  text = briefing(kept.client("Ann"), booked, kept.rules, kept.margin).text
  expect text.contains("WARNING  bleach over dye") == is_warned
  expect text.contains("!") == is_warned
  expect text.contains("Book 15 min extra.") == is_warned
  expect not (is_warned and text.contains("No warnings"))
}

// A client who had one visit today, and is booked for later. Her hair is 12 mm long.
type Treatment = bleach | dye | henna
type Place = Int where 0 <= it <= 11
data Patch { treatment: Treatment, one_end: Place, other_end: Place, section: Section? }
type Patches = List<Patch> where it.size <= 5
data Guest { had: Patches, wants: Patches }
type Guests = List<Guest> where 1 <= it.size <= 3

const treatments: List<Text> = Treatment.all.map(treatment => Text(treatment.name))

fn Patch.first(self) -> Int { min(@one_end, @other_end) }
fn Patch.last(self) -> Int { max(@one_end, @other_end) }

fn Patch.service(self) -> Service {
  Service {
    treatment: @treatment.name,
    placement: :exactly(@first(), @last() + 1),
    sections: sections_of(@section),
  }
}

fn Patch.is_near(self, other: Patch) -> Bool {
  (@section is none or other.section is none or @section == other.section)
    and @first() <= other.last() + 1
    and other.first() <= @last() + 1
}

fn Guest.breaks(self, rule: Rule) -> Bool {
  for at, work in @wants {
    for under in @had + @wants[..at] {
      is_about = work.treatment.name == rule.planned and under.treatment.name == rule.over
      if is_about and work.is_near(under) { return true }
    }
  }

  false
}

// Each pair has a rule unless it's left out, and no two sets of rules take the same time.
fn rules_but(left_out: [(Treatment, Treatment)]) -> List<Rule> {
  var made = List<Rule>()
  for planned in Treatment.all {
    for over in Treatment.all.filter(over => not left_out.has((planned, over))) {
      made.push(Rule { planned: planned.name, over: over.name, extra_minutes: 1 << made.size })
    }
  }

  made
}

test "the day's sheet has just the warnings and times that a plain model gives" (
  guests: Guests,
  left_out: List<(Treatment, Treatment)>,
) {
  salon_rules = rules_but(left_out.first_items(4))
  var kept = stocked(treatments, salon_rules, clients: [])

  var expected = List<Text>(), all_warnings = 0, all_minutes = 0
  for at, guest in guests {
    name = kept.add_client("Guest {at}")
    done = guest.had.map(patch => patch.service())
    _ = kept.record(name, Visit { date: today, cut: everywhere(12), services: done }, today)

    // The last client to be added comes in first.
    start = clock(15 - at)
    planned = guest.wants.map(patch => patch.service())
    _ = kept.book(
      name,
      Appointment { date: today, time: start, cut: everywhere(12), services: planned },
      today,
    )

    broken = salon_rules.filter(rule => guest.breaks(rule))
    minutes = broken.sum(rule => rule.extra_minutes)
    var lines: List<Text> = ["{15 - at}:00  {name}"]
    for rule in broken {
      lines.push("  WARNING  {rule.planned} over {rule.over} (+{rule.extra_minutes} min)")
    }

    lines.push(if broken.is_empty() { "  No warnings." } else { "  Book {minutes} min extra." })
    expected = lines + expected
    all_warnings += broken.size
    all_minutes += minutes
  }

  text = for_day(kept, today)
  verdicts = text.lines().filter_map(line => {
    if line.contains(":00  Guest") { return Text(line.cut_text(": ").0) }
    is_verdict = ["WARNING", "No warnings", "Book ", "CHECK"].any(word => line.contains(word))
    if is_verdict { Text(line) } else { none }
  })

  expect verdicts == expected
  expect text.lines()[0]
    .ends_with(", {all_warnings.with_noun("warning", "warnings")}, {all_minutes} min extra to book")
}

// A client's bookings for today, an hour apart. One with no services is for a cut.
data Slot { wants: Patches, has_cut: Bool }
type Slots = List<Slot> where 1 <= it.size <= 4
type SlotCount = Int where 0 <= it <= 4

fn Slot.booked_for(self, hour: Int) -> Appointment {
  Appointment {
    date: today,
    time: clock(hour),
    cut: if @has_cut or @wants.is_empty() { everywhere(12) } else { Map() },
    services: @wants.map(patch => patch.service()),
  }
}

test "as a day's bookings are done and recorded, just those still to come are in doubt" (
  slots: Slots,
  finished: SlotCount,
) {
  var kept = stocked(treatments, [Rule { planned: "bleach", over: "dye" }])
  _ = kept.record("Ann", Visit { date: days_ago(1), cut: everywhere(12) }, today)

  var to_come = List<Text>()
  for at, slot in slots {
    booked = slot.booked_for(10 + at)
    _ = kept.book("Ann", booked, today)
    if at < finished {
      _ = kept.record(
        "Ann",
        Visit { date: today, cut: booked.cut, services: booked.services },
        today,
      )
    } else {
      to_come.push(booked.clock_time())
    }
  }

  evening = Slot { wants: [], has_cut: true }.booked_for(20)
  text = briefing(kept.client("Ann"), evening, kept.rules, kept.margin).text
  doubts = text.lines().filter(line => line.contains("CHECK"))
  expect doubts.filter_map(line => line.words().get(4).map(word => Text(word))) == to_come
  expect text.contains("No warnings") == to_come.is_empty()
}

type Days = Int where 1 <= it <= 300
data Measurement { days_later: Days, short_of_most: Small }
type Measurements = List<Measurement> where it.size <= 3

// No more growth than 1 mm a day plus 50 mm is ever accepted. So a cut that leaves 1 mm more than
// that has surely left some of the bleach that began at the scalp.
test "there's a warning while even the fastest growth would have left bleach" (
  measurements: Measurements,
  days_to_cut: Days,
) {
  var kept = stocked(treatments, [Rule { planned: "dye", over: "bleach" }]), date = today, grown = 0
  _ = kept.record("Ann", Visit { date, cut: everywhere(400), services: did("bleach") }, date)

  for each in measurements {
    date = later(date, each.days_later)
    grown += max(each.days_later + 50 - each.short_of_most, 0)
    _ = kept.record("Ann", Visit { date, grown_to: everywhere(400 + grown) }, date)
  }

  date = later(date, days_to_cut)
  _ = kept.record("Ann", Visit { date, cut: everywhere(grown + days_to_cut + 51) }, date)

  booked = Appointment { date, time: clock(12), services: did("dye") }
  text = briefing(kept.client("Ann"), booked, kept.rules, kept.margin).text
  expect text.contains("WARNING  dye over bleach") and not text.contains("No warnings")
}

// Ann's other bookings, from years before the one that's checked to just after it.
type DaysAgo = Int where -2 <= it <= 4000
type Fate = unrecorded | recorded | canceled
data Booking { days_ago: DaysAgo, fate: Fate, is_just_a_cut: Bool }
type Bookings = List<Booking> where it.size <= 5

// Her hair is cut to 8 mm today, or to 4 on the nape, so some patches are past its tip.
fn length_today(section: Section) -> Length {
  if section == :nape { 4 } else { 8 }
}

table MonthGrowth | mm: Int {
  fastest         | 30
  too_fast        | 31
  slowest         | 6
  too_slow        | 5
  nothing         | 0
}

test "the sheet says CHECK for each doubt and no other, and No warnings only with none" (
  others: Bookings,
  wants: Patches,
  cut: Place?,
  has_rules: Bool,
  month_growth: MonthGrowth,
) {
  var kept = stocked(treatments + ["perm"]), expected = List<Text>()
  if has_rules { _ = kept.set_rule(Rule { planned: "perm", over: "bleach" }) }
  _ = kept.record("Ann", Visit { date: days_ago(4100), cut: everywhere(100) }, today)
  grown_to = everywhere(100 + month_growth.mm)
  _ = kept.record("Ann", Visit { date: days_ago(4070), grown_to }, today)

  // She has at most one of them on a day.
  var oldest_first = others.filter(other => other.days_ago != 0).sorted_by(other => -other.days_ago)
  oldest_first.dedup_by(other => other.days_ago)
  for other in oldest_first {
    roots = Patch { treatment: :henna, one_end: 0, other_end: 0, section: none }
    slot = Slot { wants: if other.is_just_a_cut { [] } else { [roots] }, has_cut: false }
    earlier = Appointment { ..slot.booked_for(10), date: days_ago(other.days_ago) }
    _ = kept.book("Ann", earlier, earlier.date)
    if other.days_ago < 0 { continue }
    match other.fate {
      :unrecorded => expected.push("Booked for {earlier.date} 10:00")
      :canceled => _ = kept.cancel("Ann", earlier.date, earlier.time)
      :recorded => {
        visit = Visit { date: earlier.date, cut: earlier.cut, services: earlier.services }
        _ = kept.record("Ann", visit, today)
      }
    }
  }

  lengths = Map.of(Section.all, section => (section, length_today(section)))
  _ = kept.record("Ann", Visit { date: today, cut: lengths }, today)
  booked = Appointment {
    ..Slot { wants, has_cut: false }.booked_for(12),
    cut: everywhere(cut else 11),
  }

  _ = kept.book("Ann", booked, today)
  for patch in wants {
    if patch.first() >= min(length_today(patch.section else :crown), cut else 11) {
      expected.push("No hair is expected where {patch.service()} would go")
    }
  }

  if not has_rules { expected.push("The salon has no rules") }
  if month_growth is :too_fast { expected.push("No hair grows that fast") }
  if month_growth is :too_slow | :nothing { expected.push("Hair seldom grows that slowly") }

  text = for_day(kept, today)
  checks = text.lines().filter_map(line => line.strip_prefix("  CHECK    "))
  expect checks.size == expected.size
  for at, check in checks { expect check.starts_with(expected[at]) }
  expect text.contains("No warnings") == expected.is_empty()
  expect text.lines()[0].ends_with(", 1 to check by hand") != expected.is_empty()
}

// Whether a patch of today's hair meets one that was put on `grown` mm of growth ago, give or take
// the slack. The hair is then cut to 12 mm.
fn Patch.meets(self, earlier: Patch, section: Section, grown: Int, slack: Int) -> Bool {
  from = earlier.first() + grown - slack
  (@section else section) == section
    and (earlier.section else section) == section
    and from < 12
    and from <= @last() + 1
    and @first() <= earlier.last() + grown + slack + 1
}

fn Guest.meets(self, rule: Rule, section: Section, grown: Int, slack: Int) -> Bool {
  for at, work in @wants {
    is_ruled_out = @had.any(
      under => under.treatment.name == rule.over and work.meets(under, section, grown, slack)
    )
      or @wants[..at].any(
        under => under.treatment.name == rule.over and work.meets(under, section, 0, 0)
      )
    if work.treatment.name == rule.planned and is_ruled_out { return true }
  }

  false
}

type Grown = Int where 1 <= it <= 8

test "the sheet has just the MAYBEs that a plain model gives, and the margin changes no warning" (
  guest: Guest,
  half_grown: Grown,
  margin: Margin,
) {
  var kept = stocked(treatments, rules_but([]))
  done = guest.had.map(patch => patch.service())
  _ = kept.record(
    "Ann",
    Visit { date: days_ago(5 * half_grown), cut: everywhere(12), services: done },
    today,
  )
  _ = kept.book("Ann", Slot { wants: guest.wants, has_cut: true }.booked_for(10), today)
  without = for_day(kept, today)
  kept.set_margin(margin)
  text = for_day(kept, today)

  grown = 2 * half_grown
  slack = (grown * margin + 99) / 100
  var expected = List<Text>(), in_hand = 0
  for rule in kept.rules {
    warned = Section.all.filter(section => guest.meets(rule, section, grown, 0))
    if Section.all.any(
      section => guest.meets(rule, section, grown, slack) and not warned.has(section)
    ) {
      expected.push("  MAYBE    {rule.planned} over {rule.over}")
      if warned.is_empty() { in_hand += rule.extra_minutes }
    }
  }

  expect lines_with(text, ["MAYBE"]) == expected
  expect text.contains("No warnings") == (expected.is_empty() and without.contains("No warnings"))
  expect text.lines()[0]
    == without.lines()[0] + if expected.is_empty() { "" } else { ", 1 to check by hand" }
  expect text.contains("in hand") == (in_hand > 0)
  expect text.ends_with("  Keep {in_hand} min in hand.\n") == (in_hand > 0)
  unchanged: List<Str> = ["WARNING", "CHECK", "Book "]
  expect lines_with(text, unchanged) == lines_with(without, unchanged)
}

fn lines_with(text: Str, words: [Str]) -> List<Text> {
  text.lines().filter(line => words.any(word => line.contains(word))).map(line => Text(line))
}
