// The text that a stylist reads about a client.
import time
import unicode
import ./appointments { Appointment }
import ./diagram { Scale }
import ./growth { Margin }
import ./head { Head, Lengths, Visit }
import ./history { History }
import ./rules { SectionPlan }
import ./salon { Client }
import ./services { Section, Service }
import ./strand { Layer, Strand }
import ./wording { is_one_line, says, says_all }

// Pairs each text with the names of the sections that have it, so that like sections print once.
// Sections whose text is empty are left out.
pub fn group_sections(text_for: fn(Section) -> Text) -> List<(Text, Text)> {
  var groups = Map<Text, List<Text>>()
  for section in Section.all {
    text = text_for(section)
    if not text.is_empty() { groups.get_or_insert(text, []).push(section.name) }
  }

  groups.map((text, names) => {
    (if names.size == Section.all.size { "whole head" } else { names.join(", ") }, text)
  })
}

pub fn indented(text: Str) -> Text {
  claim says_all(result, text)

  lines = text.lines()
  moved = lines.map(line => if line.is_empty() { "\n" } else { "  {line}\n" })
  prove every words: [u8] {
    if is_one_line(words) and says(text, words) { says(moved.join(""), words) }
  } by {
    wording.lines_keep_words(text, words)
  }

  moved.join("")
}

pub fn under_section_names(text_for: fn(Section) -> Text) -> Text {
  group_sections(text_for).map(((names, text)) => "{names}\n{indented(text)}\n").join("")
}

fn list_lengths(lengths: Lengths) -> Text {
  groups = group_sections(section => lengths.get(section).map(mm => "{mm} mm") else "")
  groups.map(((names, length)) => "{length} ({names})").join(", ")
}

fn describe_work(grown_to: Lengths, cut: Lengths, applied: [Service]) -> Text {
  var parts = List<Text>()
  if not grown_to.is_empty() { parts.push("grown to {list_lengths(grown_to)}") }
  if not cut.is_empty() { parts.push("cut to {list_lengths(cut)}") }
  if not applied.is_empty() { parts.push(applied.map(service => "{service}").join(" ")) }
  parts.join("; ")
}

pub fn describe_visit(visit: Visit) -> Text {
  "{visit.date}  {describe_work(visit.grown_to, visit.cut, visit.services)}"
}

pub fn describe_plan(booked: Appointment) -> Text {
  describe_work(Map(), booked.cut, booked.services)
}

fn list_visits(visits: History) -> Text {
  var rows = List<List<Text>>()
  for each in visits.by_date() { rows.push(["{each.number}", describe_visit(each.visit)]) }
  for index, entry in visits.entries {
    for mistake in entry.mistakes {
      rows.push(["{index + 1}", "(struck out) {describe_visit(mistake)}"])
    }
  }

  unicode.format_table(rows, [:right])
}

pub fn describe_growth(hair: Head) -> Text {
  monthly = F64(hair.rate.over(300)) / 10.0
  if hair.rate.is_too_fast() {
    return "Grows 30 mm in 30 days at most, though {monthly} was measured.\n"
  }

  source = if hair.rate.is_learned() {
    "learned from {hair.rate.measurements.with_noun("measurement", "measurements")}"
  } else {
    "assumed until four weeks of growth have been measured"
  }

  "Grows {monthly} mm in 30 days, {source}.\n"
}

// Names each treatment once, the outermost first.
fn describe_layers(layers: [Layer]) -> Text {
  var dates = Map<Text, List<time.Date>>()
  for layer in reverse layers { dates.get_or_insert(layer.treatment, []).push(layer.date) }
  if dates.is_empty() { return "untreated" }
  dates
    .map((treatment, newest_first) => {
      repeats = if newest_first.size > 1 { "{newest_first.size} times, last " } else { "" }
      "{treatment} ({repeats}{newest_first[0]})"
    })
    .join(" over ")
}

fn list_bands(hair: Strand) -> Text {
  var rows = List<List<Text>>()
  for band in hair.bands() { rows.push(["{band.span} mm", describe_layers(band.layers)]) }
  unicode.format_table(rows, [:right])
}

// A client's visits, and their hair as it's expected to be on a date.
pub fn client_page(client: Client, date: time.Date, margin: Margin) -> Text {
  var page = "{client.name}\n{indented(list_visits(client.history))}"
  for booked in client.appointments {
    if booked.date >= date {
      page += "  Booked {booked.date} {booked.clock_time()}  {describe_plan(booked)}\n"
    }
  }

  // Visits that don't add up are mended by their numbers, so those have to be shown.
  known = client.history.head_by(date) catch e {
    return "{page}\nCHECK    The hair can't be worked out: {e}.\n"
  }

  hair = known else return "{page}\nNo visit is recorded by {date}.\n"
  plans = Section.all.map(section => SectionPlan {
    section,
    hair: hair.forecast(section, date),
    reaches: hair.reaches(section, date, margin),
    planned: [],
  })

  scale = Scale.fitting(plans.map(plan => plan.hair.length))
  sections = under_section_names(section => {
    plan = plans[Int(section)]
    "{diagram.draw(plan, [], scale)}\n{list_bands(plan.hair)}"
  })

  "{page}\nOn {date}, from the scalp outward:\n\n{indented(sections)}{describe_growth(hair)}"
}

fn treatments_on(hair: Head?, section: Section) -> Set<Text> {
  known = hair else return Set()
  Set.of(known.strand(section).marks.map(mark => mark.layer.treatment))
}

fn treatments_maybe_on(hair: Head?, section: Section, margin: Margin) -> Set<Text> {
  known = hair else return Set()
  Set.of(known.reaches(section, known.last_visit, margin).marks.map(mark => mark.layer.treatment))
}

fn list_gone(opening: Str, gone_from: fn(Section) -> Set<Text>) -> Text {
  groups = group_sections(section => gone_from(section).keys().join(" or "))
  groups.map(((names, gone)) => "{opening} {gone} is left: {names}.\n").join("")
}

// Says which treatments a section no longer has, so that a mistyped cut is noticed at once.
pub fn treatments_gone(before: History, after: History, margin: Margin) -> Text {
  // A history that didn't add up has no hair to compare with, and has to stay open to correction.
  was = before.latest_head() catch _ { return "" }
  now = after.latest_head()
  gone =
    Section.all.map(section => treatments_on(was, section).difference(treatments_on(now, section)))
  possible = Section.all.map(section => treatments_maybe_on(now, section, margin))
  list_gone("No", section => gone[Int(section)].difference(possible[Int(section)]))
    + list_gone("Probably no", section => gone[Int(section)].intersection(possible[Int(section)]))
}
