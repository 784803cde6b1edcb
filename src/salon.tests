import ./helpers { clock, day, did, everywhere, later, lengths_on, stocked }
import ./refusals { Refused }
import ./services { Length, Section, Service }
import ./sheet
import ./strand { Mark }

// A salon with these clients, even if `add_client` would refuse them.
pub fn with_saved_clients(take clients: List<Client>) -> Salon { Salon { clients } }

type Product = bleach | henna | perm
const products: List<Text> = Product.all.map(product => Text(product.name))

type RuleChange = set(Product, over: Product, rules.Minutes) | drop(Product, over: Product)

// The model keeps the minutes for each pair.
test "the rules agree with a plain model" (changes: List<RuleChange>) {
  var kept = stocked(products), model = Map<(Text, Text), Int>()
  for change in changes {
    match change {
      :set(planned, over, extra_minutes) => {
        _ = kept.set_rule(Rule { planned: planned.name, over: over.name, extra_minutes })
        model[(planned.name, over.name)] = extra_minutes
      }
      :drop(planned, over) => if model.swap_remove((planned.name, over.name)) is some(minutes) {
        expect kept.drop_rule(planned.name, over.name).extra_minutes == minutes
      } else {
        expect kept.drop_rule(planned.name, over.name) fails Refused { .. }
      }
    }

    expect kept.rules.size == model.size
    expect Map.of(kept.rules, rule => ((rule.planned, rule.over), Int(rule.extra_minutes))) == model
  }
}

// A visit's lengths are relative to the crown's last one, so that most visits are accepted.
type Mm = Int where 0 <= it <= 60
type Days = Int where 0 <= it <= 2
data Trip { months_later: Days, grew: Mm?, cut_off: Mm?, is_crown_only: Bool, is_hennaed: Bool }
type Trips = List<Trip> where it.size <= 6

// Just the crown, or else the whole head.
fn sections_of(is_crown_only: Bool) -> List<Section> {
  Section.all.filter(section => section == :crown or not is_crown_only)
}

// Each section's length, and where its bleach is.
fn Salon.bleach_on(self, date: time.Date) -> List<(Int, List<Mark>)> {
  hair = @client("Ann").history.head_by(date) else panic("she has a visit")
  Section.all.map(section => {
    found = hair.forecast(section, date)
    (Int(found.length), found.marks.filter(mark => mark.layer.treatment == "bleach"))
  })
}

test "entering a visit again is refused, or else moves and removes nothing" (trips: Trips) {
  var kept = stocked(products), date = day(0), crown = 400
  _ = kept.record("Ann", Visit { date, cut: everywhere(crown), services: did("bleach") }, date)

  for trip in trips {
    date = later(date, 30 * trip.months_later)
    sections = sections_of(trip.is_crown_only)
    on_arrival = crown + (trip.grew else 0)
    visit = Visit {
      date,
      grown_to: lengths_on(sections, trip.grew.map(_ => on_arrival)),
      cut: lengths_on(sections, trip.cut_off.map(mm => on_arrival - mm)),
      services: if trip.is_hennaed { did("henna") } else { [] },
    }

    var once = copy kept
    _ = once.record("Ann", visit, date) catch _ { continue }
    kept = once
    crown = on_arrival - (trip.cut_off else 0)

    var twice = copy kept
    _ = twice.record("Ann", visit, date) catch _ {
      // One that could do no harm is accepted, such as a second round of a treatment.
      expect trip.grew is not none and (trip.cut_off else 0) > 0
      continue
    }

    expect twice.bleach_on(date) == kept.bleach_on(date)
  }
}

// Every length is 300 mm, so that the visits add up in any order.
type Number = Int where 1 <= it <= 3
type Tape = cut | grown | grown_and_cut | crown_grown_and_cut
data Entered { months_later: Days, tape: Tape, instead_of: Number? }

fn Entered.visit(self) -> Visit {
  all = everywhere(300)
  date = day(30 * @months_later)
  match @tape {
    :cut => Visit { date, cut: all }
    :grown => Visit { date, grown_to: all }
    :grown_and_cut => Visit { date, grown_to: all, cut: all }
    :crown_grown_and_cut => Visit { date, grown_to: Map.of_pairs([(:crown, 300)]), cut: all }
  }
}

test "a visit is refused just when it would come before another's first --grown-to" (
  entered: List<Entered>,
) {
  today = day(60)
  var kept = stocked(products), model = List<Entered>()
  for each in entered {
    number = each.instead_of else (model.size + 1)
    if each.instead_of is not none and number > model.size { continue }
    var changed = copy kept, wanted = copy model, refusal: Text? = none
    if each.instead_of is none { wanted.push(each) } else { wanted[number - 1] = each }
    {
      if each.instead_of is none {
        _ = changed.record("Ann", each.visit(), today)
      } else {
        changed.correct("Ann", number, each.visit(), today)
      }
    } catch Refused(refused) {
      refusal = refused.message
    }

    if model.find_min_by(other => other.months_later) is some(first)
        and model[first].tape != :cut
        and first + 1 != number
        and wanted.find_min_by(other => other.months_later) != first {
      expect refusal is some(message) and message.starts_with("visit {first + 1} is the earliest")
    } else {
      expect refusal is none
      kept = changed
      model = wanted
    }
  }
}

// Visits and corrections on two days, with lengths that are close enough to be possible.
type Near = Int where 300 <= it <= 303

data Typed {
  is_next_day: Bool,
  is_crown_only: Bool,
  grown_to: Near?,
  cut: Near?,
  instead_of: Number?,
}

fn Typed.visit(self) -> Visit {
  sections = sections_of(@is_crown_only)
  Visit {
    date: day(if @is_next_day { 31 } else { 30 }),
    grown_to: lengths_on(sections, @grown_to),
    cut: lengths_on(sections, @cut),
    services: did("henna"),
  }
}

// Whether any length that's given for a section on a day is longer than an earlier cut, or than a
// length that came after one.
fn grows_back(visits: [Visit]) -> Bool {
  for section in Section.all {
    var shortest = Map<time.Date, Length>()
    for visit in visits {
      for length in [visit.grown_to.get(section), visit.cut.get(section)].filter_map(mm => mm) {
        if shortest.get(visit.date) is some(left) {
          if length > left { return true }
          shortest[visit.date] = length
        }
      }

      if visit.cut.get(section) is some(length) { shortest[visit.date] = length }
    }
  }

  false
}

test "an entry that adds up is refused just when hair would grow back on the day of a cut" (
  entries: List<Typed>,
) {
  today = day(31)
  var kept = stocked(products)
  _ = kept.record("Ann", Visit { date: day(0), cut: everywhere(300) }, today)
  for each in entries {
    var changed = copy kept, wanted = copy kept.client("Ann").history, refusal: Text? = none
    number = each.instead_of.map(later_visit => later_visit + 1)
    if number is some(mistaken) {
      if mistaken > wanted.entries.size { continue }
      wanted.correct(mistaken, each.visit())
    } else {
      _ = wanted.add(each.visit())
    }

    history.check_adds_up(wanted) catch _ { continue }
    {
      if number is some(mistaken) {
        changed.correct("Ann", mistaken, each.visit(), today)
      } else {
        _ = changed.record("Ann", each.visit(), today)
      }
    } catch Refused(refused) {
      refusal = refused.message
    }

    if grows_back(wanted.by_date().map(numbered => numbered.visit)) {
      expect refusal is some(message) and message.contains("--instead-of")
    } else {
      expect refusal is none
      kept = changed
    }
  }
}

type Step =
  | add(Product)
  | drop(Product)
  | rule(Product, over: Product)
  | visit(Product)
  | book(Product, days_ahead: Days)
  | next_day

data ListModel {
  listed: List<Product>,
  rules: List<(Product, Product)> = [],
  applied: List<Product> = [],
  booked: List<(Product, time.Date)> = [],
}

// Returns whether the step is allowed.
fn ListModel.follow(edit self, step: Step, today: time.Date) -> Bool {
  match step {
    :add(product) => @listed.push_unique(product)
    :drop(product) => {
      if not @listed.has(product) { return false }
      if @booked.any(((what, date)) => what == product and date >= today) { return false }
      @listed.retain(other => other != product)
      @rules.retain(((planned, _)) => planned != product)
      if not @applied.has(product) { @rules.retain(((_, over)) => over != product) }
    }
    :rule(planned, over) => {
      if not @listed.has(planned) or not @listed.has(over) { return false }
      @rules.push_unique((planned, over))
    }
    :visit(product) => {
      if not @listed.has(product) { return false }
      @applied.push(product)
    }
    :book(product, days_ahead) => {
      if not @listed.has(product) { return false }
      @booked.push((product, later(today, days_ahead)))
    }
    :next_day => {}
  }

  true
}

fn Salon.follow(edit self, step: Step, today: time.Date) {
  cut = everywhere(300)
  match step {
    :add(product) => @add_treatment(product.name)
    :drop(product) => _ = @drop_treatment(product.name, today)
    :rule(planned, over) => _ = @set_rule(Rule { planned: planned.name, over: over.name })
    :visit(product) =>
      _ = @record("Ann", Visit { date: today, cut, services: did(product.name) }, today)
    :book(product, days_ahead) => {
      minutes = @client("Ann").appointments.size
      start = clock(minutes / 60, minutes % 60)
      date = later(today, days_ahead)
      _ = @book("Ann", Appointment { date, time: start, services: did(product.name) }, today)
    }
    :next_day => {}
  }
}

fn Salon.alerts_from(self, today: time.Date) -> List<Text> {
  sheets = [0, 1, 2].map(days => sheet.for_day(self, later(today, days))).join("")
  sheets.lines().filter(line => line.contains(" over ")).map(line => Text(line))
}

type Steps = List<Step> where it.size <= 30

test "the list agrees with a plain model, and a drop loses no warning that's still to come" (
  steps: Steps,
) {
  var kept = stocked(products, clients: ["Bo", "Ann"])
  var model = ListModel { listed: copy Product.all }, today = day(0)
  kept.set_margin(50)
  for step in steps {
    before = copy kept
    if model.follow(step, today) {
      kept.follow(step, today)
    } else {
      expect kept.follow(step, today) fails Refused { .. }
    }

    kept = json.decode_saved<Salon>(json.encode(kept))
    expect kept.treatments == model.listed.map(product => Text(product.name))
    expect kept.rules
      == model.rules.map(((planned, over)) => Rule { planned: planned.name, over: over.name })
    if step is :drop(_) { expect kept.alerts_from(today) == before.alerts_from(today) }
    if step is :next_day { today = later(today, 1) }
  }
}
