// All that the salon keeps, and the changes that can be made to it.
import json { Json }
import time
import unicode
import ./appointments { Appointment, StartTime }
import ./growth { Margin }
import ./head { Visit }
import ./history { History }
import ./names { client_key, is_printable, is_unseen, single_spaced }
import ./refusals { Refused }
import ./rules { Rule }
import ./services { Service }

pub data Client { name: Text, history: History = History {}, appointments: List<Appointment> = [] }

// Treatments and clients are added before they're used. Otherwise a misspelling would start a new
// one, which no rule or history is about.
pub type Salon {
  pub readonly treatments: List<Text> = [],
  pub readonly rules: List<Rule> = [],
  pub readonly clients: List<Client> = [],
  pub readonly margin: Margin = 0,

  // Treatments that are off the list, but that visits or bookings had when they were dropped.
  dropped: List<Text> = [],
}
  // There's just one rule for a pair of treatments, so its time can't be counted twice.
  // allow(slow-guard): The rules are typed in one at a time, so there are few.
  claim every at, rule in @rules {
    every other in @rules[..at] { other.planned != rule.planned or other.over != rule.over }
  }

  // Only listed or dropped treatments are named, since any other would silently match nothing.
  // Reading a file tests these claims too, and storage.stet says what broke one.
  // allow(slow-guard): The treatments are typed in too, so there are few to look through.
  claim every rule in @rules {
    @treatments.has(rule.planned) and (@treatments.has(rule.over) or @dropped.has(rule.over))
  }

  // allow(slow-guard): The same.
  claim every client in @clients {
    (every entry in client.history.entries {
      if entry.visit is some(visit) { are_known(visit.services, @treatments, @dropped) }
    }) and every booked in client.appointments { are_known(booked.services, @treatments, @dropped) }
  }

  claim every method except [add_treatment, drop_treatment, drop_named] {
    @treatments == old @treatments
  }

  claim every method except [set_rule, drop_rule, drop_treatment, drop_named] {
    @rules == old @rules
  }

  claim every method except [set_margin] { @margin == old @margin }

  // Nobody loses a visit, unless it's to a correction.
  claim every method except [correct] {
    @clients.size >= old @clients.size and every at, was in old @clients {
      @clients[at].name == was.name and @clients[at].history.continues(was.history)
    }
  }

  // Nor a booking, unless it's canceled.
  claim every method except [cancel] {
    @clients.size >= old @clients.size and every at, was in old @clients {
      every booked in was.appointments { @clients[at].appointments.has(booked) }
    }
  }

pub Salon is Json { is_saved = true }

spec fn are_listed(named: [Service], treatments: [Text]) -> Bool {
  named.all(service => treatments.has(service.treatment))
}

fn are_known(named: [Service], treatments: [Text], dropped: [Text]) -> Bool {
  named.all(service => treatments.has(service.treatment) or dropped.has(service.treatment))
}

pub fn Salon.empty() -> Salon { Salon {} }

// A typed treatment's name in lower case, with each i as it's listed or remembered, if it is. Every
// change takes its treatments as they were typed, and respells them by this.
fn Salon.spelling_of(self, typed: Str) -> Text {
  names.closest_treatment(@treatments + @dropped, typed)
}

fn Salon.respelled(self, typed: [Service]) -> List<Service> {
  // Other claims are about the respelled services, so they wouldn't notice one that was lost here.
  claim result.size == typed.size and every at, service in result {
    service.placement == typed[at].placement and service.sections == typed[at].sections
  }

  typed.map(service => Service { ..service, treatment: @spelling_of(service.treatment) })
}

spec fn Salon.as_recorded(self, typed: Visit) -> Visit {
  Visit { ..typed, services: @respelled(typed.services) }
}

pub spec fn Salon.as_booked(self, typed: Appointment) -> Appointment {
  Appointment { ..typed, services: @respelled(typed.services) }
}

pub fn Salon.add_treatment(edit self, typed: Str) {
  // No other treatment comes back with it.
  claim every listed in @treatments {
    (old @treatments).has(listed) or listed == unicode.name_key((old self).spelling_of(typed))
  }

  name = services.treatment_name(@spelling_of(typed)) else fail Refused {
    message: "a treatment's name is one word with no : , or @, unlike \"{typed}\"",
  }

  // It would look like another treatment, whose rules it wouldn't share.
  if not @treatments.has(name) and name.char_list().any(is_unseen) {
    fail Refused { message: "a treatment's name can't have invisible characters, so type it again" }
  }

  @treatments.push_unique(name)
  @dropped.retain(other => other != name)
  @check_spellings()
}

// A treatment's name as it was listed, and the rules that went with it.
pub data Dropped { name: Text, rules: List<Rule> }

spec fn Salon.is_listed_as(self, listed: Str, named: Str) -> Bool {
  @treatments.has(listed) and unicode.name_key(listed) == unicode.name_key(named)
}

spec fn Salon.has_visit_with(self, name: Str) -> Bool {
  any client in @clients {
    any entry in client.history.entries {
      entry.visit is some(visit) and any service in visit.services { service.treatment == name }
    }
  }
}

spec fn Salon.has_booking_from(self, name: Str, date: time.Date) -> Bool {
  any client in @clients {
    any booked in client.appointments {
      booked.date >= date and any service in booked.services { service.treatment == name }
    }
  }
}

// Whether a rule goes when this treatment is dropped.
spec fn Salon.goes_with(self, rule: Rule, named: Str) -> Bool {
  @is_listed_as(rule.planned, named)
    or (@is_listed_as(rule.over, named) and not @has_visit_with(rule.over))
}

pub fn Salon.drop_treatment(edit self, typed: Str, today: time.Date) -> Dropped {
  @drop_named(@spelling_of(typed), today)
}

// Takes a name that has been respelled.
fn Salon.drop_named(edit self, named: Str, today: time.Date) -> Dropped {
  spec was = old self

  claim succeeds
    == ((any listed in was.treatments { was.is_listed_as(listed, named) })
      and every listed in was.treatments {
        if was.is_listed_as(listed, named) { not was.has_booking_from(listed, today) }
      })

  claim if fails { identical(self, was) }
  claim identical(@clients, was.clients)
  claim if succeeds {
    was.is_listed_as(result.name, named)
      and @treatments == was.treatments.filter(listed => not was.is_listed_as(listed, named))
      and @rules == was.rules.filter(rule => not was.goes_with(rule, named))
      and result.rules == was.rules.filter(rule => was.goes_with(rule, named))
  }

  // A rule that doesn't name the treatment is left alone.
  claim every rule in was.rules {
    @rules.has(rule) or was.is_listed_as(rule.planned, named) or was.is_listed_as(rule.over, named)
  }

  // Work that can still be booked loses no rule against what any client has had.
  claim every rule in was.rules {
    if @treatments.has(rule.planned) and was.has_visit_with(rule.over) { @rules.has(rule) }
  }

  // An edited list may have several, and any that stayed could still be booked.
  key = unicode.name_key(named)
  spellings = @treatments.filter(listed => unicode.name_key(listed) == key)
  name = spellings.first() else fail not_listed(key)
  for spelling in spellings { @check_not_booked(spelling, today) }

  applied = spellings.filter(spelling => @was_applied(spelling))
  on_record = spellings.filter(spelling => applied.has(spelling) or @was_booked(spelling))
  prove every rule in @rules {
    is_of_no_use(rule, spellings, applied) == was.goes_with(rule, named)
  }

  gone = @rules.filter(rule => is_of_no_use(rule, spellings, applied))
  @rules.retain(rule => not is_of_no_use(rule, spellings, applied))
  @dropped.append(on_record)
  prove every spelling in applied { @dropped.has(spelling) }
  prove every other in was.dropped { @dropped.has(other) }
  @treatments.retain(listed => not spellings.has(listed))
  Dropped { name, rules: gone }
}

// A rule over a treatment that a client has had is still of use, since it may be on her hair.
fn is_of_no_use(rule: Rule, dropping: [Text], applied: [Text]) -> Bool {
  dropping.has(rule.planned) or (dropping.has(rule.over) and not applied.has(rule.over))
}

fn has_treatment(named: [Service], name: Str) -> Bool {
  named.any(service => service.treatment == name)
}

fn Salon.was_applied(self, name: Str) -> Bool {
  claim result == @has_visit_with(name)

  @clients.any(client => {
    client.history.entries.any(
      entry => entry.visit is some(visit) and has_treatment(visit.services, name)
    )
  })
}

fn Salon.was_booked(self, name: Str) -> Bool {
  @clients.any(client => client.appointments.any(booked => has_treatment(booked.services, name)))
}

fn Salon.check_not_booked(self, name: Str, today: time.Date) {
  claim fails == @has_booking_from(name, today)

  for client in @clients {
    for booked in client.appointments {
      if booked.date >= today and has_treatment(booked.services, name) {
        fail Refused {
          message: "{client.name} is booked for {name} on {booked.date} {booked.clock_time()}; cancel that first",
        }
      }
    }
  }
}

// An edited list may spell a treatment as no service does. A rule with that spelling is harmless
// until the usual one is listed or dropped too, since only then can a service have the treatment.
pub fn Salon.check_spellings(self) {
  for name in @rules.flat_map(rule => [rule.planned, rule.over]) {
    usual = services.treatment_name(name) else continue
    if usual != name and (@treatments.has(usual) or @dropped.has(usual)) {
      fail Refused {
        message: "a rule names \"{name}\", so it can't match a service, which is spelled \"{usual}\"",
      }
    }
  }
}

fn not_listed(name: Str) -> Refused {
  Refused {
    message: "{name} isn't one of the salon's treatments; `hair treatments` lists and adds them",
  }
}

fn Salon.check_treatment(self, name: Str) {
  if not @treatments.any(known => known == name) { fail not_listed(name) }
}

// Replaces any rule about the same two treatments, so that their time isn't counted twice. Returns
// the rule as it's kept.
pub fn Salon.set_rule(edit self, typed: Rule) -> Rule {
  spec planned = (old self).spelling_of(typed.planned)
  spec over = (old self).spelling_of(typed.over)

  claim succeeds
    == (@treatments.has(planned) and @treatments.has(over) and is_printable(typed.note))
  claim if succeeds {
    result == Rule { ..typed, planned, over } and @rules.has(result)
  }

  claim every other: Rule {
    if other.planned != planned or other.over != over {
      @rules.has(other) == (old @rules).has(other)
    }
  }

  rule = Rule { ..typed, planned: @spelling_of(typed.planned), over: @spelling_of(typed.over) }
  @check_treatment(rule.planned)
  @check_treatment(rule.over)
  if not is_printable(rule.note) {
    fail Refused { message: "a note can't have control characters" }
  }

  if @find_rule(rule.planned, rule.over) is some(at) {
    @rules[at] = rule
  } else {
    @rules.push(rule)
  }

  rule
}

pub fn Salon.drop_rule(edit self, typed_planned: Str, typed_over: Str) -> Rule {
  spec pair = ((old self).spelling_of(typed_planned), (old self).spelling_of(typed_over))

  claim succeeds == any rule in old @rules { (rule.planned, rule.over) == pair }
  claim every rule: Rule {
    @rules.has(rule) == ((old @rules).has(rule) and (rule.planned, rule.over) != pair)
  }

  (planned, over) = (@spelling_of(typed_planned), @spelling_of(typed_over))
  at = @find_rule(planned, over)
    else fail Refused { message: "there's no rule about {planned} over {over}" }
  @rules.remove(at)
}

fn Salon.find_rule(self, planned: Str, over: Str) -> Int? {
  @rules.find_where(rule => rule.planned == planned and rule.over == over)
}

pub fn Salon.set_margin(edit self, margin: Margin) {
  claim @margin == margin
  claim @treatments == old @treatments and identical(@clients, old @clients)

  @margin = margin
}

fn Salon.find_client(self, name: Str) -> Int? {
  // One client's visits and warnings never go to another who has a similar name.
  claim if result is some(at) { names.are_one_client(@clients[at].name, name) }

  names.closest_client(@clients.map(client => client.name[..]), name)
}

fn Salon.client_index(self, name: Str) -> Int {
  @find_client(name)
    else fail Refused { message: "there's no client named {name}; `hair client` adds one" }
}

pub fn Salon.client(self, name: Str) -> read Client { @clients[@client_index(name)] }

// Returns the name as it's kept.
pub fn Salon.add_client(edit self, typed: Str) -> Text {
  name = single_spaced(typed)
  if client_key(name).is_empty() or not is_printable(name) {
    fail Refused { message: "a client's name can't be blank or have control characters" }
  }

  if @find_client(name) is some(at) {
    fail Refused { message: "there's already a client named {@clients[at].name}" }
  }

  @clients.push(Client { name })
  name
}

pub fn Client.visit(self, number: Int) -> Visit {
  @history.visit(number)
    else fail Refused { message: "{@name} has no visit {number}; `hair show` lists them" }
}

// A correction may keep what its visit `had`, or mending a length would take a dropped treatment
// off the hair.
fn Salon.check_visit(self, visit: Visit, today: time.Date, had: [Service]) {
  claim if succeeds {
    every service in visit.services {
      @treatments.has(service.treatment) or has_treatment(had, service.treatment)
    }
  }

  if visit.date > today { fail Refused { message: "{visit.date} hasn't come yet" } }

  if visit.grown_to.is_empty() and visit.cut.is_empty() and visit.services.is_empty() {
    fail Refused { message: "a visit needs a service, --cut or --grown-to" }
  }

  for service in visit.services {
    if not has_treatment(had, service.treatment) { @check_treatment(service.treatment) }
  }
}

// Whether all is as it was, but for the history of the client at this index.
spec fn changes_one_history(was: [Client], now: [Client], at: Int) -> Bool {
  0 <= at < was.size == now.size
    and identical(now, was.with_item_at(at, Client { ..was[at], history: now[at].history }))
}

// Returns the visit's number.
pub fn Salon.record(edit self, name: Str, typed: Visit, today: time.Date) -> Int {
  spec recorded = (old self).as_recorded(typed)

  claim if succeeds { are_listed(recorded.services, @treatments) }
  claim if succeeds {
    (old self).find_client(name) is some(at)
      and changes_one_history(old @clients, @clients, at)
      and result == @clients[at].history.entries.size == (old @clients)[at].history.entries.size + 1
      and identical(@clients[at].history.entries[result - 1].visit, some(recorded))
  }

  claim if succeeds and (old self).find_client(name) is some(at) {
    @clients[at].history.is_sound_change((old @clients)[at].history, result)
  }

  visit = Visit { ..typed, services: @respelled(typed.services) }
  @check_visit(visit, today, had: [])
  edit client = @clients[@client_index(name)]
  saved = copy client.history
  number = client.history.add(visit)
  client.history.check_change(saved, number)
  number
}

// With no correction, the visit is struck out.
pub fn Salon.correct(edit self, name: Str, number: Int, typed: Visit?, today: time.Date) {
  spec recorded = typed.map(visit => (old self).as_recorded(visit))

  // It can keep a dropped treatment, but can't add one.
  claim if succeeds and recorded is some(visit) {
    (old self).find_client(name) is some(at)
      and (old @clients)[at].history.visit(number) is some(mistaken)
      and every service in visit.services {
        @treatments.has(service.treatment)
          or any kept in mistaken.services { kept.treatment == service.treatment }
      }
  }

  claim if succeeds {
    (old self).find_client(name) is some(at)
      and changes_one_history(old @clients, @clients, at)
      and @clients[at].history.corrects((old @clients)[at].history, number, recorded)
  }

  claim if succeeds and (old self).find_client(name) is some(at) {
    @clients[at].history.is_sound_change((old @clients)[at].history, number)
  }

  correction = typed.map(visit => Visit { ..visit, services: @respelled(visit.services) })
  index = @client_index(name)
  mistaken = @clients[index].visit(number)
  if correction is some(visit) { @check_visit(visit, today, had: mistaken.services) }
  edit client = @clients[index]
  saved = copy client.history
  client.history.correct(number, correction)
  client.history.check_change(saved, number)
}

// Returns the appointment as it's kept.
pub fn Salon.book(edit self, name: Str, typed: Appointment, today: time.Date) -> Appointment {
  claim if succeeds { identical(result, (old self).as_booked(typed)) }
  claim if succeeds { are_listed(result.services, @treatments) }
  claim if succeeds {
    (old self).find_client(name) is some(at)
      and is_permutation(@clients[at].appointments, (old @clients)[at].appointments + [result])
  }

  booked = Appointment { ..typed, services: @respelled(typed.services) }
  if booked.date < today { fail Refused { message: "{booked.date} has passed" } }

  if booked.cut.is_empty() and booked.services.is_empty() {
    fail Refused { message: "an appointment needs a service or --cut" }
  }

  for service in booked.services { @check_treatment(service.treatment) }
  edit client = @clients[@client_index(name)]
  if client.appointments.any(other => other.starts() == booked.starts()) {
    fail Refused { message: "{client.name} is already booked then; cancel that first" }
  }

  client.appointments.push(booked)
  client.appointments.sort_by(each => each.starts())
  booked
}

pub fn Salon.cancel(edit self, name: Str, date: time.Date, start: StartTime) -> Appointment {
  claim @clients.size == old @clients.size and every at, was in old @clients {
    every booked in was.appointments {
      @clients[at].appointments.has(booked)
        or ((old self).find_client(name) == at and booked.date == date and booked.time == start)
    }
  }

  edit client = @clients[@client_index(name)]
  at = client.appointments.find_where(booked => booked.date == date and booked.time == start)
    else fail Refused { message: "{client.name} isn't booked then" }
  client.appointments.remove(at)
}
