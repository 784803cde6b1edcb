// Earlier versions saved some visits that today's rules in head.stet would refuse. Those histories
// have to keep working, so two allowances give each visit some Leeway: the former rate, and
// leniency. They decide only whether a cut is accepted, and whether a service counts as landing.
// One that counts but misses the hair is on the last millimeter.
part of history

// A head that's being worked out, and what the allowances need for its next visit.
type Replay {
  hair: Head,
  former_rate: Growth,
  is_lenient: Bool,
  former_paces: ProofOnly<List<Pace>>,  // at each visit, counting what it taught
}
  claim @former_paces.size == @hair.visits.size > 0
  claim every section: Section {
    have_allowed_lengths(@hair.tresses[Int(section)].stops, @former_paces, @is_lenient)
  }

// --- The former rate ---
//
// Earlier versions also learned the rate from cuts that were longer than they expected, and let a
// service go wherever that rate put hair. It still counts as landing there, in every history. The
// file doesn't say which version saved a visit, so that also gives a new service its last
// millimeter on a section that it misses. But a new one has to land somewhere by today's rate.

// The last length that was recorded, and growth at the former rate, however fast that is.
spec fn Replay.formerly_expected_on(self, section: Section, date: time.Date) -> Int {
  @hair.tresses[Int(section)].recorded
    + @former_rate.pace().growth_in(@hair.days_since_recorded(section, date))
}

// Whether a section's cut shows more growth than that, and no more than is possible.
spec fn Replay.is_generous_cut(self, section: Section, visit: Visit) -> Bool {
  most = @hair.tresses[Int(section)].recorded + 50 + @hair.days_since_recorded(section, visit.date)
  not visit.grown_to.has(section)
    and visit.cut.get(section) is some(cut)
    and @formerly_expected_on(section, visit.date) < cut <= most
}

// The growth that the former rate learns from cuts, if most of the head has a generous one.
fn Replay.cut_spurts(self, visit: Visit) -> List<Spurt> {
  spec generous = Section.all.filter(section => @is_generous_cut(section, visit))
  claim @hair.are_spurts_of(result, if generous.size >= 4 { generous } else { [] }, visit)

  var implied = List<Spurt>()
  for done, section in Section.all {
    invariant @hair.are_spurts_of(
      implied,
      Section.all[..done].filter(each => @is_generous_cut(each, visit)),
      visit,
    )

    if visit.grown_to.has(section) { continue }
    cut = visit.cut.get(section) else continue
    was = @hair.tresses[Int(section)]
    days = was.days_until(visit.date)
    if @former_rate.over(days) < cut - was.recorded <= growth.most_possible(days) {
      implied.push(Spurt { mm: cut - was.recorded, days })
    }
  }

  if implied.size > Section.all.size / 2 { implied } else { [] }
}

// A service that lands on no hair at all, except by the former rate.
data Miss { number: Int, date: time.Date, service: Service }

fn lands_without_leeway(service: Service, hair: Head, at: Size) -> Bool {
  Section.all.any(section => {
    service.span(section, hair.tresses[Int(section)].stops[at].assumed_length) is not none
  })
}

// Fails if the history needs leniency.
fn History.misses(self) -> List<Miss> {
  replayed = @replay(none, is_lenient: false) else return []
  var found = List<Miss>()
  for at, each in @by_date() {
    for service in each.visit.services {
      if not lands_without_leeway(service, replayed.hair, at) {
        found.push(Miss { number: each.number, date: each.visit.date, service })
      }
    }
  }

  found
}

// --- Leniency ---
//
// Earlier versions never took back growth that they had assumed, even once the hair was measured as
// shorter, and they took any cut that their rate predicted, even if no hair grows that fast. A
// history that doesn't add up by the former rate alone is judged by those longer lengths too.

// Whether the visits fail to add up without it. A Miss alone doesn't count.
spec fn History.needs_leniency(self) -> Bool { not (@replay(none, is_lenient: false) returns _) }

// The length that a section was taken to have at its last visit.
spec fn Replay.once_assumed(self, section: Section) -> Int {
  stops = @hair.tresses[Int(section)].stops
  stops[stops.size - 1].leeway_length
}

fn last_leeway(tress: Tress) -> Size { tress.stops[tress.stops.size - 1].leeway_length }

// The longest that a section's cut may be, even if that's more growth than is possible.
spec fn Replay.longest_cut(self, section: Section, date: time.Date) -> Int {
  if @is_lenient {
    max(@formerly_expected_on(section, date), @once_assumed(section))
  } else {
    0
  }
}

fn Replay.longest_cuts(self, date: time.Date) -> [Size; 6] {
  claim every section: Section { result[Int(section)] == @longest_cut(section, date) }

  var longest: [Size; 6] = [0; 6]
  if not @is_lenient { return longest }
  for at, tress in @hair.tresses {
    invariant every section: Section {
      if Int(section) < at { longest[Int(section)] == @longest_cut(section, date) }
    }

    longest[at] = max(tress.expected_length(@former_rate.pace(), date), last_leeway(tress))
  }

  longest
}

// --- Going through the visits with both ---

// Whether a visit's leeway is the length by the former pace, or in a lenient history, that of the
// visit before if it's longer and the hair wasn't cut.
spec fn has_allowed_length(stop: Stop, before: Stop, former_pace: Pace, is_lenient: Bool) -> Bool {
  uncut = stop.grown_to else (stop.from + former_pace.growth_in(stop.days))
  stop.leeway_length
    == (stop.cut else max(uncut, if is_lenient { before.leeway_length } else { 0 }))
}

spec fn have_allowed_lengths(stops: [Stop], former_paces: [Pace], is_lenient: Bool) -> Bool {
  0 < stops.size == former_paces.size
    and stops[0].leeway_length == 0
    and every at in 1..stops.size {
      has_allowed_length(stops[at], stops[at - 1], former_paces[at], is_lenient)
    }
}

// The length on which a visit's services count as landing. The rate counts what that visit taught.
spec fn Replay.allowed_length(self, section: Section, visit: Visit, former_rate: Growth) -> Int {
  grown = former_rate.pace().growth_in(@hair.days_since_recorded(section, visit.date))
  uncut = visit.grown_to.get(section) else (@hair.tresses[Int(section)].recorded + grown)
  visit.cut.get(section) else max(uncut, if @is_lenient { @once_assumed(section) } else { 0 })
}

fn Replay.allowed_lengths(self, visit: Visit, former_rate: Growth) -> [Size; 6] {
  claim every section: Section {
    result[Int(section)] == @allowed_length(section, visit, former_rate)
  }

  var lengths: [Size; 6] = [0; 6]
  for at, section in Section.all {
    invariant every each: Section {
      if Int(each) < at {
        lengths[Int(each)] == @allowed_length(each, visit, former_rate)
      }
    }

    tress = @hair.tresses[at]
    lengths[at] = visit.cut.get(section) else max(
      visit.grown_to.get(section) else tress.expected_length(former_rate.pace(), visit.date),
      if @is_lenient { last_leeway(tress) } else { 0 },
    )
  }

  lengths
}

fn Replay.at_first_visit(visit: Visit, is_lenient: Bool) -> Replay {
  claim if succeeds {
    identical(result.hair.visits, [visit]) and result.is_lenient == is_lenient
  }

  former_rate = Growth.unknown()
  Replay {
    hair: Head.at_first_visit(visit),
    former_rate,
    is_lenient,
    former_paces: proof_only([former_rate.pace()]),
  }
}

fn Replay.after(take self, visit: Visit) -> Replay {
  require visit.date >= @hair.last_visit

  spec was = old self
  spec cuts = was.longest_cuts(visit.date)

  claim if succeeds {
    identical(result.hair.visits, was.hair.visits + [visit])
      and result.is_lenient == was.is_lenient
      and result.former_paces == was.former_paces + [result.former_rate.pace()]
  }

  claim if succeeds and was.cut_spurts(visit) returns implied {
    was.hair.spurts(visit, Leeway { longest_cuts: cuts }) returns spurts
      and result.former_rate.has_learned(was.former_rate, spurts + implied)
  }

  // The leeway is all that it adds to today's rules.
  claim if was.hair.spurts(visit, Leeway { longest_cuts: cuts }) returns spurts
      and was.cut_spurts(visit) returns implied {
    lengths = was.allowed_lengths(visit, was.former_rate.learning(spurts + implied))
    if was.hair.after(visit, Leeway { longest_cuts: cuts, lengths }) returns hair {
      succeeds and identical(result.hair, hair)
    } else {
      fails
    }
  }

  longest_cuts = @longest_cuts(visit.date)
  measured = @hair.spurts(visit, Leeway { longest_cuts })
  former_rate = @former_rate.learning(measured + @cut_spurts(visit))
  leeway = Leeway { longest_cuts, lengths: @allowed_lengths(visit, former_rate) }
  spec former_paces = @former_paces + [former_rate.pace()]
  is_lenient = @is_lenient
  hair = (take @hair).after(visit, leeway)
  prove every section: Section {
    stops = hair.tresses[Int(section)].stops
    has_allowed_length(stops[stops.size - 1], stops[stops.size - 2], former_rate.pace(), is_lenient)
  }

  Replay { hair, former_rate, is_lenient, former_paces: proof_only(former_paces) }
}

// With no date, it goes through all of the visits. Fails if one doesn't fit those before it.
fn History.replay(self, until: time.Date?, is_lenient: Bool) -> Replay? {
  claim if succeeds and @by_date() returns listed { is_made_from(result?.hair, listed, until) }
  claim if succeeds and result is some(replayed) { replayed.is_lenient == is_lenient }

  listed = @by_date()
  var latest: Replay? = none
  for done, numbered in listed {
    invariant (latest is none) == (done == 0)
    invariant if latest is some(replayed) {
      identical(replayed.hair.visits, listed[..done].map(each => each.visit))
        and replayed.is_lenient == is_lenient
    }

    visit = numbered.visit
    if until is some(date) and visit.date > date { break }
    latest = (if latest.take() is some(was) {
      was.after(visit)
    } else {
      Replay.at_first_visit(visit, is_lenient)
    }) catch reason {
      fail Inconsistent { date: visit.date, reason }
    }
  }

  latest
}

fn History.head_with_allowances(self, date: time.Date) -> Head? {
  claim if succeeds and @by_date() returns listed { is_made_from(result, listed, date) }

  // Leniency is only for visits that don't fit without it.
  claim if @replay(date, is_lenient: false) returns strict {
    succeeds and identical(result, strict?.hair)
  }

  var replayed = try (@replay(date, is_lenient: false) catch _ { @replay(date, is_lenient: true) })
  take replayed.hair
}

// --- A change gets no new allowance ---

// Whether it needs leniency only if the earlier history did, and otherwise has no new Miss.
spec fn History.needs_no_new_allowance(self, was: History) -> Bool {
  (was.needs_leniency() or not @needs_leniency())
    and if was.misses() returns known {
      @misses() returns found and every miss in found { known.has(miss) }
    }
}

// Fails if a visit doesn't fit those before it, beyond what the saved history was already allowed.
fn History.check_fit(self, saved: History) {
  claim if succeeds { @needs_no_new_allowance(saved) }

  known = saved.misses() catch _ {
    _ = @replay(none, is_lenient: true)
    return
  }

  if @misses().first_where(miss => not known.has(miss)) is some(miss) {
    fail Inconsistent { date: miss.date, reason: :no_hair_there(miss.service) }
  }
}
