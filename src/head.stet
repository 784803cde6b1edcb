// A client's whole head, worked out by going through their visits in order.
part proofs/head, proofs/reaches

import time
import ./growth { Growth, Margin, Pace, Spurt }
import ./hindsight {
  adds_up, cut_since, days_since_length, follows, growth_between, is_first, is_in_reach, is_stop_of,
  last_length, length_after, may_reach, outlasts, records, unmeasured_between, was_treated,
}
import ./services { Length, Section, Service }
import ./strand { Layer, Mark, Strand }
import ./tress { Stop, Tress }

pub type Lengths = Map<Section, Length>

// At a visit the hair is measured, then cut, and then treated.
pub data Visit {
  date: time.Date,
  grown_to: Lengths = Map(),  // on arrival, where it's uncut since its last recorded length
  cut: Lengths = Map(),
  services: List<Service> = [],
}

// Why a visit can't have happened as it was entered.
pub type Impossible =
  | no_first_length(Section)
  | shrank(Section, was: Length)
  | grew_too_fast(Section, was: Length)
  | cut_adds_length(Section)
  | no_hair_there(Service)

// What a visit may have beyond the rules in this file, in the order of Section.all. The default is
// nothing, and only allowances.stet gives any.
pub data Leeway {
  longest_cuts: [Size; 6] = [0; 6],  // a cut up to this isn't refused as too much growth
  lengths: [Size; 6] = [0; 6],       // a service also lands if it would on hair of this length
}

// The tresses are in the order of Section.all.
pub type Head {
  pub readonly tresses: List<Tress>,
  pub readonly rate: Growth,
  pub readonly last_visit: time.Date,
  pub readonly visits: ProofOnly<List<Visit>>,
}
  claim @tresses.size == Section.all.size

  // Each section has a stop for each visit, and no other.
  claim every section: Section { records(@tresses[Int(section)].stops, @visits, section) }

  claim every tress in @tresses { is_up_to_date(tress, @rate, @last_visit) }

// Whether a section is ready to count on from its last visit, at the rate that's now known.
spec fn is_up_to_date(tress: Tress, rate: Growth, last_visit: time.Date) -> Bool {
  last = tress.stops.last() else return tress.recorded_on == last_visit
  last.date == last_visit
    and last.pace == rate.pace()
    and tress.recorded == last_length(last)
    and time.epoch_day(last_visit) - time.epoch_day(tress.recorded_on)
      == days_since_length(last, last_visit)
}

// A section's hair as the last visit left it, by all that's known now.
pub fn Head.strand(self, section: Section) -> Strand {
  @tresses[Int(section)].strand(section, @rate.capped_pace())
}

pub fn Head.at_first_visit(visit: Visit) -> Head {
  claim if succeeds { identical(result.visits, [visit]) }
  claim if succeeds {
    every tress in result.tresses { tress.stops[0].leeway_length == 0 }
  }

  tresses = Section.all.map(section => {
    length = visit.grown_to.get(section)
      else visit.cut.get(section)
      else fail Impossible.no_first_length(section)
    Tress { recorded: length, recorded_on: visit.date }
  })

  Head { tresses, rate: Growth.unknown(), last_visit: visit.date, visits: proof_only([]) }.after(
    visit
  )
}

// Whether the lengths that a visit gives for a section can be right. Hair doesn't shrink uncut, and
// grows by at most 1 mm a day plus 50 mm.
spec fn Head.is_possible(self, section: Section, visit: Visit, leeway: Leeway) -> Bool {
  tress = @tresses[Int(section)]
  most = tress.recorded + 50 + @days_since_recorded(section, visit.date)
  if visit.grown_to.get(section) is some(length) {
    return tress.recorded <= length <= most and (visit.cut.get(section) else 0) <= length
  }

  cut = visit.cut.get(section) else return true
  cut <= most or cut <= leeway.longest_cuts[Int(section)]
}

pub spec fn Head.days_since_recorded(self, section: Section, date: time.Date) -> Int {
  time.epoch_day(date) - time.epoch_day(@tresses[Int(section)].recorded_on)
}

// Whether there's a spurt for each of these sections, from its last recorded length to this visit.
pub spec fn Head.are_spurts_of(self, spurts: [Spurt], sections: [Section], visit: Visit) -> Bool {
  spurts.size == sections.size and every at, section in sections {
    length = visit.grown_to.get(section) else visit.cut.get(section) else 0
    spurts[at].mm == length - @tresses[Int(section)].recorded
      and spurts[at].days == @days_since_recorded(section, visit.date)
  }
}

// The growth to learn from. It refuses a length that can't be right, since that would move the
// bands to the wrong place.
pub fn Head.spurts(self, visit: Visit, leeway: Leeway) -> List<Spurt> {
  claim succeeds == every section: Section { @is_possible(section, visit, leeway) }
  claim if succeeds {
    @are_spurts_of(result, Section.all.filter(section => visit.grown_to.has(section)), visit)
  }

  var measured = List<Spurt>()
  for done, section in Section.all {
    invariant every each: Section {
      if Int(each) < done { @is_possible(each, visit, leeway) }
    }

    invariant @are_spurts_of(
      measured,
      Section.all[..done].filter(each => visit.grown_to.has(each)),
      visit,
    )

    was = @tresses[Int(section)]
    days = was.days_until(visit.date)
    longest = was.recorded + growth.most_possible(days)
    cut = visit.cut.get(section) else 0
    if visit.grown_to.get(section) is some(length) {
      mm = Length.of(length - was.recorded) else fail Impossible.shrank(section, was.recorded)
      if length > longest { fail Impossible.grew_too_fast(section, was.recorded) }
      if cut > length { fail Impossible.cut_adds_length(section) }
      measured.push(Spurt { mm, days })
    } else if cut > longest and cut > leeway.longest_cuts[Int(section)] {
      fail Impossible.grew_too_fast(section, was.recorded)
    }
  }

  measured
}

// Whether `now` has all that `was` had, moved outward by `moved`, except what lay past a cut.
pub spec fn keeps_history(was: Strand, now: Strand, moved: Int, cut: Length?) -> Bool {
  every layer: Layer, mm: Int {
    if was.carries(layer, mm) {
      now.carries(layer, mm + moved) or (cut is some(length) and mm + moved >= length)
    }
  }
}

// A head with no visits is only made to be given the one that its lengths came from.
pub spec fn Head.can_start_from(self, visit: Visit) -> Bool {
  if @visits.is_empty() {
    visit.date == @last_visit and every section: Section {
      (visit.grown_to.get(section) else visit.cut.get(section)) == @tresses[Int(section)].recorded
    }
  }
}

// What's known of a section at a visit. The rate counts what that visit taught.
fn Head.stop(self, section: Section, visit: Visit, rate: Growth, leeway: Leeway) -> Stop {
  proved require visit.date >= @last_visit and @can_start_from(visit)
  claim is_stop_of(result, visit, section)
  claim result.from == @tresses[Int(section)].recorded
  claim result.days == @days_since_recorded(section, visit.date)
  claim result.pace == rate.pace() and result.leeway_length == leeway.lengths[Int(section)]
  claim if @tresses[Int(section)].stops.last() is some(before) {
    follows(result, before)
  } else {
    is_first(result)
  }

  was = @tresses[Int(section)]
  grown_to = visit.grown_to.get(section)
  cut = visit.cut.get(section)
  days = was.days_until(visit.date)
  Stop {
    date: visit.date,
    from: was.recorded,
    days,
    grown_to,
    cut,
    is_long_cut: grown_to is none
      and cut is some(length)
      and length > was.recorded + @rate.over(days),
    services: visit.services,
    pace: rate.pace(),
    assumed_length: cut else grown_to else (was.recorded + rate.over(days)),
    leeway_length: leeway.lengths[Int(section)],
  }
}

// The rate is learned, and the visit is refused, by what's known at that visit alone.
pub fn Head.after(take self, visit: Visit, leeway: Leeway = Leeway {}) -> Head {
  require visit.date >= @last_visit
  proved require @can_start_from(visit)

  claim if succeeds { identical(result.visits, (old self).visits + [visit]) }
  claim if succeeds {
    (old self).spurts(visit, leeway) returns spurts
      and result.rate.has_learned((old self).rate, spurts)
  }

  // However long its cuts are, a visit that measures nothing teaches nothing.
  claim if succeeds and visit.grown_to.is_empty() { result.rate == (old self).rate }

  // A visit with possible lengths is refused just when one of its services lands on no hair.
  claim if (old self).spurts(visit, leeway) returns spurts {
    rate = (old self).rate.learning(spurts)
    succeeds == every service in visit.services {
      any section: Section {
        (old self).stop(section, visit, rate, leeway).seemed_to_land(service, section)
      }
    }
  }

  // Every section keeps its earlier visits, and gains this one.
  claim if succeeds {
    every section: Section {
      was = (old self).tresses[Int(section)].stops
      now = result.tresses[Int(section)].stops
      now.size == was.size + 1
        and now[..was.size] == was
        and is_stop_of(now[was.size], visit, section)
        and now[was.size].from == (old self).tresses[Int(section)].recorded
        and now[was.size].days == (old self).days_since_recorded(section, visit.date)
        and now[was.size].leeway_length == leeway.lengths[Int(section)]
    }
  }

  // The hair is as long as the stylist says it is.
  claim if succeeds {
    every section: Section {
      if (visit.cut.get(section) else visit.grown_to.get(section)) is some(length) {
        if result.strand(section) returns hair { hair.length == length }
      }
    }
  }

  measured = @spurts(visit, leeway)
  rate = @rate.learning(measured)
  stops = Section.all.map(section => @stop(section, visit, rate, leeway))
  for service in visit.services {
    if not Section.all.any(section => stops[Int(section)].has_room_for(service, section)) {
      fail Impossible.no_hair_there(service)
    }
  }

  spec visits = @visits + [visit]
  var tresses = take @tresses
  spec before = tresses
  spec added = stops
  for at, stop in take stops {
    invariant every i in 0..at { tresses[i].stops == before[i].stops + [added[i]] }
    invariant every i in 0..at { is_up_to_date(tresses[i], rate, visit.date) }

    tresses[at].add(stop)
  }

  Head { tresses, rate, last_visit: visit.date, visits: proof_only(visits) }
}

// A section's length on a day after its visits: the last that was recorded, and growth since then.
pub spec fn Head.length_on(self, section: Section, date: time.Date) -> Int {
  @tresses[Int(section)].recorded
    + @rate.capped_pace().growth_in(@days_since_recorded(section, date))
}

// Whether the visits left a layer on the hair that's `mm` from the scalp on that day.
pub spec fn Head.carries_on(
  self,
  section: Section,
  date: time.Date,
  layer: Layer,
  mm: Int,
) -> Bool {
  opaque

  from_tip = @length_on(section, date) - mm
  was_treated(@tresses[Int(section)].stops, section, @rate.capped_pace(), layer, from_tip)
}

pub fn Head.forecast_length(self, section: Section, date: time.Date) -> Size {
  require date >= @last_visit
  claim result == @length_on(section, date)

  @tresses[Int(section)].expected_length(@rate.capped_pace(), date)
}

// Whether a section only ever gets shorter by a cut, up to that day.
pub spec fn Head.adds_up_to(self, section: Section, date: time.Date) -> Bool {
  opaque

  stops = @tresses[Int(section)].stops
  adds_up(stops, @rate.capped_pace())
    and length_after(stops, stops.size - 1, @rate.capped_pace()) <= @length_on(section, date)
}

// A section's hair as it's expected to be on a later day.
pub fn Head.forecast(self, section: Section, date: time.Date) -> Strand {
  require date >= @last_visit

  claim result.length == @length_on(section, date)
  claim every layer: Layer, mm: Int {
    result.carries(layer, mm) == @carries_on(section, date, layer, mm)
  }

  claim @adds_up_to(section, date)

  // Time alone removes nothing.
  claim keeps_history(@strand(section), result, result.length - @strand(section).length, none)

  hair = @strand(section)
  later = hair.grown(@forecast_length(section, date) - hair.length)

  // Growth leaves each treatment as far from the tip as it was.
  spec pace = @rate.capped_pace()
  prove every layer: Layer, mm: Int {
    later.carries(layer, mm)
      == was_treated(@tresses[Int(section)].stops, section, pace, layer, later.length - mm)
  } by {
    was = mm - (later.length - hair.length)
    prove later.carries(layer, mm) == hair.carries(layer, was)
    prove hair.carries(layer, was)
      == was_treated(@tresses[Int(section)].stops, section, pace, layer, hair.length - was)
  }

  later
}

// Whether the hair that's `mm` from the scalp on that day is within a layer's reach.
pub spec fn Head.may_carry_on(
  self,
  section: Section,
  date: time.Date,
  margin: Int,
  layer: Layer,
  mm: Int,
) -> Bool {
  opaque

  stops = @tresses[Int(section)].stops
  is_in_reach(stops, section, @rate.capped_pace(), margin, @length_on(section, date), layer, mm)
}

// The same hair, with each application of a treatment wherever it may be: over its whole reach.
pub fn Head.reaches(self, section: Section, date: time.Date, margin: Margin) -> Strand {
  require date >= @last_visit

  claim result.length == @length_on(section, date)
  claim every layer: Layer, mm: Int {
    result.carries(layer, mm) == @may_carry_on(section, date, margin, layer, mm)
  }

  length = @forecast_length(section, date)
  @tresses[Int(section)].reaches(section, @rate.capped_pace(), length, margin)
}
