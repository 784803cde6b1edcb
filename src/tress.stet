// One section's visits, and the hair that they add up to. A later length says how the hair grew
// before it, so the visits are kept, and the strand is worked out again from all of them.
import time
import ./growth { Margin, Pace }
import ./hindsight {
  cut_since, grown_by, growth_between, length_after, length_before, may_reach, outlasts, treats,
  unmeasured_between, was_treated,
}
import ./services { Length, Section, Service }
import ./strand { Layer, Mark, Span, Strand }

// A visit to one section, and what was known at that visit.
pub data Stop {
  date: time.Date,
  from: Length,  // the last recorded length before it
  days: Size,    // since that length was recorded
  grown_to: Length?,
  cut: Length?,
  is_long_cut: Bool,  // whether a cut with no --grown-to left more hair than was expected
  services: List<Service>,
  pace: Pace,            // counting what the visit taught
  assumed_length: Size,  // that the services were thought to go on
  leeway_length: Size,   // another that counts as well, from the visit's Leeway
}

// Whether a service landed as the hair was known at this visit, or by its leeway.
pub spec fn Stop.seemed_to_land(self, service: Service, section: Section) -> Bool {
  service.lands(section, @assumed_length) or service.lands(section, @leeway_length)
}

pub fn Stop.has_room_for(self, service: Service, section: Section) -> Bool {
  claim result == @seemed_to_land(service, section)

  service.span(section, @assumed_length) is not none
    or service.span(section, @leeway_length) is not none
}

// The length on arrival, if the visit shows it. A long cut does, though it isn't a measurement.
fn Stop.known_arrival(self) -> Length? {
  @grown_to else if @is_long_cut { @cut } else { none }
}

// A visit in hindsight: the hair grew to one length, was left at another, and was then treated.
data Step {
  on_arrival: Size,
  is_growth_measured: Bool,  // since the visit before
  length: Size,
  marks: List<Mark>,
} where length <= on_arrival

// Whether some growth is at most half a millimeter more than a pace gives in that many days.
spec fn is_within(mm: Int, days: Int, pace: Pace) -> Bool {
  (2 * mm - 1) * pace.days <= 2 * pace.mm * days
}

// The pace from the last recorded length to this visit, or none if it gives no length.
fn Stop.pace_before(self, learned: Pace) -> Pace? {
  claim if @grown_to is none and not @is_long_cut and @cut is some(cut) {
    result is some(pace)
      and if pace.over(@days) returns grown and @from + grown > cut {
        is_within(grown, @days, learned) and is_within(grown, @days, @pace)
      }
  }

  claim (result is none) == (@grown_to is none and @cut is none)
  claim if result is some(pace) {
    every days: Size { pace.growth_in(days) == grown_by([self], 0, days, learned) }
  }

  if @known_arrival() is some(length) { return Pace.even(length - @from, @days) }
  cut = try @cut

  // A cut doesn't say how much came off. The slower pace keeps old treatments on the hair.
  slower = if learned.is_slower_than(@pace) { learned } else { @pace }

  // Whichever is slower gives no more growth than the other, over any number of days.
  prove every days: Size {
    slower.growth_in(days) == hindsight.slower_growth(self, days, learned)
  } by {
    if learned.mm * @pace.days < @pace.mm * learned.days {
      // The lemma applies in both cases, with the slower pace first.
      growth.slower_grows_less(learned, @pace, days)
    } else {
      growth.slower_grows_less(@pace, learned, days)
    }
  }

  if cut > @from + slower.over(@days) { Pace.even(cut - @from, @days) } else { slower }
}

// A service that was thought to land isn't forgotten if the hair turns out to have been shorter.
fn Stop.span(self, service: Service, section: Section, length: Size) -> Span? {
  claim every mm: Int {
    (result is some(span) and span.from <= mm < span.to)
      == if service.lands(section, length) {
        service.lands_on(section, length, mm)
      } else {
        0 <= mm == length - 1 and @seemed_to_land(service, section)
      }
  }

  if service.span(section, length) is some(span) { return span }
  if length == 0 or not @has_room_for(service, section) { return none }
  Span { from: length - 1, to: length }
}

// Whether a step has the visit's lengths, takes hair off only by its cut, and has its services.
spec fn Step.is_true_to(self, stop: Stop, section: Section) -> Bool {
  @on_arrival == (stop.grown_to else if stop.is_long_cut { @length } else { @on_arrival })
    and @length == (stop.cut else @on_arrival)
    and every service in stop.services {
      layer = Layer { treatment: service.treatment, date: stop.date }
      if service.span(section, @length) is some(span) {
        @marks.has(Mark { layer, span })
      } else if @length > 0 and stop.seemed_to_land(service, section) {
        @marks.has(Mark { layer, span: Span { from: @length - 1, to: @length } })
      }
    }
}

spec fn Step.puts(self, layer: Layer, mm: Int) -> Bool {
  any mark in @marks { mark.layer == layer and mark.span.from <= mm < mark.span.to }
}

// Whether a step treats the hair that the visit's services name, and no other.
spec fn Step.has_just_services_of(self, stop: Stop, section: Section) -> Bool {
  every layer: Layer, mm: Int {
    @puts(layer, mm) == treats(stop, section, @length, layer, mm)
  }
}

fn Stop.step(self, section: Section, pace: Pace, is_growth_measured: Bool) -> Step {
  claim result.is_true_to(self, section)
  claim result.has_just_services_of(self, section)
  claim result.is_growth_measured == is_growth_measured

  on_arrival: Size = @known_arrival() else max(@from + pace.over(@days), @cut else 0)
  length: Size = @cut else on_arrival
  marks = @services.filter_map(service => Mark {
    layer: Layer { treatment: service.treatment, date: @date },
    span: try @span(service, section, length),
  })

  Step { on_arrival, is_growth_measured, length, marks }
}

// Unless a length shows it, hair is never taken to have outgrown the learned rate or the one that
// was known at a cut. Otherwise that cut would remove treatments that are still there.
spec fn Step.is_cautious(self, stop: Stop, learned: Pace) -> Bool {
  if stop.grown_to is none
      and not stop.is_long_cut
      and stop.cut is some(cut)
      and @on_arrival > cut {
    is_within(@on_arrival - stop.from, stop.days, learned)
      and is_within(@on_arrival - stop.from, stop.days, stop.pace)
  }
}

// Each visit takes its pace from the next recorded length, or else from the learned rate. That
// length also says whether the growth is measured.
fn steps_of(stops: [Stop], section: Section, learned: Pace) -> List<Step> {
  claim result.size == stops.size
  claim every at, step in result { step.is_true_to(stops[at], section) }
  claim every at, step in result { step.has_just_services_of(stops[at], section) }
  claim every at, step in result { step.is_cautious(stops[at], learned) }
  claim every at, step in result {
    step.on_arrival == length_before(stops, at, learned)
      and step.length == length_after(stops, at, learned)
  }

  claim every at, step in result { step.is_growth_measured == hindsight.is_measured(stops, at) }

  var steps = List<Step>(), pace = learned, is_growth_measured = false
  for at, stop in reverse stops {
    invariant steps.size == stops.size - at
    invariant every i, step in steps { step.is_cautious(stops[stops.size - 1 - i], learned) }
    invariant every days: Size { pace.growth_in(days) == grown_by(stops, at, days, learned) }
    invariant every i, step in steps {
      step.on_arrival == length_before(stops, stops.size - 1 - i, learned)
        and step.length == length_after(stops, stops.size - 1 - i, learned)
    }

    invariant is_growth_measured == hindsight.is_measured(stops, at)
    invariant every i, step in steps {
      step.is_growth_measured == hindsight.is_measured(stops, stops.size - 1 - i)
    }

    if stop.pace_before(learned) is some(recorded) {
      pace = recorded
      is_growth_measured = stop.grown_to is not none
    }

    steps.push(stop.step(section, pace, is_growth_measured))
  }

  steps.reverse()
  steps
}

spec fn cut_off(steps: [Step]) -> Int { steps.sum(step => step.on_arrival - step.length) }

// Whether every millimeter that was ever treated is still on the hair, and nearer to the tip by
// just what has been cut off since, unless that much has reached it.
spec fn remembers(hair: Strand, steps: [Step]) -> Bool {
  every at, step in steps {
    every mark in step.marks {
      every mm in mark.span.from..mark.span.to {
        from_tip = step.length - mm - cut_off(steps[at + 1..])
        if from_tip > 0 { hair.carries(mark.layer, hair.length - from_tip) }
      }
    }
  }
}

// Whether every treatment on the hair was put on that same hair at some step.
spec fn invents_nothing(hair: Strand, steps: [Step]) -> Bool {
  every layer: Layer, mm: Int {
    if hair.carries(layer, mm) {
      any at, step in steps {
        step.puts(layer, step.length - (hair.length - mm) - cut_off(steps[at + 1..]))
      }
    }
  }
}

fn replay(steps: [Step]) -> Strand {
  claim result.length == (steps.last()?.length else 0)
  claim remembers(result, steps)
  claim invents_nothing(result, steps)
  claim every at in 1..steps.size { steps[at - 1].length <= steps[at].on_arrival }

  var hair = Strand.untreated(0)
  for done, step in steps {
    // The hair is true to the steps that are done.
    invariant remembers(hair, steps[..done])
    invariant invents_nothing(hair, steps[..done])

    hair = hair.grown(step.on_arrival - hair.length)
    if step.length < hair.length { hair = hair.cut(step.length) }
    for mark in step.marks { hair.treat(mark) }
  }

  hair
}

spec fn are_steps_of(steps: [Step], stops: [Stop], learned: Pace) -> Bool {
  steps.size == stops.size and every at, step in steps {
    step.on_arrival == length_before(stops, at, learned)
      and step.length == length_after(stops, at, learned)
      and step.is_growth_measured == hindsight.is_measured(stops, at)
  }
}

// Where the hair that was treated at one step may be, once it has been through the later ones and
// has grown on, unmeasured, to `length`. Returns none if a cut has surely taken it off.
fn reach(
  steps: [Step],
  at: Size,
  treated: Span,
  length: Size,
  margin: Margin,
  stops: ProofOnly<List<Stop>>,
  learned: ProofOnly<Pace>,
) -> Span? {
  proved require at < steps.size and are_steps_of(steps, stops, learned)
  claim if result is some(span) { span.to <= length }
  claim every mm: Int {
    (result is some(span) and span.from <= mm < span.to) == any was in treated.from..treated.to {
      may_reach(stops, learned, margin, at, was, length, mm)
    }
  }

  var grown: Size = 0, unmeasured: Size = 0
  for later in at + 1..steps.size {
    invariant grown == growth_between(stops, at, later - 1, learned)
    invariant unmeasured == unmeasured_between(stops, at, later - 1, learned)
    invariant every done in at + 1..later {
      outlasts(stops, learned, margin, at, treated.from, done)
    }

    invariant every done in at + 1..later { unmeasured_between(stops, at, done, learned) >= 0 }

    // The tip has moved out no farther than the hair grew.
    invariant every done in at + 1..later {
      steps[later - 1].length - grown
        <= steps[done].length - growth_between(stops, at, done, learned)
    }

    step = steps[later]
    mm: Size = step.on_arrival - steps[later - 1].length
    grown += mm
    if not step.is_growth_measured { unmeasured += mm }
    if step.length <= treated.from + grown - growth.slack(margin, unmeasured) { return none }
  }

  since_last: Size = length - steps[steps.size - 1].length
  moved = grown + since_last
  slack = growth.slack(margin, unmeasured + since_last)
  prove every mm in treated.from + moved - slack..min(treated.to + moved + slack, length) {
    may_reach(stops, learned, margin, at, max(treated.from, mm - moved - slack), length, mm)
  }

  Span { from: treated.from + moved - slack, to: min(treated.to + moved + slack, length) }
}

// Whether this millimeter is within the reach of a layer among one visit's marks.
spec fn reaches_from(
  marks: [Mark],
  stops: [Stop],
  learned: Pace,
  margin: Int,
  at: Int,
  length: Int,
  layer: Layer,
  mm: Int,
) -> Bool {
  any mark in marks {
    mark.layer == layer and any was in mark.span.from..mark.span.to {
      may_reach(stops, learned, margin, at, was, length, mm)
    }
  }
}

// Growth is always counted from the last recorded length, so that rounding doesn't build up over
// visits where nobody measured.
pub data Tress { recorded: Length, recorded_on: time.Date, stops: List<Stop> = [] }

pub fn Tress.days_until(self, date: time.Date) -> Size { time.days_between(@recorded_on, date) }

pub fn Tress.expected_length(self, pace: Pace, date: time.Date) -> Size {
  @recorded + pace.over(@days_until(date))
}

pub fn Tress.add(edit self, take stop: Stop) {
  if (stop.cut else stop.grown_to) is some(length) {
    @recorded = length
    @recorded_on = stop.date
  }

  @stops.push(stop)
}

// The hair as the last visit left it.
pub fn Tress.strand(self, section: Section, learned: Pace) -> Strand {
  claim if @stops.last() is some(last) and (last.cut else last.grown_to) is some(length) {
    result.length == length
  }

  claim result.length == length_after(@stops, @stops.size - 1, learned)
  claim hindsight.adds_up(@stops, learned)

  // The hair has every treatment that was put on it and not cut off since, and no other.
  claim every layer: Layer, mm: Int {
    result.carries(layer, mm) == was_treated(@stops, section, learned, layer, result.length - mm)
  }

  steps = steps_of(@stops, section, learned)
  prove every at in 0..=steps.size { cut_off(steps[at..]) == cut_since(@stops, at, learned) }
  replay(steps)
}

// The hair once it has grown on to `length`, with each mark as wide as its reach, oldest first.
pub fn Tress.reaches(
  self,
  section: Section,
  learned: Pace,
  length: Size,
  margin: Margin,
) -> Strand {
  claim result.length == length
  claim every layer: Layer, mm: Int {
    result.carries(layer, mm)
      == hindsight.is_in_reach(@stops, section, learned, margin, length, layer, mm)
  }

  steps = steps_of(@stops, section, learned)
  var hair = Strand.untreated(length)
  for at, step in steps {
    invariant every layer: Layer, mm: Int {
      hair.carries(layer, mm) == any done in 0..at {
        reaches_from(steps[done].marks, @stops, learned, margin, done, length, layer, mm)
      }
    }

    spec earlier = hair
    for seen, mark in step.marks {
      invariant every layer: Layer, mm: Int {
        hair.carries(layer, mm)
          == (earlier.carries(layer, mm)
            or reaches_from(step.marks[..seen], @stops, learned, margin, at, length, layer, mm))
      }

      if reach(steps, at, mark.span, length, margin, proof_only(@stops), proof_only(learned))
          is some(span) {
        hair.treat(Mark { layer: mark.layer, span })
      }
    }
  }

  // A step's marks cover just the millimeters that its visit treated.
  prove every at, step in steps {
    every layer: Layer, mm: Int {
      reaches_from(step.marks, @stops, learned, margin, at, length, layer, mm)
        == any was in 0..length_after(@stops, at, learned) {
          treats(@stops[at], section, length_after(@stops, at, learned), layer, was)
            and may_reach(@stops, learned, margin, at, was, length, mm)
        }
    }
  } by {
    prove every mark in step.marks {
      every was in mark.span.from..mark.span.to {
        step.puts(mark.layer, was)
          and treats(@stops[at], section, step.length, mark.layer, was)
          and was < step.length
      }
    }
  }

  hair
}
