// How a reach compares with its band, and with the reach that another margin gives.
part of head

// Growth adds to a section's length, and cuts take from it.
proof fn lengths_balance(stops: [Stop], at: Int, later: Int, learned: Pace) {
  require 0 <= at <= later < stops.size, adds_up(stops, learned)
  decreases later

  claim unmeasured_between(stops, at, later, learned) >= 0
  claim length_after(stops, later, learned) - cut_since(stops, later + 1, learned)
    == length_after(stops, at, learned)
      - cut_since(stops, at + 1, learned)
      + growth_between(stops, at, later, learned)

  if at < later { lengths_balance(stops, at, later - 1, learned) }
}

// With no margin, a millimeter can only be where growth has taken it, and only if it's still there.
proof fn reach_is_exact(stops: [Stop], learned: Pace, at: Int, was: Int, length: Int, mm: Int) {
  require 0 <= at < stops.size, adds_up(stops, learned)

  spec from_tip = length_after(stops, at, learned) - was - cut_since(stops, at + 1, learned)
  claim may_reach(stops, learned, 0, at, was, length, mm) == (0 < from_tip == length - mm)

  lengths_balance(stops, at, stops.size - 1, learned)
  prove every later in at + 1..stops.size {
    if from_tip > 0 { outlasts(stops, learned, 0, at, was, later) }
  } by {
    lengths_balance(stops, at, later, learned)
  }
}

// With no margin, the reaches are just the bands.
proof fn no_margin_adds_nothing(
  hair: Head,
  section: Section,
  date: time.Date,
  layer: Layer,
  mm: Int,
) {
  require hair.adds_up_to(section, date)
  claim hair.may_carry_on(section, date, 0, layer, mm) == hair.carries_on(section, date, layer, mm)

  stops = hair.tresses[Int(section)].stops
  learned = hair.rate.capped_pace()
  length = hair.length_on(section, date)
  prove every at in 0..stops.size {
    every was in 0..length_after(stops, at, learned) {
      may_reach(stops, learned, 0, at, was, length, mm)
        == (mm < length
          and was
            == length_after(stops, at, learned) - (length - mm) - cut_since(stops, at + 1, learned))
    }
  } by {
    reach_is_exact(stops, learned, at, was, length, mm)
  }

  prove is_in_reach(stops, section, learned, 0, length, layer, mm)
    == was_treated(stops, section, learned, layer, length - mm)
}

proof fn reach_widens(
  stops: [Stop],
  learned: Pace,
  small: Int,
  large: Int,
  at: Int,
  was: Int,
  length: Int,
  mm: Int,
) {
  require 0 <= at < stops.size, adds_up(stops, learned), small <= large
  require length_after(stops, stops.size - 1, learned) <= length
  claim if may_reach(stops, learned, small, at, was, length, mm) {
    may_reach(stops, learned, large, at, was, length, mm)
  }

  last = stops.size - 1
  lengths_balance(stops, at, last, learned)
}

proof fn reaches_widen(
  hair: Head,
  section: Section,
  date: time.Date,
  small: Int,
  large: Int,
  layer: Layer,
  mm: Int,
) {
  require hair.adds_up_to(section, date), small <= large
  claim if hair.may_carry_on(section, date, small, layer, mm) {
    hair.may_carry_on(section, date, large, layer, mm)
  }

  stops = hair.tresses[Int(section)].stops
  learned = hair.rate.capped_pace()
  length = hair.length_on(section, date)
  prove every at in 0..stops.size {
    every was in 0..length_after(stops, at, learned) {
      if may_reach(stops, learned, small, at, was, length, mm) {
        may_reach(stops, learned, large, at, was, length, mm)
      }
    }
  } by {
    reach_widens(stops, learned, small, large, at, was, length, mm)
  }
}

// Every band lies within its reach, and a larger margin never shrinks a reach. With no margin, it
// is just the band.
pub proof fn margins_only_widen(
  hair: Head,
  section: Section,
  date: time.Date,
  small: Margin,
  large: Margin,
  layer: Layer,
  mm: Int,
) {
  require date >= hair.last_visit, small <= large
  claim if hair.forecast(section, date) returns bands
      and hair.reaches(section, date, small) returns narrow
      and hair.reaches(section, date, large) returns wide {
    (if bands.carries(layer, mm) { narrow.carries(layer, mm) })
      and (if narrow.carries(layer, mm) { wide.carries(layer, mm) })
      and if small == 0 { narrow.carries(layer, mm) == bands.carries(layer, mm) }
  }

  if hair.adds_up_to(section, date) {
    no_margin_adds_nothing(hair, section, date, layer, mm)
    reaches_widen(hair, section, date, 0, small, layer, mm)
    reaches_widen(hair, section, date, small, large, layer, mm)
  }
}
