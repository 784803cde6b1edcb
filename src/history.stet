// A client's visits. Only these are saved, and the bands are worked out from them when needed.
part history_checks, allowances

import time
import ./growth { Growth, Pace, Spurt }
import ./head { Head, Impossible, Leeway, Visit }
import ./refusals { Refused }
import ./services { Length, Section, Service }
import ./tress { Stop, Tress }

// A visit as it now stands, or none if it was struck out, and the mistakes that were entered for
// it.
pub data Entry { visit: Visit?, mistakes: List<Visit> = [] }

// A visit's number is its place in the list, counting from 1. The list is in the order of entry,
// which needn't be that of the dates, since a client may recall an old treatment later.
pub data History { entries: List<Entry> = [] }

pub data NumberedVisit { number: Int, visit: Visit }

pub data Inconsistent { date: time.Date, reason: Impossible }

// Whether it has all of an earlier history's entries, unchanged and under the same numbers.
pub spec fn History.continues(self, was: History) -> Bool {
  was.entries.size <= @entries.size and identical(@entries[..was.entries.size], was.entries)
}

// Whether it's an earlier history with just one visit replaced, and that visit kept as a mistake.
pub spec fn History.corrects(self, was: History, number: Int, correction: Visit?) -> Bool {
  at = number - 1
  0 <= at < was.entries.size == @entries.size
    and identical(@entries, was.entries.with_item_at(at, @entries[at]))
    and identical(@entries[at].visit, correction)
    and was.entries[at].visit is some(mistake)
    and identical(@entries[at].mistakes, was.entries[at].mistakes + [mistake])
}

// Returns the visit's number.
pub fn History.add(edit self, take visit: Visit) -> Int {
  @entries.push(Entry { visit })
  @entries.size
}

// Returns none if there's no such visit, or it was struck out.
pub fn History.visit(self, number: Int) -> Visit? {
  if 1 <= number <= @entries.size { @entries[number - 1].visit } else { none }
}

// The visits that stand on one day, in the order of entry.
pub fn History.visits_on(self, date: time.Date) -> List<Visit> {
  @entries.filter_map(entry => {
    if entry.visit is some(visit) and visit.date == date { visit } else { none }
  })
}

// With no correction, the visit is struck out. Either way, what was entered is kept as a mistake.
pub fn History.correct(edit self, number: Int, take correction: Visit?) {
  edit entry = @entries[number - 1]
  if replace(edit entry.visit, correction) is some(mistake) { entry.mistakes.push(mistake) }
}

// The visits that stand. Those on the same day are in the order of entry.
pub fn History.by_date(self) -> List<NumberedVisit> {
  claim every each in result {
    @entries.get(each.number - 1) is some(entry) and identical(entry.visit, some(each.visit))
  }

  claim every index, entry in @entries {
    if entry.visit is not none {
      any each in result { each.number == index + 1 }
    }
  }

  claim every at, each in result {
    every earlier in result[..at] {
      earlier.visit.date < each.visit.date
        or (earlier.visit.date == each.visit.date and earlier.number < each.number)
    }
  }

  var numbered = List<NumberedVisit>()
  for index, entry in @entries {
    invariant every j in 0..numbered.size {
      every i in 0..j { numbered[i].number < numbered[j].number }
    }

    if entry.visit is some(visit) { numbered.push(NumberedVisit { number: index + 1, visit }) }
  }

  numbered.sort_by(each => each.visit.date)
  numbered
}

// Whether a head was worked out from just the visits up to a date, in the order listed. There's no
// head if there are no such visits.
pub spec fn is_made_from(made: Head?, listed: [NumberedVisit], until: time.Date?) -> Bool {
  due = listed.filter(each => each.visit.date <= (until else each.visit.date))
  if made is some(hair) {
    not due.is_empty() and identical(hair.visits, due.map(each => each.visit))
  } else {
    due.is_empty()
  }
}

// The head after every visit up to and including that date, or none if there was no visit by then.
pub fn History.head_by(self, date: time.Date) -> Head? {
  claim if succeeds and @by_date() returns listed { is_made_from(result, listed, date) }

  // No saved visit is left out.
  claim if succeeds {
    every entry in @entries {
      if entry.visit is some(visit) and visit.date <= date {
        result is some(hair) and any used in hair.visits { identical(used, visit) }
      }
    }
  }

  @head_with_allowances(date)
}

// The head after all of the visits.
pub fn History.latest_head(self) -> Head? { @head_by(try @by_date().last()?.visit.date) }

pub Inconsistent is Shown {
  fn text(self) -> Text {
    why = match @reason {
      :no_first_length(section) =>
        "it's the first, so it needs --cut for every section, and {section.name} has none"
      :shrank(section, was) =>
        "{section.name} was already {was} mm, so it has been cut since; give that length as --cut"
      :grew_too_fast(section, was) => "{section.name} was {was} mm, and can't have grown that much"
      :cut_adds_length(section) => "{section.name} is longer after the cut than before it"
      :no_hair_there(service) => "there's no hair where {service} would go"
    }

    "the visit on {@date} doesn't add up: {why}"
  }
}
