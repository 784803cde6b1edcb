// The rules that a new visit, a correction or a strike has to keep.
part of history

// Whether a history keeps them, after the visit with this number was added, corrected or struck
// out.
pub spec fn History.is_sound_change(self, was: History, number: Int) -> Bool {
  @needs_no_new_allowance(was)
    and @keeps_first_measurement(was, number)
    and if @visit(number) is not none { @has_no_new_regrowth(was) }
}

// Whether every other visit stands just as it did.
pub spec fn History.differs_only_in(self, was: History, number: Int) -> Bool {
  1 <= number <= @entries.size
    and was.entries.size <= @entries.size
    and every at, entry in @entries {
      at + 1 == number or (at < was.entries.size and identical(entry.visit, was.entries[at].visit))
    }
}

// Fails if the change to the visit with this number breaks one of the rules.
pub fn History.check_change(self, saved: History, number: Int) {
  proved require @differs_only_in(saved, number)
  claim if succeeds { @is_sound_change(saved, number) }

  // A strike is only refused if the other visits don't fit without it.
  if @visit(number) is some(visit) {
    refuse_before_first_measurement(saved, number, visit.date)
    refuse_new_regrowth(self, saved)
  }

  @check_fit(saved)
}

// --- A first visit's --grown-to stays a first length ---

// Whether the entry at this index stands, and comes before every other one that does.
spec fn History.begins_at(self, at: Int) -> Bool {
  first = @entries.get(at)?.visit else return false
  every index, entry in @entries {
    if entry.visit is some(other) {
      first.date < other.date or (first.date == other.date and at <= index)
    }
  }
}

// Whether a first visit that gave --grown-to is still the first, so that no growth is measured up
// to it. That leaves out the visit with this number, which the stylist has just typed.
spec fn History.keeps_first_measurement(self, was: History, typed: Int) -> Bool {
  every at, entry in was.entries {
    if was.begins_at(at) and entry.visit is some(first) and not first.grown_to.is_empty() {
      at + 1 == typed or @begins_at(at)
    }
  }
}

// A first visit's --grown-to is only a length. With a visit before it, it would say that nobody had
// cut the hair in between, and so teach a false rate.
fn refuse_before_first_measurement(saved: History, number: Int, date: time.Date) {
  first = saved.by_date().first() else return
  if first.visit.grown_to.is_empty() or first.number == number { return }
  if date < first.visit.date or (date == first.visit.date and number < first.number) {
    fail Refused {
      message: "visit {first.number} is the earliest, and an older one would turn its --grown-to into measured growth; correct it to --cut first, with --instead-of {first.number}",
    }
  }
}

// --- Hair doesn't grow back on the day of its cut ---

// A visit that makes a section longer, on a day when it has already been cut. That would be taken
// for new growth, and a cut would then take the hair off a second time.
data Regrowth { at: Int, date: time.Date, mm: Length }

// A section's last recorded length before the entry at this index, if it had by then been cut on
// that day.
spec fn History.length_since_cut(self, at: Int, date: time.Date, section: Section) -> Length? {
  decreases at

  if not (0 < at <= @entries.size) { return none }
  before = @length_since_cut(at - 1, date, section)
  visit = @entries[at - 1].visit else return before
  if visit.date != date or (before is none and not visit.cut.has(section)) { return before }
  visit.length_given(section) else before
}

// Whether the entry stands on that day, and the longest length that it gives a section is that one,
// which is longer than the last since a cut.
spec fn History.has_regrowth(self, grown: Regrowth, section: Section) -> Bool {
  visit = @entries.get(grown.at)?.visit else return false
  left = @length_since_cut(grown.at, grown.date, section) else return false
  visit.date == grown.date
    and left < grown.mm == max(visit.grown_to.get(section) else 0, visit.cut.get(section) else 0)
}

fn History.regrowths(self, section: Section) -> List<Regrowth> {
  claim every each: Regrowth { result.has(each) == @has_regrowth(each, section) }

  var found = List<Regrowth>(), since_cut = Map<time.Date, Length>()
  for at, entry in @entries {
    invariant every date: time.Date { since_cut.get(date) == @length_since_cut(at, date, section) }
    invariant every each: Regrowth {
      found.has(each) == (each.at < at and @has_regrowth(each, section))
    }

    visit = entry.visit else continue
    left = visit.cut.get(section) else visit.grown_to.get(section) else continue
    mm: Length = max(left, visit.grown_to.get(section) else left)
    was = since_cut.get(visit.date)
    if was is some(length) and mm > length { found.push(Regrowth { at, date: visit.date, mm }) }
    if was is not none or visit.cut.has(section) { since_cut[visit.date] = left }
  }

  found
}

// Whether hair grows back on the day of a cut only at visits where it did before, and to the same
// length.
spec fn History.has_no_new_regrowth(self, was: History) -> Bool {
  every section: Section, each: Regrowth {
    if @has_regrowth(each, section) { was.has_regrowth(each, section) }
  }
}

// Those that were already saved are let be, so that they don't keep other visits out.
fn refuse_new_regrowth(changed: History, saved: History) {
  claim succeeds == changed.has_no_new_regrowth(saved)

  for section in Section.all {
    known = saved.regrowths(section)
    if changed.regrowths(section).first_where(each => not known.has(each)) is some(grown) {
      fail Refused {
        message: "{section} was already cut on {grown.date}, so it can't grow to {grown.mm} mm that day; `hair show` lists the visits, and --instead-of corrects one",
      }
    }
  }
}
