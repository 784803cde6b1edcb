import ./helpers { day, did, everywhere, lengths_on }

fn outline(head: Head, section: Section, number: Int) -> Text {
  helpers.outline(head.forecast(section, day(number)))
}

fn bleached() -> Head {
  Head.at_first_visit(Visit { date: day(0), cut: everywhere(300), services: did("bleach") })
}

test "bleach from two years ago is still at the ends, under dye" {
  head = bleached().after(Visit { date: day(700), cut: everywhere(320), services: did("dye") })
  expect outline(head, :crown, 730) == "0-12 [], 12-292 [dye], 292-332 [bleach dye]"
}

test "sections are cut and treated separately" {
  visit = Visit {
    date: day(100),
    cut: Map.of_pairs([(:nape, 40)]),
    services: did("dye:roots@front"),
  }

  head = bleached().after(visit)
  expect outline(head, :nape, 100) == "0-40 []"
  expect outline(head, :front, 100) == "0-30 [dye], 30-40 [], 40-340 [bleach]"
  expect outline(head, :crown, 100) == "0-40 [], 40-340 [bleach]"
}

test "one measured section sets the rate for all of them" {
  head = bleached().after(Visit { date: day(60), grown_to: Map.of_pairs([(:crown, 336)]) })
  expect outline(head, each(Section.all), 90) == "0-54 [], 54-354 [bleach]"
}

test "a cut that's longer than expected shows growth just that far" {
  head = bleached().after(Visit { date: day(60), cut: everywhere(330) })
  expect outline(head, :crown, 90) == "0-42 [], 42-342 [bleach]"
}

test "a forgotten fringe doesn't push the bleach off the other sections" {
  head = bleached()
    .after(Visit { date: day(0), cut: Map.of_pairs([(:front, 100)]) })
    .after(Visit { date: day(200), cut: everywhere(300) })
  expect not head.rate.is_learned()
  expect outline(head, :crown, 200) == "0-80 [], 80-300 [bleach]"
}

test "long cuts teach nothing, however many sections have one" {
  count = each(1..=6)
  long_cuts = lengths_on(Section.all[..count], 330)
  expect bleached().after(Visit { date: day(60), cut: long_cuts }).rate == Growth.unknown()
}

test "a cut that's shorter than expected teaches nothing" {
  head = bleached().after(Visit { date: day(60), cut: everywhere(310) })
  expect not head.rate.is_learned()
  expect outline(head, :crown, 60) == "0-24 [], 24-310 [bleach]"
}

test "hair that grew less than was assumed loses nothing at the tip" {
  head = bleached()
    .after(Visit { date: day(100), services: did("dye:339-340") })
    .after(Visit { date: day(110), grown_to: everywhere(322) })
  expect outline(head, :crown, 110) == "0-22 [], 22-321 [bleach], 321-322 [bleach dye]"
  expect head.forecast(:crown, day(220)).length == 344
}

test "growth on the day of the last length comes at the visit that measures it" {
  head = bleached()
    .after(Visit { date: day(0), services: did("dye:roots") })
    .after(Visit { date: day(0), grown_to: everywhere(310) })
  expect outline(head, :crown, 0) == "0-10 [], 10-40 [bleach dye], 40-310 [bleach]"
}

test "a service lands on hair that turns out to have been longer" {
  head = bleached()
    .after(Visit { date: day(0), cut: Map.of_pairs([(:front, 100)]) })
    .after(Visit { date: day(100), services: did("dye:145-200") })
    .after(Visit { date: day(100), grown_to: Map.of_pairs([(:front, 150)]) })
  expect outline(head, :front, 100) == "0-50 [], 50-145 [bleach], 145-150 [bleach dye]"
}

test "a service has no last millimeter on a section that turns out to have been bare" {
  head = Head.at_first_visit(Visit { date: day(0), cut: everywhere(0) })
    .after(Visit { date: day(10), services: did("dye") })
    .after(Visit { date: day(100), grown_to: everywhere(4) })
  expect outline(head, :crown, 100) == "0-4 []"
}

test "a cut that's longer than the slower rate allows shows that the hair grew that far" {
  head = bleached()
    .after(Visit { date: day(50), services: did("dye:roots") })
    .after(Visit { date: day(100), cut: everywhere(330) })
    .after(Visit { date: day(200), grown_to: everywhere(350) })
  expect outline(head, :crown, 200) == "0-35 [], 35-50 [dye], 50-65 [bleach dye], 65-350 [bleach]"
}

test "a visit is judged by the last recorded length, and not by one that was once assumed" {
  head = bleached()
    .after(Visit { date: day(300) })
    .after(Visit { date: day(300), grown_to: everywhere(360) })
  date = day(300)
  expect head.after(Visit { date, services: did("dye:360-420") }) fails :no_hair_there(_)
  expect head.after(Visit { date, cut: everywhere(411) }) fails :grew_too_fast(:front, 360)
  expect head.after(Visit { date: day(400), grown_to: everywhere(400) }).rate.over(400) == 100
}

test "a first visit's services go on the length that its cut leaves" {
  head = Head.at_first_visit(Visit {
    date: day(0),
    grown_to: everywhere(300),
    cut: Map.of_pairs([(:nape, 90)]),
    services: did("bleach:ends"),
  })

  expect outline(head, :crown, 30) == "0-212 [], 212-312 [bleach]"
  expect outline(head, :nape, 30) == "0-72 [], 72-102 [bleach]"
}

test "daily visits don't round the growth away" {
  var head = bleached()
  for number in 1..=30 { head = head.after(Visit { date: day(number) }) }
  expect outline(head, :crown, 30) == "0-12 [], 12-312 [bleach]"
}

test "an impossible visit is refused" {
  head = bleached()
  date = day(10)
  expect Head.at_first_visit(Visit {
    date,
    cut: Map.of_pairs([(:front, 90)]),
  }) fails :no_first_length(:crown)

  expect head.after(Visit { date, grown_to: everywhere(299) }) fails :shrank(:front, 300)
  expect head.after(Visit { date, cut: everywhere(361) }) fails :grew_too_fast(:front, 300)
  expect head.after(Visit { date, cut: everywhere(360) }).strand(:front).length == 360
  expect head.after(Visit {
    date,
    grown_to: everywhere(305),
    cut: everywhere(306),
  }) fails :cut_adds_length(:front)

  expect head.after(Visit { date, services: did("dye:304-400") }) fails :no_hair_there(_)
}

type Small = Int where 0 <= it <= 90
data Trip { days_later: Small, grown_to: Small?, cut: Small?, dyed: services.Placement? }

// The bleach is laid down once, so what's left of it is one stretch, which only a cut can shorten.
// A length may take back growth that was only assumed, but none from before the last length.
test "bleach only ever moves outward, and only a cut shortens it" (trips: List<Trip>) {
  var head =
    Head.at_first_visit(Visit { date: day(0), cut: everywhere(40), services: did("bleach") })
  var number = 0, start = 0, start_at_last_length = 0, left = 40, had_unmeasured_cut = false
  for trip in trips {
    number += trip.days_later
    visit = Visit {
      date: day(number),
      grown_to: everywhere(trip.grown_to),
      cut: everywhere(trip.cut),
      services: if trip.dyed is some(placement) {
        [Service { treatment: "dye", placement, sections: [:crown] }]
      } else {
        []
      },
    }

    pace = head.rate.pace()
    head = head.after(visit) catch _ { continue }  // A refused visit isn't recorded.

    // A new rate changes how much an unmeasured cut took off. The model in history.tests checks
    // that.
    is_revised = had_unmeasured_cut and head.rate.pace() != pace
    if trip.cut is not none and trip.grown_to is none { had_unmeasured_cut = true }
    if is_revised { start_at_last_length = 0 }

    hair = head.strand(:crown)
    if trip.cut is some(length) { expect hair.length == length }
    bleach = hair.marks.filter(mark => mark.layer.treatment == "bleach")
    [mark] = bleach else {
      expect bleach.is_empty() and (left == 0 or trip.cut is not none or is_revised)
      left = 0
      continue
    }

    has_length = trip.grown_to is not none or trip.cut is not none
    expect mark.span.from >= if has_length { start_at_last_length } else { start }
    expect mark.span.to == hair.length
    start = mark.span.from
    if has_length { start_at_last_length = start }
    expect if is_revised {
      mark.span.to - start <= 40
    } else if trip.cut is none {
      mark.span.to - start == left
    } else {
      mark.span.to - start <= left
    }

    left = mark.span.to - start
  }
}

fn reaches(head: Head, section: Section, number: Int, margin: Margin = 20) -> Text {
  head.reaches(section, day(number), margin).marks.map(mark => "{mark.span}").join(", ")
}

fn hennaed() -> Head {
  Head.at_first_visit(Visit { date: day(0), cut: everywhere(200), services: did("henna:roots") })
}

test "a reach is widened at both ends, and stops at the tip" {
  expect reaches(hennaed(), :crown, 0) == "0-30"
  expect reaches(hennaed(), :crown, 365) == "116-206"
  expect reaches(hennaed(), :crown, 365, margin: 50) == "73-249"
  expect reaches(bleached(), :crown, 365) == "116-446"
}

test "the slack is rounded up once, however many visits there were" {
  var head = hennaed()
  for number in 1..=50 {
    head = head.after(Visit { date: day(number), services: did("dye@nape") })
  }

  expect reaches(head, :crown, 50) == "16-54"
  expect reaches(head, :crown, 53) == "16-56"
}

test "only a section's own --grown-to measures its growth, back to its last length" {
  head = hennaed()
    .after(Visit { date: day(100), cut: everywhere(200) })
    .after(Visit { date: day(150), services: did("dye@nape") })
    .after(Visit { date: day(200), grown_to: Map.of_pairs([(:crown, 240)]) })
  expect reaches(head, :crown, 200) == "72-118"
  expect reaches(head, :front, 200) == "64-126"
}

test "growth up to a long cut is unmeasured" {
  head = hennaed().after(Visit { date: day(100), cut: everywhere(300) })
  expect not head.rate.is_learned()

  // That's 1 mm a day, which doesn't limit the reach.
  expect reaches(head, :crown, 100) == "80-150"
}

test "a cut removes a reach for good if it leaves no more than where that began" {
  cut = Map.of_pairs([(Section.front, Length(116)), (:crown, 117)])
  head = bleached().after(Visit { date: day(365), cut })
  expect outline(head, :crown, 365) == "0-117 []"
  expect reaches(head, :crown, 365) == "116-117"
  expect reaches(head, :crown, 730) == "233-263"
  expect reaches(head, :front, each(365, 730)) == ""
}
