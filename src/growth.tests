fn learned(visits: [List<Spurt>]) -> Growth {
  var growth = Growth.unknown()
  for spurts in visits { growth = growth.learning(spurts) }
  growth
}

fn spurt(mm: Length, days: Size) -> Spurt { Spurt { mm, days } }

test "the typical rate is used until four weeks have been measured" {
  expect Growth.unknown().over(30) == 12
  expect learned([[spurt(20, 27)]]).over(30) == 12
  expect learned([[spurt(20, 28)]]).over(28) == 20
  expect learned([[spurt(9, 14)], [spurt(11, 14)]]).over(28) == 20
}

test "a longer measurement counts for more" {
  expect learned([[spurt(30, 30)], [spurt(30, 90)]]).over(30) == 15
}

test "one odd section doesn't change the rate" {
  expect learned([[spurt(60, 30), spurt(15, 30), spurt(0, 30), spurt(32, 60)]]).over(30) == 15
}

test "a second measurement on the same day teaches nothing" {
  expect learned([[spurt(5, 0)], []]) == Growth.unknown()
}

test "growth is rounded to the nearest millimeter" {
  expect [0, 1, 2, 3, 4, 730].map(days => Growth.unknown().over(days)) == [0, 0, 1, 1, 2, 292]
}
