import ./helpers { mark }
import ./services

fn treated(length: Size, marks: [Mark]) -> Strand {
  var hair = Strand.untreated(length)
  for each in marks { hair.treat(each) }
  hair
}

// The reaches are the marks themselves, unless they're given.
fn drawn(length: Size, marks: [Mark], planned: [Mark], reaches: List<Mark>? = none) -> Text {
  hair = treated(length, marks)
  widened = if reaches is some(wider) { treated(length, wider) } else { hair }
  plan = SectionPlan { section: :crown, hair, reaches: widened, planned }
  draw(plan, [Rule { planned: "perm", over: "henna" }], Scale { mm_per_column: 10 })
}

test "a band of one millimeter shows, and so does an edge" {
  marks = [
    mark("henna", 50, 60),
    mark("henna", 200, 201),
    mark("dye", 100, 150),
    mark("dye", 120, 201),
  ]
  expect drawn(201, marks, [mark("perm", 0, 50), mark("perm", 180, 201)]) == """
    mm         0         100       200
    strand     ·····░····░░▒▒▒░░░░░▒    201 mm long
    henna           ━              ━    50-60 mm, 200-201 mm
    dye                  ━━━━━━━━━━━    100-201 mm
    plan perm  ====!!            ==!    0-50 mm, 180-201 mm

    """
}

test "rows go by their oldest reach, and list the joined reaches where those differ" {
  marks = [
    mark("dye", 100, 200),
    mark("bleach", 20, 30),
    mark("bleach", 60, 70),
    mark("dye", 0, 100),
  ]
  reaches: List<Mark> = [
    mark("bleach", 190, 200),
    mark("henna", 175, 200),
    mark("dye", 80, 200),
    mark("bleach", 5, 45),
    mark("bleach", 45, 85),
    mark("dye", 0, 100),
  ]

  expect drawn(200, marks, [], reaches) == """
    mm      0         100
    strand  ░░▒░░░▒░░░░░░░░░░░░░  200 mm long
    bleach  ┄┄━┄┄┄━┄┄          ┄  20-30 mm, 60-70 mm (maybe 5-85 mm, 190-200 mm)
    henna                    ┄┄┄  (maybe 175-200 mm)
    dye     ━━━━━━━━━━━━━━━━━━━━  0-200 mm

    """
}

test "a plan has ? just where it touches a reach that it's ruled against, and ! wins" {
  marks = [mark("henna", 150, 160), mark("dye", 10, 20)]
  reaches: List<Mark> = [mark("henna", 120, 190), mark("dye", 0, 30), mark("henna", 50, 70)]
  planned = [mark("perm", 0, 50), mark("perm", 130, 200), mark("dye", 0, 200)]
  expect drawn(200, marks, planned, reaches).lines()[4..] == [
    "plan perm  ====??       ??!???=  0-50 mm, 130-200 mm",
    "plan dye   ====================  0-200 mm",
  ]
}

expect drawn(0, [], []) == "no hair\n"

test "any hair fits the page" (length: services.Length) {
  expect length.ceil_div(Scale.fitting([length, 0]).mm_per_column) <= 50
}

type Place = Int where 0 <= it <= 20

test "joined stretches list the same millimeters" (ends: List<(Place, Place)>) {
  stretches = ends.map(((one, other)) => (Int(min(one, other)), max(one, other) + 1))
  listed = list_stretches(stretches).words().filter_map(word => {
    (from, to) = word.cut('-')
    (try from.to_int(), try (try to).to_int())
  })

  for mm in 0..=21 {
    is_given = stretches.any(((from, to)) => from <= mm < to)
    expect listed.count(((from, to)) => from <= mm < to) == if is_given { 1 } else { 0 }
  }
}
