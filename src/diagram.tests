import time
import ./rules { Rule }
import ./strand { Layer }
import ./services

fn mark(treatment: Str, from: Size, to: Size) -> Mark {
  date = time.Date { year: 2025, month: 1, day: 1 }
  Mark { layer: Layer { treatment, date }, span: Span { from, to } }
}

fn drawn(length: Size, marks: [Mark], planned: [Mark]) -> Text {
  var hair = Strand.untreated(length)
  for each in marks { hair.treat(each) }
  plan = SectionPlan { section: :crown, hair, planned }
  warnings = rules.warnings([Rule { planned: "perm", over: "henna" }], [plan])
  draw(plan, warnings, Scale { mm_per_column: 10 })
}

test "a band of one millimeter shows, and so does an edge" {
  marks = [
    mark("henna", 50, 60),
    mark("henna", 200, 201),
    mark("dye", 100, 150),
    mark("dye", 120, 201),
  ]
  expect drawn(201, marks, [mark("perm", 0, 50), mark("perm", 180, 201)]) == """
    mm         0         100       200
    strand     ·····░····░░▒▒▒░░░░░▒    201 mm long
    henna           ━              ━    50-60 mm, 200-201 mm
    dye                  ━━━━━━━━━━━    100-201 mm
    plan perm  ====!!            ==!    0-50 mm, 180-201 mm

    """
}

expect drawn(0, [], []) == "no hair\n"

test "any hair fits the page" (length: services.Length) {
  expect length.ceil_div(Scale.fitting([length, 0]).mm_per_column) <= 50
}

type Place = Int where 0 <= it <= 20

test "joined stretches list the same millimeters" (ends: List<(Place, Place)>) {
  stretches = ends.map(((one, other)) => (Int(min(one, other)), max(one, other) + 1))
  listed = list_stretches(stretches).words().filter_map(word => {
    (from, to) = word.cut('-')
    (try from.to_int(), try (try to).to_int())
  })

  for mm in 0..=21 {
    is_given = stretches.any(((from, to)) => from <= mm < to)
    expect listed.count(((from, to)) => from <= mm < to) == if is_given { 1 } else { 0 }
  }
}
