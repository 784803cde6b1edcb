fn reread(text: Str) -> Text {
  Service.read(text).map(service => "{service}") else "refused"
}

expect reread("Bleach") == "bleach:all"
expect reread("dye:roots-ends") == "dye:all"
expect reread("box-dye:middle-ends") == "box-dye:middle-ends"
expect reread("dye:0-45@nape,front,nape") == "dye:0-45@front,nape"
expect reread("dye@crown") == "dye:all@crown"

test "a mistyped service is refused" {
  typed = each(
    "",
    ":roots",
    "box dye",
    "dye:",
    "dye:root",
    "dye:ends-roots",
    "dye:45",
    "dye:45-45",
    "dye:50-45",
    "dye:0-10001",
    "dye:-5-9",
    "dye:roots-45",
    "dye@",
    "dye@top",
    "dye@crown:roots",
    "dye,perm",
  )

  expect reread(typed) == "refused"
}

fn covered(placement: Str, length: Size) -> Text {
  (parse_placement(placement) else panic("it's valid")).span(length).map(span => "{span}")
    else "nothing"
}

test "zones are measured on the hair's length" {
  expect ["roots", "middle", "ends"].map(zone => covered(zone, 300))
    == ["0-30", "30-200", "200-300"]
  expect ["roots", "middle", "ends"].map(zone => covered(zone, 60)) == ["0-20", "20-40", "40-60"]
  expect ["roots", "middle", "ends"].map(zone => covered(zone, 1)) == ["0-1", "nothing", "nothing"]
  expect covered("roots-middle", 301) == "0-200"
  expect covered("all", 301) == "0-301"
  expect covered("all", 0) == "nothing"
}

test "a range in millimeters stops at the tip" {
  expect covered("100-200", 300) == "100-200"
  expect covered("100-200", 101) == "100-101"
  expect covered("100-200", 100) == "nothing"
}

test "a service reads back as it's printed" (
  placement: Placement,
  first: Section,
  others: List<Section>,
) {
  if placement.span(10_000) is none { return }  // Its ends are the wrong way around.
  sections = Section.all.filter(section => section == first or others.has(section))
  service = Service { treatment: "dye", placement, sections }
  expect Service.read("{service}") == service
}

test "a typed service names its own sections and millimeters" (
  from: Length,
  to: Length,
  first: Section,
  others: List<Section>,
) {
  named = others + [first]
  typed = "dye:{from}-{to}@{named.map(section => section.name).join(",")}"
  service = Service.read(typed) else {
    expect from >= to
    return
  }

  for section in Section.all {
    expected = if named.has(section) { Span { from, to } } else { none }
    expect service.span(section, 10_000) == expected
  }
}

test "a typed run of zones goes from its first to its last" {
  (first, last) = (each(Zone.all), each(Zone.all))
  expected = if Int(first) <= Int(last) { Placement.zones(first, last) } else { none }
  expect parse_placement("{first.name}-{last.name}") == expected
}

// A saved service is read as if it were typed, but a saved rule isn't. If reading a name again
// changed it, the two would stop matching, and there'd be no warning.
test "a treatment's name is the same when it's read again" (typed: Text) {
  name = treatment_name(typed) else return
  expect treatment_name(name) == name
}
