// What a stylist applies and where, as it's typed: TREATMENT[:WHERE][@SECTIONS].
import unicode
import ./strand { Span }

// Ten meters is longer than any hair on record.
pub type Length = Int where 0 <= it <= 10_000

pub type Section = front | crown | left | right | back | nape

// Its text is what lets a Map of sections be saved as a JSON object.
pub Section is Shown {
  fn text(self) -> Text { @name }
}

pub Section is FromText {
  fn read(text: Str) -> Section? { Section.from_name(text) }
}

pub type Zone = roots | middle | ends

// Where along the hair a service goes.
pub type Placement = zones(first: Zone, last: Zone) | exactly(from: Length, to: Length)

pub data Service { treatment: Text, placement: Placement, sections: List<Section> }

const max_roots_mm = 30

// The ends are the last third of the hair. The roots are the first 30 mm, or the first third of
// short hair.
fn Zone.bounds(self, length: Size) -> (Int, Int) {
  third = length.ceil_div(3)
  roots_end = min(third, max_roots_mm)
  ends_start = max(length - third, roots_end)
  match self {
    :roots => (0, roots_end)
    :middle => (roots_end, ends_start)
    :ends => (ends_start, length)
  }
}

// The zone of the millimeter that begins `mm` from the scalp. One that straddles a third counts as
// roots or ends.
spec fn zone_at(mm: Int, length: Int) -> Zone {
  if mm < 30 and 3 * mm < length {
    :roots
  } else if 3 * (mm + 1) > 2 * length {
    :ends
  } else {
    :middle
  }
}

// Whether a service names this millimeter of a section that has this length.
pub spec fn Service.lands_on(self, section: Section, length: Int, mm: Int) -> Bool {
  @sections.has(section) and 0 <= mm < length and match @placement {
    :zones(first, last) => Int(first) <= Int(zone_at(mm, length)) <= Int(last)
    :exactly(from, to) => from <= mm < to
  }
}

// Whether it lands on any of the section's hair.
pub spec fn Service.lands(self, section: Section, length: Int) -> Bool {
  any mm in 0..length { @lands_on(section, length, mm) }
}

// Whether it lands on this millimeter, or on the next one either way.
pub spec fn Service.lands_near(self, section: Section, length: Int, mm: Int) -> Bool {
  @lands_on(section, length, mm - 1)
    or @lands_on(section, length, mm)
    or @lands_on(section, length, mm + 1)
}

// The part of hair of this length that it covers, or none if there's no hair there.
pub fn Placement.span(self, length: Size) -> Span? {
  claim if result is some(span) { span.to <= length }

  (from, to) = match self {
    :zones(first, last) => (first.bounds(length).0, last.bounds(length).1)
    :exactly(start, end) => (start, min(end, length))
  }

  if from < to { Span { from, to } } else { none }
}

pub fn Service.span(self, section: Section, length: Size) -> Span? {
  claim if result is some(span) { span.to <= length }
  claim (result is not none) == @lands(section, length)
  claim every mm: Int {
    @lands_on(section, length, mm) == (result is some(span) and span.from <= mm < span.to)
  }

  if not @sections.has(section) { return none }
  span = try @placement.span(length)
  prove @lands_on(section, length, span.from)
  span
}

// No hair escapes the three zones, and none is in two of them.
pub proof fn zones_share_out_the_hair(length: Size) {
  claim Zone.roots.bounds(length).0 == 0
  claim Zone.roots.bounds(length).1 == Zone.middle.bounds(length).0
  claim Zone.middle.bounds(length).1 == Zone.ends.bounds(length).0
  claim Zone.ends.bounds(length).1 == length
  claim every zone: Zone { zone.bounds(length).0 <= zone.bounds(length).1 }
}

// Returns a treatment's name as it's kept, or none if it isn't one word.
pub fn treatment_name(typed: Str) -> Text? {
  name = unicode.name_key(typed)
  is_word = name.char_list().all(c => {
    not (c is ':' | '@' | ',' or c.is_space() or c.is_unsafe_to_print())
  })

  if is_word and not name.is_empty() { name } else { none }
}

pub fn parse_length(text: Str) -> Length? { Length.of(try text.parse_digits(10)) }

// Reads a list such as "crown,front", and puts it in the usual order.
pub fn parse_sections(text: Str) -> List<Section>? {
  var named = List<Section>()
  for name in text.split(',') { named.push(try Section.from_name(name)) }
  Section.all.filter(section => named.has(section))
}

fn parse_placement(text: Str) -> Placement? {
  if text == "all" { return :zones(:roots, :ends) }
  (start, rest) = text.cut('-')
  end = rest else start
  if Zone.from_name(start) is some(first) {
    last = try Zone.from_name(end)
    return if Int(first) <= Int(last) { :zones(first, last) } else { none }
  }

  from = try parse_length(start)
  to = try parse_length(end)
  if from < to { :exactly(from, to) } else { none }
}

fn placement_text(placement: Placement) -> Text {
  match placement {
    :zones(:roots, :ends) => "all"
    :zones(first, last) if first == last => first.name
    :zones(first, last) => "{first.name}-{last.name}"
    :exactly(from, to) => "{from}-{to}"
  }
}

pub Service is Shown {
  fn text(self) -> Text {
    whole_head = "{@treatment}:{placement_text(@placement)}"
    if @sections == Section.all { return whole_head }
    "{whole_head}@{@sections.map(section => section.name).join(",")}"
  }
}

pub Service is FromText {
  misfit = "must be like dye, dye:roots, dye:middle-ends or dye:0-45@front,crown"

  fn read(text: Str) -> Service? {
    (what, sections) = text.cut('@')
    (treatment, placement) = what.cut(':')
    Service {
      treatment: try treatment_name(treatment),
      placement: try parse_placement(placement else "all"),
      sections: if sections is some(names) { try parse_sections(names) } else { copy Section.all },
    }
  }
}
