// Draws a section's hair from the scalp, on the left, to the tip.
import unicode
import ./growth { Margin }
import ./rules { Contact, Rule, SectionPlan }
import ./strand { Band, Mark, Span, Strand }

const max_columns = 50
const columns_per_tick = 10

// The strand gets darker with each layer on it.
const shades: [Str; 5] = ["·", "░", "▒", "▓", "█"]

pub fn legend(margin: Margin) -> Text {
  "Scalp on the left. Strand: · untreated, ░ ▒ ▓ █ 1 to 4+ layers. Plan: = clear, ! warning.\n"
    + if margin > 0 { "Margin {margin}%: ┄ may be there, ? may touch it.\n" } else { "" }
}

pub data Scale { mm_per_column: Size } where mm_per_column > 0

// All of a client's sections share a scale, so that their lengths can be compared.
pub fn Scale.fitting(lengths: [Size]) -> Scale {
  Scale { mm_per_column: max((lengths.max() else 0).ceil_div(max_columns), 1) }
}

// Every column with any of the span in it, so that the thinnest band still shows.
fn Scale.columns(self, span: Span) -> (Size, Size) {
  (span.from / @mm_per_column, span.to.ceil_div(@mm_per_column))
}

fn Scale.paint(self, edit cells: [Text], span: Span, ink: Str) {
  (first, end) = @columns(span)
  for column in first..end { cells[column] = ink }
}

fn Scale.ruler(self, width: Size) -> Text {
  var ruler = ""
  for column in 0..width by columns_per_tick {
    ruler = "{ruler.pad_end(column)}{column * @mm_per_column}"
  }

  ruler
}

fn Scale.strand_row(self, bands: [Band], width: Size) -> List<Text> {
  var depths = List.filled(width, 0)
  for band in bands {
    (first, end) = @columns(band.span)
    for column in first..end { depths[column] = max(depths[column], band.layers.size) }
  }

  ["strand", depths.map(depth => shades[min(depth, shades.size - 1)]).join("")]
}

// Lists stretches of hair, joining those that run into each other.
pub fn list_stretches(stretches: [(Int, Int)]) -> Text {
  var joined = List<(Int, Int)>()
  for (from, to) in stretches.sorted() {
    if edit joined.last() is some(last) and from <= last.1 {
      last.1 = max(last.1, to)
    } else {
      joined.push((from, to))
    }
  }

  joined
    .map(((from, to)) => {
      if from == to { "edge to edge at {from} mm" } else { "{from}-{to} mm" }
    })
    .join(", ")
}

fn extent(marks: [Mark]) -> Text {
  list_stretches(marks.map(mark => (mark.span.from, mark.span.to)))
}

fn by_treatment(marks: [Mark]) -> Map<Text, List<Mark>> {
  var groups = Map<Text, List<Mark>>()
  for mark in marks { groups.get_or_insert(mark.layer.treatment, []).push(mark) }
  groups
}

fn Scale.cells(self, marks: [Mark], width: Size, ink: Str) -> List<Text> {
  var cells = List<Text>.filled(width, " ")
  for mark in marks { @paint(edit cells, mark.span, ink) }
  cells
}

fn Scale.treatment_row(
  self,
  treatment: Str,
  marks: [Mark],
  reaches: [Mark],
  width: Size,
) -> List<Text> {
  var cells = @cells(reaches, width, "┄")
  for mark in marks { @paint(edit cells, mark.span, "━") }
  (expected, possible) = (extent(marks), extent(reaches))
  places = if possible == expected { expected } else { "{expected} (maybe {possible})" }
  [treatment, cells.join(""), places.trim()]
}

fn Scale.paint_contacts(self, edit cells: [Text], contacts: [Contact], ink: Str) {
  for contact in contacts {
    // An edge has no width, so the millimeters on both sides of it are marked. Both exist, since
    // the two marks that meet there have them.
    beside = if contact.from == contact.to { 1 } else { 0 }
    @paint(edit cells, Span { from: contact.from - beside, to: contact.to + beside }, ink)
  }
}

fn Scale.plan_row(
  self,
  plan: SectionPlan,
  treatment: Str,
  marks: [Mark],
  salon_rules: [Rule],
  width: Size,
) -> List<Text> {
  var cells = @cells(marks, width, "=")
  about = salon_rules.filter(rule => rule.planned == treatment)
  @paint_contacts(edit cells, about.flat_map(rule => rule.possible_contacts_in(plan)), "?")
  @paint_contacts(edit cells, about.flat_map(rule => rule.contacts_in(plan)), "!")
  ["plan {treatment}", cells.join(""), extent(marks)]
}

// Has a row for the whole strand, one for each treatment that may be on it, and one for each that's
// planned.
pub fn draw(plan: SectionPlan, salon_rules: [Rule], scale: Scale) -> Text {
  hair = plan.hair
  if hair.length == 0 { return "no hair\n" }
  width = hair.length.ceil_div(scale.mm_per_column)
  var rows = List<List<Text>>()
  rows.push(["mm", scale.ruler(width)])
  rows.push(scale.strand_row(hair.bands(), width) + ["{hair.length} mm long"])

  // Every mark lies within its reach, so this leaves none out.
  for treatment, reaches in by_treatment(plan.reaches.marks) {
    marks = hair.marks.filter(mark => mark.layer.treatment == treatment)
    rows.push(scale.treatment_row(treatment, marks, reaches, width))
  }

  for treatment, marks in by_treatment(plan.planned) {
    rows.push(scale.plan_row(plan, treatment, marks, salon_rules, width))
  }

  unicode.format_table(rows, [])
}
