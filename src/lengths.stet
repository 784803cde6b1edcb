// Lengths as they're typed: 300 for the whole head, or left,right=250 for some sections.
import ./head { Lengths }
import ./services { Length, Section }

// With no sections, it's for the whole head.
pub data TypedLength { sections: List<Section>, mm: Length }

pub TypedLength is Shown {
  fn text(self) -> Text {
    if @sections.is_empty() { return "{@mm}" }
    "{@sections.map(section => section.name).join(",")}={@mm}"
  }
}

pub TypedLength is FromText {
  misfit = "must be whole millimeters up to 10000, like 300 or left,right=250 (the sections are front, crown, left, right, back and nape)"

  fn read(text: Str) -> TypedLength? {
    (names, some(mm)) = text.cut('=')
      else return TypedLength { sections: [], mm: try services.parse_length(text) }

    TypedLength { sections: try services.parse_sections(names), mm: try services.parse_length(mm) }
  }
}

// A section's own length wins over the whole head's, whichever was typed first.
pub fn by_section(typed: [TypedLength]) -> Lengths {
  var lengths: Lengths = Map()
  for section in Section.all {
    chosen = typed.last_where(length => length.sections.has(section))
      else typed.last_where(length => length.sections.is_empty())
      else continue
    lengths[section] = chosen.mm
  }

  lengths
}
