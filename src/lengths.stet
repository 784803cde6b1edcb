// Lengths as they're typed: 300 for the whole head, or left,right=250 for some sections.
import ./head { Lengths }
import ./services { Length, Section }

// With no sections, it's for the whole head.
pub data TypedLength { sections: List<Section>, mm: Length }

pub TypedLength is Shown {
  fn text(self) -> Text {
    if @sections.is_empty() { return "{@mm}" }
    "{@sections.map(section => section.name).join(",")}={@mm}"
  }
}

pub TypedLength is FromText {
  misfit = "must be whole millimeters up to 10000, like 300 or left,right=250 (the sections are front, crown, left, right, back and nape)"

  fn read(text: Str) -> TypedLength? {
    (names, some(mm)) = text.cut('=')
      else return TypedLength { sections: [], mm: try services.parse_length(text) }

    TypedLength { sections: try services.parse_sections(names), mm: try services.parse_length(mm) }
  }
}

// Whether this is the last of the lengths that name the section, or if there's none, the last of
// those for the whole head.
spec fn wins(typed: [TypedLength], at: Int, section: Section) -> Bool {
  0 <= at < typed.size
    and if typed[at].sections.has(section) {
      every later in at + 1..typed.size { not typed[later].sections.has(section) }
    } else {
      typed[at].sections.is_empty()
        and (every other in typed { not other.sections.has(section) })
        and every later in at + 1..typed.size { not typed[later].sections.is_empty() }
    }
}

spec fn is_chosen(typed: [TypedLength], section: Section, mm: Length?) -> Bool {
  (every at, length in typed {
    if wins(typed, at, section) { mm == length.mm }
  })
    and (mm is none
      or any length in typed { length.sections.is_empty() or length.sections.has(section) })
}

// A section's own length wins over the whole head's, whichever was typed first.
pub fn by_section(typed: [TypedLength]) -> Lengths {
  claim every section: Section { is_chosen(typed, section, result.get(section)) }

  var lengths: Lengths = Map()
  for done, section in Section.all {
    invariant every each: Section {
      if Int(each) < done {
        is_chosen(typed, each, lengths.get(each))
      } else {
        not lengths.has(each)
      }
    }

    chosen = typed.last_where(length => length.sections.has(section))
      else typed.last_where(length => length.sections.is_empty())
      else continue
    lengths[section] = chosen.mm
  }

  lengths
}
