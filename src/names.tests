import ./helpers { stocked }
import ./refusals { Refused }
import ./salon { Client, Salon }

// All of Unicode's white space, and the characters that a name is compared without.
const spaces = "\t\n\u{b}\u{c}\r \u{85}\u{a0}\u{1680}\u{2000}\u{2001}\u{2002}\u{2003}\u{2004}\u{2005}\u{2006}\u{2007}\u{2008}\u{2009}\u{200a}\u{2028}\u{2029}\u{202f}\u{205f}\u{3000}"
const unseen = "\u{ad}\u{200b}\u{200c}\u{200d}\u{2060}\u{feff}"

test "each space parts a name's words, and each unseen character is passed over" {
  kept = stocked([], clients: ["Zoé Lee", "ZoéLee"])
  for c in spaces.chars { expect kept.client("{c}Zoé{c}{c}Lee{c}").name == "Zoé Lee" }
  for c in unseen.chars {
    expect kept.client("{c} Zoé {c} Lee {c}").name == "Zoé Lee"
    expect kept.client("Zoe{c}\u{301}{c}Lee").name == "ZoéLee"
  }
}

table Piece         | typed: Str | seen: Str {
  small             | "a"        | "a"
  capital           | "A"        | "a"
  hyphen            | "-"        | "-"
  space             | " "        | " "
  no_break_space    | "\u{a0}"   | " "
  wide_space        | "\u{3000}" | " "
  soft_hyphen       | "\u{ad}"   | ""
  zero_width        | "\u{200b}" | ""
  apostrophe        | "'"        | "'"
  left_quote        | "‘"        | "'"
  right_quote       | "’"        | "'"
  letter_apostrophe | "ʼ"        | "'"
  small_i           | "i"        | "i"
  dotless_i         | "ı"        | "i"
  capital_i         | "I"        | "i"
  dotted_capital_i  | "İ"        | "i"
  i_and_dot         | "i\u{307}" | "i"
}

type Spelling = List<Piece> where it.size <= 4

fn typed(name: [Piece]) -> Text { name.map(piece => piece.typed).join("") }

fn seen(name: [Piece]) -> Text {
  name.map(piece => piece.seen).join("").words().list().join(" ")
}

// The same name, with each piece swapped for the one after it that looks the same.
fn respelled(name: [Piece]) -> List<Piece> {
  name.map(piece => {
    alike = Piece.all.filter(other => other.seen == piece.seen)
    alike.first_where(other => Int(other) > Int(piece)) else alike[0]
  })
}

test "two names are one client just when they look the same" (names: List<Spelling>) {
  var kept = Salon.empty(), model = Map<Text, Text>()
  for name in names + names.map(name => respelled(name)) {
    if model.get(seen(name)) is some(added) {
      expect kept.client(typed(name)).name == added
      expect kept.add_client(typed(name)) fails Refused { .. }
    } else if seen(name).is_empty() {
      expect kept.add_client(typed(name)) fails Refused { .. }
    } else {
      expect kept.client(typed(name)) fails Refused { .. }
      model[seen(name)] = kept.add_client(typed(name))
    }
  }
}

// Earlier versions only overlooked case, white space at the ends, and repeats of an ASCII space.
fn earlier_key(name: Str) -> Text { unicode.lower(unicode.trim(name).words().list().join(" ")) }

test "a spelling that reached a client before still reaches her" (names: List<Spelling>) {
  var saved = List<Client>()
  for name in names {
    key = earlier_key(typed(name))
    if not key.is_empty() and saved.all(client => earlier_key(client.name) != key) {
      saved.push(Client { name: typed(name) })
    }
  }

  kept = salon.with_saved_clients(saved)
  for name in names {
    if saved.first_where(client => earlier_key(client.name) == earlier_key(typed(name)))
        is some(her) {
      expect kept.client(typed(name)).name == her.name
    }
  }
}

// Later ones overlooked any kind of space, and the unseen characters.
fn spaced_key(name: [Piece]) -> Text {
  spaced = name.map(piece => if piece.seen.is_blank() { piece.seen } else { piece.typed }).join("")
  earlier_key(spaced)
}

test "a saved twin keeps the spellings that reached her, and any other reaches the first" (
  name: Spelling,
  first: Piece,
) {
  twins = [name + [first, Piece.small], name + respelled([first]) + [Piece.small]]
  if spaced_key(twins[0]) == spaced_key(twins[1]) { return }
  kept = salon.with_saved_clients(twins.map(twin => Client { name: typed(twin) }))
  for piece in Piece.all {
    asked = name + [piece, Piece.zero_width, Piece.capital]
    meant = twins.first_where(twin => spaced_key(twin) == spaced_key(asked))
      else twins.first_where(twin => seen(twin) == seen(asked))
    if meant is some(twin) {
      expect kept.client(typed(asked)).name == typed(twin)
    } else {
      expect kept.client(typed(asked)) fails Refused { .. }
    }
  }
}

// Turkish pairs i with İ, and ı with I.
fn cases_of(name: Str) -> List<Text> {
  [
    unicode.upper(name),
    unicode.lower(name),
    unicode.upper(name.replace("i", "İ")),
    unicode.lower(name.replace("İ", "i").replace("I", "ı")),
  ]
}

test "any letter finds the same client and treatment in either case" {
  accent = each("", "\u{301}", "\u{307}", "\u{323}")
  for code in 0..0x20000 {
    letter = Char.of(u32(code)) else continue
    if not unicode.is_upper(letter) and not unicode.is_lower(letter) { continue }
    name = "{letter}{accent}"
    var kept = Salon.empty()
    _ = kept.add_client(name)
    kept.add_treatment(name)

    // A Greek iota subscript has to go last, or in capitals it would take its letter's accent.
    is_reordered = not accent.is_empty() and unicode.nfd(name).contains("\u{345}")
    for recased in cases_of(if is_reordered { unicode.nfd(name) } else { name }) {
      expect kept.client(recased).name == name
      kept.add_treatment(recased)
      expect kept.treatments == [unicode.name_key(name)]
    }
  }
}

test "an accent still tells two names apart" {
  var kept = Salon.empty()
  for name in ["Ina", "Ína", "Ịna", "Iṅa", "Ìna"] {
    _ = kept.add_client(name)
    kept.add_treatment(name)
  }

  expect kept.treatments.size == 5
}
