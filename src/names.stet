// When two spellings are the name of one client, or of one treatment.
//
// A saved file may have twins: two names that match now, but didn't when they were added. So the
// closest spelling always wins, and each twin can still be reached.
import unicode

pub fn is_printable(text: Str) -> Bool { text.char_list().all(c => not c.is_unsafe_to_print()) }

// The soft hyphen and the zero-width characters that come along when a name is pasted.
pub fn is_unseen(c: Char) -> Bool {
  c is '\u{ad}' | '\u{200b}'..='\u{200d}' | '\u{2060}' | '\u{feff}'
}

fn is_curly_apostrophe(c: Char) -> Bool { c is '\u{2018}' | '\u{2019}' | '\u{2bc}' }

pub fn single_spaced(name: Str) -> Text { unicode.trim(name).words().list().join(" ") }

// Makes i, ı and an i with a dot above the same letter, in a key from unicode.name_key. That has
// already made I and İ into the first and the last of those.
fn with_plain_i(key: Str) -> Text {
  if key.is_ascii() { return key }

  // Taking the accents apart finds the dot even where another accent has come before it.
  var plain = "", is_on_i = false
  for c in unicode.nfd(key).chars {
    if unicode.category(c) != :nonspacing_mark { is_on_i = c is 'i' | 'ı' }
    if not (is_on_i and c == '\u{307}') {
      plain.push_char(if c == 'ı' { 'i' } else { c })
    }
  }

  unicode.nfc(plain)
}

// Overlooks case, white space at the ends, and repeats of an ASCII space.
fn spelling_key(name: Str) -> Text { unicode.name_key(single_spaced(name)) }

// Also overlooks the kind of space, and the unseen characters.
fn visible_key(name: Str) -> Text {
  seen = unicode.split_where(name, is_unseen).join("")
  unicode.name_key(unicode.words(seen).join(" "))
}

// Also overlooks the kind of i and of apostrophe. Names with the same key are one client's.
pub fn client_key(name: Str) -> Text {
  unicode.split_where(with_plain_i(visible_key(name)), is_curly_apostrophe).join("'")
}

pub spec fn are_one_client(name: Str, other: Str) -> Bool {
  client_key(name) == client_key(other) or spelling_key(name) == spelling_key(other)
}

// Returns the position of the known name that's closest to a typed one, if any matches.
pub fn closest_client(known: [Str], typed: Str) -> Int? {
  spelling = spelling_key(typed)
  visible = visible_key(typed)
  key = client_key(typed)
  known.find_where(name => spelling_key(name) == spelling)
    else known.find_where(name => visible_key(name) == visible)
    else known.find_where(name => client_key(name) == key)
}

// A typed treatment's name in lower case, with each i as the closest known one has it, if any
// matches.
pub fn closest_treatment(known: [Text], typed: Str) -> Text {
  name = unicode.name_key(typed)
  spellings = known.map(other => unicode.name_key(other))
  if spellings.has(name) { return name }
  key = with_plain_i(name)
  spellings.first_where(other => with_plain_i(other) == key) else name
}
