// What it means for a text to say something, and why putting texts together doesn't lose it. Only
// claims use this.

// Whether one of the text's lines ends with these words.
pub spec fn says(text: [u8], words: [u8]) -> Bool { text.contains(words + ['\n']) }

// Whether the words are on one line, and begin with an ASCII character.
pub spec fn is_one_line(words: [u8]) -> Bool {
  words.size > 0 and words[0] < 128 and not words.has('\n') and not words.has('\r')
}

// Whether a text says all that another does.
pub spec fn says_all(text: [u8], part: [u8]) -> Bool {
  opaque

  every words: [u8] {
    if is_one_line(words) and says(part, words) { says(text, words) }
  }
}

// The same, for just these words.
pub spec fn keeps(text: [u8], part: [u8], words: [u8]) -> Bool {
  if is_one_line(words) and says(part, words) { says(text, words) }
}

pub proof fn join_says_all(pieces: [[u8]], between: [u8]) {
  claim every piece in pieces { says_all(pieces.join(between), piece) }
}

// Words that are followed by a line break end one of the lines.
proof fn some_line_ends_with(text: [u8], words: [u8], at: Int) {
  require is_one_line(words), appears_at(text, words + ['\n'], at)
  decreases text.size
  claim any line in text.line_list() { line.ends_with(words) }

  end = text.find_or_end('\n')
  if end < at { some_line_ends_with(text[end + 1..], words, at - end - 1) }
}

pub proof fn lines_keep_words(text: Str, words: [u8]) {
  require is_one_line(words), says(text, words)
  claim any line in text.lines() { line.ends_with(words) }

  prove every at in 0..=text.size {
    if appears_at(text, words + ['\n'], at) {
      any line in text.bytes.line_list() { line.ends_with(words) }
    }
  } by {
    some_line_ends_with(text, words, at)
  }
}
