// Finds Arabic that's left loose in a sentence, where it would reorder whatever is beside it.

// The Arabic letters that aren't between U+2066, U+2067 or U+2068 and the U+2069 that closes it.
pub fn loose_arabic(text: Str) -> Text {
  var loose = "", depth = 0
  for letter in text.chars {
    match letter {
      '\u{2066}'..='\u{2068}' => depth += 1
      '\u{2069}' => depth = max(0, depth - 1)
      '\u{600}'..='\u{6ff}' if depth == 0 => loose.push_char(letter)
      else => {}
    }
  }

  loose
}

// What a person reads of it.
pub fn without_marks(text: Str) -> Text { text.replace("\u{2068}", "").replace("\u{2069}", "") }

expect loose_arabic("أ \u{2068}ب\u{2069}, ج") == "أج"
