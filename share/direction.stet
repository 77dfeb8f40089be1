// Keeps a name or a description to its own direction. Left loose in an English sentence, Arabic
// takes the numbers and the punctuation beside it for its own, and draws them from right to left.
import unicode

// The name as it goes into a sentence. Most names can move nothing, and are left as they are. In
// markup, draw a `Name` instead, so that whoever copies it gets no marks with it.
pub fn isolated(name: Str) -> Text {
  if can_reorder(name) { "\u{2068}{contained(name)}\u{2069}" } else { name }
}

// One line of a name, which reads in the direction of the whole.
pub fn isolated_line(line: Str, name: Str) -> Text {
  if not can_reorder(name) { return line }
  (_, letters) = unicode.split_prefix_where(name, it => not unicode.is_letter(it))
  mark = if can_reorder(unicode.first_graphemes(letters, 1)) { "\u{200f}" } else { "\u{200e}" }
  isolated("{mark}{line}")
}

// The name without whatever would end its isolation early, or keep that from ending.
pub fn contained(name: Str) -> Text {
  var kept = ""
  for letter in name.chars {
    match letter {
      '\u{2066}'..='\u{2069}' => {}
      '\n' | '\r' | '\u{1c}'..='\u{1e}' | '\u{85}' | '\u{2029}' => kept.add(" ")
      else => kept.push_char(letter)
    }
  }

  kept
}

fn can_reorder(name: Str) -> Bool {
  for letter in name.chars {
    match letter {
      // The blocks that Unicode keeps for scripts that run from right to left.
      '\u{590}'..='\u{8ff}' | '\u{fb1d}'..='\u{fdff}' | '\u{fe70}'..='\u{fefc}' => return true
      '\u{10800}'..='\u{10fff}' | '\u{1e800}'..='\u{1efff}' => return true

      // The marks that set a direction.
      '\u{200f}' | '\u{202a}'..='\u{202e}' | '\u{2066}'..='\u{2069}' => return true
      else => {}
    }
  }

  false
}
