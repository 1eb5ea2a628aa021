// A pasted name or motto can bring characters that its owner can't see, and so can't remove.

table is_dropped(character: Char) -> Bool {
  '\u{ad}'                 => true  // the soft hyphen
  '\u{200b}'..='\u{200f}'  => true  // the zero-width space, joiners and marks of direction
  '\u{202a}'..='\u{202c}'  => true  // the start and end of text with its own direction
  '\u{2060}' or '\u{feff}' => true  // the word joiner and the byte-order mark
  '\u{fe0e}' or '\u{fe0f}' => true  // the choice of text or emoji
  else                     => false
}

// The text as it would be typed.
pub fn cleaned(text: Str) -> Text {
  // Every other character is kept, in order, so it can't matter where the dropped ones were.
  claim result.char_list() == text.char_list().filter(character => not is_dropped(character))

  var kept = ""
  for character in text.chars {
    if not is_dropped(character) { kept.push_char(character) }
  }

  kept
}
