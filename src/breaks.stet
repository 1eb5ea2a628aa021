// Says where a line of a name may end.
import ./font { Glyph }

// What's between a glyph and the next, from the best place to break to the worst.
pub type Seam =
  | word_end  // a space, or after a hyphen or dash
  | inner     // anywhere else in a word
  | bond      // after a minus sign

// No sign is printed by the rough rules, but a chase is rehearsed by them, and its gags' details
// depend on where the letters were. So changing them would change the pictures of names that have a
// `|`.
pub type Rules = careful | rough

// The seam after each glyph of some text that has no spaces.
pub fn seams(glyphs: [Glyph], rules: Rules) -> List<Seam> {
  match rules {
    :careful => careful_seams(glyphs)
    :rough => List.filled_by(glyphs.size, at => {
      if at == glyphs.size - 1 or (at > 0 and glyphs[at].is_dash()) {
        Seam.word_end
      } else {
        :inner
      }
    })
  }
}

fn careful_seams(glyphs: [Glyph]) -> List<Seam> {
  var found = List<Seam>(), has_begun = false
  for at, glyph in glyphs {
    is_minus = glyph.is_dash() and (not has_begun or glyphs[at - 1].is_one_of("(/:="))
    if glyph.is_letter_or_digit() { has_begun = true }

    found.push(
      if at == glyphs.size - 1 {
        :word_end
      } else if is_minus {
        :bond
      } else if glyph.is_dash() {
        :word_end
      } else {
        :inner
      }
    )
  }

  found
}
