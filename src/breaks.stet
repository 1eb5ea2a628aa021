// Says where a line of a name may end.
import ./font { Glyph }

// What's between a glyph and the next, from the best place to break to the worst.
pub type Seam =
  | word_end  // a space, or after a hyphen or dash and its closing marks
  | inner     // anywhere else in a word
  | bond      // after a minus sign, or between a dash and its closing marks

// No sign is printed by the rough rules, but a chase is rehearsed by them, and its gags' details
// depend on where the letters were. So changing them would change the pictures of names that have a
// `|`.
pub type Rules = careful | rough

// The seam after each glyph of some text that has no spaces.
pub fn seams(glyphs: [Glyph], rules: Rules) -> List<Seam> {
  match rules {
    :careful => careful_seams(glyphs)
    :rough => List.filled_by(glyphs.size, at => {
      if at == glyphs.size - 1 or (at > 0 and glyphs[at].is_dash()) {
        Seam.word_end
      } else {
        :inner
      }
    })
  }
}

// Whether each glyph is a minus sign.
fn minus_signs(glyphs: [Glyph]) -> List<Bool> {
  first = glyphs.find_where(glyph => glyph.is_letter_or_digit()) else glyphs.size
  List.filled_by(
    glyphs.size,
    at => glyphs[at].is_dash() and (at < first or glyphs[at - 1].is_one_of("(/:=")),
  )
}

fn is_closing_mark(glyphs: [Glyph], at: Int) -> Bool {
  if glyphs[at].is_one_of(",.:;!?)/") { return true }
  glyphs[at].is_one_of("'\"")
    and not (glyphs.get(at + 1) is some(next) and next.is_letter_or_digit())
}

fn careful_seams(glyphs: [Glyph]) -> List<Seam> {
  is_minus = minus_signs(glyphs)
  var found = List<Seam>()
  var dash: Int? = none  // the one that this glyph is, or is a closing mark of
  for at, glyph in glyphs {
    if glyph.is_dash() { dash = at } else if not is_closing_mark(glyphs, at) { dash = none }

    found.push(
      if at == glyphs.size - 1 {
        :word_end
      } else if is_minus[at] or (dash is not none and is_closing_mark(glyphs, at + 1)) {
        :bond
      } else if dash is some(start) and not is_minus[start] {
        :word_end
      } else {
        :inner
      }
    )
  }

  found
}
