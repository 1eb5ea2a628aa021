// Says where a line of a name may end.
import ./font { Glyph }

// What's between a glyph and the next, from the best place to break to the worst.
pub type Seam =
  | word_end   // a space, or after a hyphen or dash and its closing marks
  | piece_end  // after a mark that joins words, such as a slash
  | decimal    // after the point or comma in a number that has a minus sign
  | inner      // anywhere else in a word
  | bond       // between a minus sign and what it's for, or a dash and its closing marks

// Signs are printed by the careful rules. The rough ones only set the name in a rehearsal, which
// decides the gags' details. They mustn't change, or the pictures of names with a `|` would too.
pub type Rules = careful | rough

// The seam after each glyph of some text that has no spaces.
pub fn seams(glyphs: [Glyph], rules: Rules) -> List<Seam> {
  match rules {
    :careful => careful_seams(glyphs)
    :rough => List.filled_by(glyphs.size, at => {
      if at == glyphs.size - 1 or (at > 0 and glyphs[at].is_dash()) {
        Seam.word_end
      } else {
        :inner
      }
    })
  }
}

// Whether each glyph is a minus sign.
fn minus_signs(glyphs: [Glyph]) -> List<Bool> {
  first = glyphs.find_where(glyph => glyph.is_letter_or_digit()) else glyphs.size
  List.filled_by(
    glyphs.size,
    at => glyphs[at].is_dash() and (at < first or glyphs[at - 1].is_one_of("(/:=")),
  )
}

fn is_closing_mark(glyphs: [Glyph], at: Int) -> Bool {
  if glyphs[at].is_one_of(",.:;!?)/") { return true }
  glyphs[at].is_one_of("'\"")
    and not (glyphs.get(at + 1) is some(next) and next.is_letter_or_digit())
}

// Whether this glyph, which isn't the last, is a mark that joins two pieces of a word.
fn ends_piece_at(glyphs: [Glyph], at: Int, is_minus: [Bool]) -> Bool {
  glyphs[at].is_one_of("/+&·,.:;_")
    and not is_closing_mark(glyphs, at + 1)
    and not (at > 0 and is_minus[at - 1])
}

// Keeps each minus sign with all of its number, as in "-.5", "-$5" and "-1,000".
fn hold_numbers(edit found: List<Seam>, glyphs: [Glyph], is_minus: [Bool]) {
  var sign: Int? = none  // the first since the last letter or digit
  var is_in_number = false
  for at, glyph in glyphs {
    if is_minus[at] and sign is none { sign = at }
    if not glyph.is_digit() and not glyph.is_one_of(".,") { is_in_number = false }
    if not glyph.is_letter_or_digit() { continue }

    if sign.take() is some(start) and glyph.is_digit() {
      for mark in start..at { found[mark] = :bond }
      is_in_number = true
    } else if is_in_number and found[at - 1] == :piece_end {
      found[at - 1] = :decimal
    }
  }
}

fn careful_seams(glyphs: [Glyph]) -> List<Seam> {
  is_minus = minus_signs(glyphs)
  var found = List<Seam>()
  var dash: Int? = none  // the one that this glyph is, or is a closing mark of
  for at in 0..glyphs.size - 1 {
    if glyphs[at].is_dash() { dash = at } else if not is_closing_mark(glyphs, at) { dash = none }

    is_bond = is_minus[at] or (dash is not none and is_closing_mark(glyphs, at + 1))
    if is_bond {
      found.push(:bond)
    } else if dash is some(start) and not is_minus[start] {
      found.push(:word_end)
    } else {
      found.push(if ends_piece_at(glyphs, at, is_minus) { :piece_end } else { :inner })
    }
  }

  found.push(:word_end)
  hold_numbers(edit found, glyphs, is_minus)
  found
}
