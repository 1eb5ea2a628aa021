// Says where a line of a name may end.
import ./font { Glyph }

// What's between a glyph and the next, from the best place to break to the worst.
pub type Seam =
  | word_end   // a space, or after a hyphen or dash and its closing marks
  | piece_end  // after a mark that joins words, such as a slash
  | decimal    // after the point or comma in a number that has a minus sign
  | inner      // anywhere else in a word
  | bond       // between a minus sign and what it's for, or a dash and its closing marks

// Signs are printed by the careful rules. The rough ones only set the name in a rehearsal, which
// decides the gags' details. They mustn't change, or the pictures of names with a `|` would too.
pub type Rules = careful | rough

// The seam after each glyph of some text that has no spaces.
pub fn seams(glyphs: [Glyph], rules: Rules) -> List<Seam> {
  match rules {
    :careful => careful_seams(glyphs)
    :rough => List.filled_by(glyphs.size, at => {
      if at == glyphs.size - 1 or (at > 0 and glyphs[at].is_dash()) {
        Seam.word_end
      } else {
        :inner
      }
    })
  }
}

// Whether each glyph is a minus sign.
fn minus_signs(glyphs: [Glyph]) -> List<Bool> {
  first = glyphs.find_where(glyph => glyph.is_letter_or_digit()) else glyphs.size
  List.filled_by(
    glyphs.size,
    at => glyphs[at].is_dash() and (at < first or glyphs[at - 1].is_one_of("(/:=")),
  )
}

fn is_closing_mark(glyphs: [Glyph], at: Int) -> Bool {
  if glyphs[at].is_one_of(",.:;!?)/") { return true }
  glyphs[at].is_one_of("'\"")
    and not (glyphs.get(at + 1) is some(next) and next.is_letter_or_digit())
}

// For each glyph, the dash that it is, or that it's a closing mark of.
fn dashes(glyphs: [Glyph]) -> List<Int?> {
  var found = List<Int?>(), dash: Int? = none
  for at, glyph in glyphs {
    if glyph.is_dash() { dash = at } else if not is_closing_mark(glyphs, at) { dash = none }
    found.push(dash)
  }

  found
}

// Where a glyph is in a number that has a minus sign. In "-$1,000" the prefix is "-$".
type InNumber = outside | prefix | digits

fn signed_numbers(glyphs: [Glyph], is_minus: [Bool]) -> List<InNumber> {
  // Whether the next letter or digit after each glyph is a digit.
  var leads_to_digit = List.filled(glyphs.size, false)
  for at in reverse 1..glyphs.size {
    leads_to_digit[at - 1] = if glyphs[at].is_letter_or_digit() {
      glyphs[at].is_digit()
    } else {
      leads_to_digit[at]
    }
  }

  var found = List<InNumber>(), place = InNumber.outside
  for at, glyph in glyphs {
    place = match place {
      :prefix => if glyph.is_digit() { :digits } else { :prefix }
      :digits if glyph.is_digit() or glyph.is_one_of(".,") => :digits
      else => if is_minus[at] and leads_to_digit[at] { :prefix } else { :outside }
    }

    found.push(place)
  }

  found
}

// Whether this glyph, which isn't the last, is a mark that joins two pieces of a word.
fn ends_piece_at(glyphs: [Glyph], at: Int, is_minus: [Bool]) -> Bool {
  glyphs[at].is_one_of("/+&·,.:;_")
    and not is_closing_mark(glyphs, at + 1)
    and not (at > 0 and is_minus[at - 1])
}

fn careful_seams(glyphs: [Glyph]) -> List<Seam> {
  is_minus = minus_signs(glyphs)
  dash_of = dashes(glyphs)
  in_number = signed_numbers(glyphs, is_minus)

  // The first rule that applies decides the seam.
  List.filled_by(glyphs.size, at => {
    if at == glyphs.size - 1 { return Seam.word_end }

    // A minus sign stays with what follows it, and all the way to its number.
    if is_minus[at] or in_number[at] is :prefix { return :bond }

    // Closing marks stay with their dash. A word ends after them, unless it's a minus sign.
    if dash_of[at] is some(dash) {
      if is_closing_mark(glyphs, at + 1) { return :bond }
      if not is_minus[dash] { return :word_end }
    }

    if not ends_piece_at(glyphs, at, is_minus) { return :inner }

    // A minus sign keeps all of its number, if that can fit.
    if in_number[at] is :digits and glyphs[at + 1].is_digit() { :decimal } else { :piece_end }
  })
}
