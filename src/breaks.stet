// Says where a line of a name may end, by the rules in NOTES.md. `seams` says what's between each
// glyph and the next, `allowed` finds the seams that can end a line, and `best` picks among those.
import ./font { Glyph }

// What's between a glyph and the next. A line may always end at a seam of rank 0. It may end at a
// higher rank only where the lower ones leave a stretch that's too long for any line.
pub table Seam | rank: Int | is_inside_piece: Bool {
  space        | 0         | false  // or the end of the text
  word_end     | 0         | false  // after a hyphen or dash and its closing marks
  piece_end    | 1         | false  // after a mark that joins words, such as a slash
  decimal      | 2         | true  // after the point or comma in a number that has a minus sign
  inner        | 3         | true  // anywhere else in a word
  bond         | 4         | true  // between a minus sign and what it's for, or a dash and its closing marks
}

// Whether each glyph is a minus sign.
fn minus_signs(glyphs: [Glyph]) -> List<Bool> {
  first = glyphs.find_where(glyph => glyph.is_letter_or_digit()) else glyphs.size
  List.filled_by(
    glyphs.size,
    at => glyphs[at].is_dash() and (at < first or glyphs[at - 1].is_one_of("(/:=")),
  )
}

fn is_closing_mark(glyphs: [Glyph], at: Int) -> Bool {
  if glyphs[at].is_one_of(",.:;!?)/") { return true }
  glyphs[at].is_one_of("'\"")
    and not (glyphs.get(at + 1) is some(next) and next.is_letter_or_digit())
}

// For each glyph, the dash that it is, or that it's a closing mark of.
fn dashes(glyphs: [Glyph]) -> List<Int?> {
  var found = List<Int?>(), dash: Int? = none
  for at, glyph in glyphs {
    if glyph.is_dash() { dash = at } else if not is_closing_mark(glyphs, at) { dash = none }
    found.push(dash)
  }

  found
}

// Where a glyph is in a number that has a minus sign. In "-$1,000" the prefix is "-$".
type InNumber = outside | prefix | digits

fn signed_numbers(glyphs: [Glyph], is_minus: [Bool]) -> List<InNumber> {
  // Whether the next letter or digit after each glyph is a digit.
  var leads_to_digit = List.filled(glyphs.size, false)
  for at in reverse 1..glyphs.size {
    leads_to_digit[at - 1] = if glyphs[at].is_letter_or_digit() {
      glyphs[at].is_digit()
    } else {
      leads_to_digit[at]
    }
  }

  var found = List<InNumber>(), place = InNumber.outside
  for at, glyph in glyphs {
    place = match place {
      :prefix => if glyph.is_digit() { :digits } else { :prefix }
      :digits if glyph.is_digit() or glyph.is_one_of(".,") => :digits
      else => if is_minus[at] and leads_to_digit[at] { :prefix } else { :outside }
    }

    found.push(place)
  }

  found
}

// Whether this glyph, which isn't the last, is a mark that joins two pieces of a word.
fn ends_piece_at(glyphs: [Glyph], at: Int, is_minus: [Bool]) -> Bool {
  glyphs[at].is_one_of("/+&·,.:;_")
    and not is_closing_mark(glyphs, at + 1)
    and not (at > 0 and is_minus[at - 1])
}

// The seam after each glyph of some text that has no spaces.
pub fn seams(glyphs: [Glyph]) -> List<Seam> {
  is_minus = minus_signs(glyphs)
  dash_of = dashes(glyphs)
  in_number = signed_numbers(glyphs, is_minus)

  // The first rule that applies decides the seam.
  List.filled_by(glyphs.size, at => {
    if at == glyphs.size - 1 { return Seam.space }

    // A minus sign stays with what follows it, and all the way to its number.
    if is_minus[at] or in_number[at] is :prefix { return :bond }

    // Closing marks stay with their dash. A word ends after them, unless it's a minus sign.
    if dash_of[at] is some(dash) {
      if is_closing_mark(glyphs, at + 1) { return :bond }
      if not is_minus[dash] { return :word_end }
    }

    if not ends_piece_at(glyphs, at, is_minus) { return :inner }

    // A minus sign keeps all of its number, if that can fit.
    if in_number[at] is :digits and glyphs[at + 1].is_digit() { :decimal } else { :piece_end }
  })
}

// A place where a line may end, which is just before the glyph `at`.
pub data Break { at: Size, seam: Seam }

// The breaks in a text that has these seams, in order. `is_too_long` says whether the glyphs from
// one place up to another are too long for any line.
pub fn allowed(text: [Seam], is_too_long: fn(Size, Size) -> Bool) -> List<Break> {
  breaks_between(0, text.size, 0, text, is_too_long)
}

// Cuts a stretch at the seams of this rank, and any part that's still too long at the next rank.
fn breaks_between(
  start: Size,
  end: Size,
  rank: Int,
  text: [Seam],
  is_too_long: fn(Size, Size) -> Bool,
) -> List<Break> {
  var found = List<Break>(), from = start
  for at in start + 1..=end {
    seam = text[at - 1]
    if seam.rank > rank { continue }

    if at - from > 1 and is_too_long(from, at) {
      found.append(breaks_between(from, at, rank + 1, text, is_too_long))
    } else {
      found.push(Break { at, seam })
    }

    from = at
  }

  found
}

// The index of the break that ends a line with room up to `limit`, or none if it reaches no break.
// The line takes as much as it can, but splits a piece only if that piece starts the line.
pub fn best(ahead: [Break], limit: Size) -> Size? {
  in_reach = ahead.find_where(one => one.at > limit) else ahead.size
  if in_reach == 0 { return none }
  ahead[..in_reach].find_last_where(one => not one.seam.is_inside_piece) else in_reach - 1
}
