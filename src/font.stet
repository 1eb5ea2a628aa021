// A fat alphabet, drawn with an oval pen so that it needs no font on the viewer's machine.
//
// Each line of alphabet.txt has a character, and then the strokes that its pen follows, split by
// "|". A capital runs from y = 0 to y = 10. A point marked "~" bends the stroke without being on
// it, and one marked "_" can take a serif. At one marked "*" the pen is thin, and at one marked "^"
// it's finer still. An accent is named by its code, and is drawn about x = 0.
import unicode
import ./geometry { Point, Rect, bezier, point }
import ./shape { Nib, Placement, Shape, pen_stroke, union }

const alphabet: [u8] = embed "alphabet.txt"

const pen = point(1.55, 1.12)
const thin_pen = point(0.95, 0.8)
const fine_pen = point(0.85, 0.62)
const serif_pen = point(0.9, 0.85)

// From the top of a capital's ink to the bottom.
pub const capital_height = 10 + 2 * pen.y

// The y that's halfway down a capital.
pub const middle = 5.0

pub data Style { has_serifs: Bool = false, slant: F64 = 0 }

pub const italic = 0.14

pub table Typeface | style: Style {
  plain            | Style {}
  serif            | Style { has_serifs: true }
  italic           | Style { slant: italic }
  serif_italic     | Style { has_serifs: true, slant: italic }
}

pub const styles = Typeface.all.map(typeface => typeface.style)

pub data Glyph { text: Text, strokes: List<List<Nib>> }

pub data NoGlyph { text: Text }

fn code_of(character: Char) -> Text { "U+{Int(character).hex(4).upper_ascii()}" }

pub fn NoGlyph.codes(self) -> Text { @text.chars.map(character => code_of(character)).join(" ") }

fn parse_point(word: Str) -> Point? {
  (x, y) = word.trim_chars(ascii_set("~_*^")).cut(',')
  point(try x.to_float(), try (try y).to_float())
}

fn add_stroke(edit strokes: List<List<Nib>>, source: Str, style: Style) {
  var nibs = List<Nib>(), control: Point? = none
  for word in source.words() {
    at = parse_point(word) else panic("alphabet.txt has a bad point")
    if word.starts_with("~") {
      control = at
      continue
    }

    radius = match word[0] {
      '*' => thin_pen
      '^' => fine_pen
      else => pen
    }

    if nibs.last() is some(from) {
      // Even a straight line gets several nibs, since the spacing of letters is measured on them.
      bend = control.take() else from.at.mix(at, 0.5)
      for step in 1..5 {
        part = F64(step) / 5
        nibs.push(Nib {
          at: bezier(from.at, bend, at, part),
          radius: from.radius.mix(radius, part),
        })
      }
    }

    nibs.push(Nib { at, radius })
    if style.has_serifs and word.starts_with("_") {
      edge = point(at.x, at.y + (at.y - 5).sign() * (pen.y - serif_pen.y))
      strokes.push([-1.5, 1.5].map(x => Nib { at: edge + point(x, 0), radius: serif_pen }))
    }
  }

  strokes.push(nibs)
}

fn drawn(key: Str, style: Style) -> Glyph? {
  source = alphabet.utf8() else panic("alphabet.txt is UTF-8")
  prefix = "{key} "
  line = try source.lines().first_where(each_line => each_line.starts_with(prefix))
  var strokes = List<List<Nib>>()
  for stroke in line.trim_prefix(prefix).split('|') { add_stroke(edit strokes, stroke, style) }
  Glyph { text: key, strokes }
}

// Typographers' marks that are carved like their plain versions.
table plain(character: Char) -> Char {
  '‘' or '’' or 'ʻ' or 'ʼ' or '`' => '\''
  '“' or '”' or '„'               => '"'
  '‐' or '–' or '—'               => '-'
  '•'                             => '·'
  else                            => character
}

// These are carved small, with their tops level with the capitals'.
fn is_raised_mark(text: Str) -> Bool { text is "º" | "ª" | "°" }

const horn = '\u{31b}'

// The glyph for one capital, digit or mark, with its accents.
fn glyph(grapheme: Str, style: Style) -> Glyph? {
  characters = unicode.nfd(grapheme).char_list()
  letter = "{plain(characters[0])}"
  body = try drawn(letter, style)
  if is_raised_mark(letter) and characters.size > 1 { return none }

  var strokes = body.strokes, stacked = 0.0, has_accent_below = false
  for number, accent in characters[1..] {
    // A horn is drawn as part of its letter, and the other accents are centered without it.
    if number == 0 and accent == horn {
      strokes = (try drawn(unicode.nfc("{letter}{horn}"), style)).strokes
      continue
    }

    mark = try drawn(code_of(accent), style)

    // A second accent above the letter goes on top of the first. Below, there's room for only one.
    is_above = mark.bounds().top < 0
    if not is_above and has_accent_below { return none }

    at = point(body.bounds().center().x, if is_above { -stacked } else { 0.0 })
    strokes.append(mark.placed(Placement { at }).strokes)
    if is_above { stacked += mark.bounds().height() } else { has_accent_below = true }
  }

  for edit stroke in strokes {
    for edit nib in stroke { nib.at.x += (5 - nib.at.y) * style.slant }
  }

  Glyph { text: unicode.nfc(grapheme), strokes }
}

// Whether a character reads the same in plain letters, as "ﬁ" does. One that's raised, lowered or
// framed doesn't: "1º" isn't "1O", and "10²" isn't "102".
fn has_plain_spelling(character: Char) -> Bool {
  match unicode.category(character) {
    :uppercase_letter | :lowercase_letter | :titlecase_letter => true
    :decimal_number | :letter_number => true
    :dash_punctuation | :other_punctuation | :currency_symbol => true
    else => character is '！'..='～' | '℅'
  }
}

fn spelled_out(typed: Str) -> Text {
  if typed == "´" { return "'" }   // People type this accent for an apostrophe.
  if typed == "ẞ" { return "SS" }  // This is how "ß" comes out in capitals.
  if typed.strip_prefix("№") is some(accents) { return "Nº{accents}" }
  if has_plain_spelling(typed.char_list()[0]) { unicode.nfkc(typed) } else { typed }
}

// The glyphs for a word, in capitals. One character may need several, as "ß" does.
pub fn glyphs(word: Str, style: Style) -> List<Glyph> {
  var found = List<Glyph>()
  for typed in unicode.graphemes(word) {
    for grapheme in unicode.graphemes(unicode.upper(spelled_out(typed))) {
      found.push(glyph(grapheme, style) else fail NoGlyph { text: typed })
    }
  }

  found
}

pub fn Glyph.nibs(self) -> List<Nib> { @strokes.flat_map(stroke => stroke) }
pub fn Glyph.shape(self) -> Shape { union(@strokes.map(stroke => pen_stroke(stroke))) }

pub fn Glyph.is_raised(self) -> Bool { is_raised_mark(@text) }

// This goes by what's carved, since Unicode calls º, ª and some apostrophes letters.
pub fn Glyph.is_letter_or_digit(self) -> Bool {
  if @is_raised() { return false }
  @text.char_list().any(character => unicode.is_letter(plain(character)) or character.is_digit())
}

// A typographer's mark counts as the plain one that it's carved like.
pub fn Glyph.is_one_of(self, marks: Str) -> Bool {
  marks.char_list().has(plain(@text.char_list()[0]))
}

pub fn Glyph.is_dash(self) -> Bool { @is_one_of("-") }
pub fn Glyph.is_digit(self) -> Bool { @is_one_of("0123456789") }

pub fn Glyph.bounds(self) -> Rect {
  Rect.enclosing(@strokes, stroke => Rect.enclosing(stroke, nib => nib.bounds()))
}

pub fn Glyph.placed(self, placement: Placement) -> Glyph {
  Glyph { text: @text, strokes: @strokes.map(stroke => stroke.map(nib => nib.placed(placement))) }
}

// How far right of this glyph's origin the next one's goes, if they're to just touch.
pub fn Glyph.advance_to(self, next: Glyph) -> F64 {
  // A letter may tuck under its neighbor, as in "AV", but only so far.
  var advance = @bounds().right - next.bounds().left - 2
  theirs = next.nibs()
  for one in @nibs() {
    for other in theirs {
      if (one.at.y - other.at.y).abs() < 3.2 {
        advance = max(advance, one.at.x + one.radius.x - other.at.x + other.radius.x)
      }
    }
  }

  advance
}
