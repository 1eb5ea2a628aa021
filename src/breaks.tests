// These tests look at where the lines of a set name end. A "|" stands for the end of a line.
import ./design
import ./font { Style }
import ./geometry { Rect, nowhere }
import ./lettering { Unreadable, read_back, spelled_out }

fn on_the_sign(name: Str) -> Text { spelled_out(design.planned(name, 1).name) }

// Words, which end at spaces, hyphens and dashes.
expect read_back("Stratford-upon-Avon Boats") == "STRATFORD-|UPON-AVONBOATS"

test "a hyphen from a word processor is as good a place to break as a typed one" {
  typed = "Stratford-upon-Avon-and-Henley-in-Arden"
  expect read_back(typed.replace("-", "‐")).replace("‐", "-") == read_back(typed)
}

test "a word is split only if nothing else fits" {
  expect not read_back("Supercalifragilistic").contains("|")
  expect read_back("Llanfairpwllgwyngyllgogerychwyrndrobwllllantysiliogogogoch").contains("|")
}

test "a word that fits isn't split just because another one has to be" {
  expect read_back("Donaudampfschifffahrtsgesellschaft Oberammergauerkonditorei")
    .contains("OBERAMMERGAUERKONDITOREI")
}

table Joint | text: Str {
  space     | " "
  hyphen    | "-"
  typeset   | "‐"
  en_dash   | "–"
  em_dash   | "—"
}

data Piece { length: Length, joint: Joint }
type Length = Int where 1 <= it <= 45
type Pieces = List<Piece> where 1 <= it.size <= 4

test "a word is split only if it can't be set whole even by itself" (pieces: Pieces) {
  // Each word has a letter of its own, by which to find it again.
  words = List.filled_by(pieces.size, at => ["H", "N", "U", "D"][at].repeat(pieces[at].length))
  name = List.filled_by(pieces.size, at => words[at] + pieces[at].joint.text)
  lines = read_back(name.join("")) catch Unreadable(:too_long) { return }
  for at, word in words {
    expect lines.contains(word) or read_back(name[at]).contains("|")
  }
}

test "a word that's too long for a line breaks at its marks, and one that fits doesn't" {
  expect on_the_sign("Boulangerie/Pâtisserie/Chocolaterie")
    == "BOULANGERIE/|PÂTISSERIE/|CHOCOLATERIE"
  expect on_the_sign("Kitchen+Bathroom+Bedroom+Showroom") == "KITCHEN+BATHROOM+|BEDROOM+|SHOWROOM"
  expect on_the_sign("Kitchen+Bathroom") == "KITCHEN+BATHROOM"
  expect on_the_sign("24/7") == "24/7"
}

// Minus signs.
test "a minus sign stays with its number" {
  expect read_back("{"I".repeat(each(1..30))} -4000000000").contains("-4000000000")
}

test "a minus sign stays with its number after a bracket or a quote" {
  expect on_the_sign("Frozen (-18°C) Foods").contains("(-18°C)")
  expect on_the_sign("Ice Bar \"-18°\" Berlin").contains("\"-18°\"")
  expect on_the_sign("Outlet (-70%) Store").contains("(-70%)")
}

test "a minus sign keeps all of its number in a word that's too long for a line" {
  number = each("-.5", "-$.50", "-18,5°C", "--5")
  name = "{"I".repeat(each(1..30))}/Tiefkühlkost/{number}/Lagerung/Transport"
  expect on_the_sign(name).contains(number)
}

// Closing marks.
test "closing marks stay with the hyphen before them, and the line can end after them" {
  expect on_the_sign("Huber Obst-, Wein- und Gartenbau").contains("OBST-,")
  expect on_the_sign("Meyer (Fahrrad-)Werkstatt").contains("-)|WERKSTATT")
  expect on_the_sign("Meyer Damen-/Herrenmode").contains("DAMEN-/|HERRENMODE")
}

test "a quote closes only if no letter or digit is straight after it" {
  expect on_the_sign("Fahrrad-“Werkstatt”") == "FAHRRAD-|“WERKSTATT”"
  expect on_the_sign("„Fahrrad-“/Werkstatt") == "„FAHRRAD-“/|WERKSTATT"
}

// A plain model of NOTES.md's rules. Its names are in capitals, with a glyph for each character,
// and have a space at each end. A break is "at" the character that ends its line.
fn is_alphanumeric(character: Char) -> Bool { character is 'A'..='Z' | '0'..='9' }
fn is_dash(character: Char) -> Bool { character is '-' | '–' | '—' }

fn is_minus(name: [Char], at: Int) -> Bool {
  space = name[..at].find_last_where(one => one == ' ') else return false
  is_dash(name[at])
    and (not name[space..at].any(one => is_alphanumeric(one))
      or name[at - 1] is '(' | '/' | ':' | '=')
}

fn is_closing(name: [Char], at: Int) -> Bool {
  name[at] is ',' | '.' | ':' | ';' | '!' | '?' | ')' | '/'
    or (name[at] is '\'' | '"' | '’' | '”' and not is_alphanumeric(name[at + 1]))
}

// The dash that this character is, or that only closing marks lead back to.
fn dash_of(name: [Char], at: Int) -> Int? {
  if is_dash(name[at]) { at } else if is_closing(name, at) { dash_of(name, at - 1) } else { none }
}

// Whether a break is between a minus sign and the first digit of its number.
fn is_before_number(name: [Char], at: Int) -> Bool {
  var first = at + 1, last = at
  while name[first - 1] != ' ' and not is_alphanumeric(name[first - 1]) { first -= 1 }
  while name[last + 1] != ' ' and not is_alphanumeric(name[last + 1]) { last += 1 }
  name[last + 1].is_digit() and any sign in first..=at { is_minus(name, sign) }
}

// Whether a break is among the digits, points and commas of a number that has a minus sign.
fn is_in_number(name: [Char], at: Int) -> Bool {
  var start = at
  while name[start] is '0'..='9' | '.' | ',' {
    if name[start].is_digit() and is_before_number(name, start - 1) {
      return name[at + 1].is_digit()
    }

    start -= 1
  }

  false
}

fn ends_word(name: [Char], at: Int) -> Bool {
  dash_of(name, at) is some(dash)
    and not is_minus(name, dash)
    and not is_closing(name, at + 1)
    and not is_before_number(name, at)
}

fn ends_piece(name: [Char], at: Int) -> Bool {
  ends_word(name, at)
    or (name[at] is '/' | '+' | '&' | '·' | '•' | ',' | '.' | ':' | ';' | '_'
      and not is_closing(name, at + 1)
      and not is_minus(name, at - 1)
      and not is_before_number(name, at))
}

// Whether the text on each side of a break, as far as the nearest `is_end`, is too long for a line.
fn is_too_long(name: [Char], at: Int, area: Rect, is_end: fn(Int) -> Bool) -> Bool {
  var first = at, last = at + 1
  while name[first - 1] != ' ' and not is_end(first - 1) { first -= 1 }
  while name[last + 1] != ' ' and not is_end(last) { last += 1 }

  var bounds = nowhere
  text = name[first..=last].map(one => "{one}").join("")
  for sort in lettering.set_on_one_line(text, Style {}) { bounds = bounds.joined(sort.bounds) }
  bounds.width() * 0.8 * lettering.smallest_capital / font.capital_height > area.width()
}

// What's wrong with a break that isn't at a space, if anything.
fn fault(name: [Char], at: Int, area: Rect) -> Text? {
  if not ends_word(name, at) and not is_too_long(name, at, area, end => ends_word(name, end)) {
    return "it splits a word that fits"
  }

  if not ends_piece(name, at) and not is_too_long(name, at, area, end => ends_piece(name, end)) {
    return "it splits a piece that fits"
  }

  if is_in_number(name, at)
      and not is_too_long(
        name,
        at,
        area,
        end => ends_piece(name, end) and not is_in_number(name, end),
      ) {
    return "it parts a minus sign from some of its number"
  }

  // Only a run of marks that's longer than a line can leave nowhere better to break.
  if is_too_long(name, at, area, end => is_alphanumeric(name[end])) { return none }

  if is_minus(name, at) { return "it ends with a minus sign" }
  if is_before_number(name, at) { return "it parts a minus sign from its number" }
  if dash_of(name, at) is not none and is_closing(name, at + 1) {
    return "it leaves a closing mark behind"
  }

  none
}

// The area is so tall that the name takes nearly every break that it's allowed.
fn expect_good_breaks(text: Str, width: F64) {
  area = Rect { left: 0, top: 0, right: width, bottom: 100_000 }
  set = lettering.fit(text, Style {}, area) catch Unreadable(:no_letters) { return }
  name = " {text} ".char_list()
  var at = 0
  for line in set.lines {
    for glyph in line {
      at += 1
      while name[at] == ' ' { at += 1 }
      expect glyph.text == "{name[at]}"
    }

    if name[at + 1] != ' ' and fault(name, at, area) is some(reason) {
      panic("{text} has a bad line at width {width}, up to character {at}: {reason}")
    }
  }

  expect name[at + 1..].all(one => one == ' ')
}

const marks = " -–—,.:;!?)/'\"’”(=+&·•_$°".char_list()

// In the narrowest of these, even the shortest words below are too long for a line.
const widths = [60.0, 120.0, 600.0]

test "lines end well around a dash, whichever marks are beside it" {
  set_time_limit(120s)
  width = each(widths)
  beside = marks.map(mark => "{mark}") + [""]
  for before in beside {
    for after in beside {
      for word in ["MM", "88"] { expect_good_breaks("WW{before}-{after}{word}", width) }
    }
  }
}

test "lines end well at any two marks in a long word" {
  set_time_limit(120s)
  (left, right) = each(("WW", "MM"), ("W/-1", "8"), ("W/-", "8"))
  for first in marks {
    for second in marks.map(mark => "{mark}") + [""] {
      expect_good_breaks("WWW/{left}{first}{second}{right}/MMM", 120)
    }
  }
}

table Word | text: Str {
  letter   | "I"
  short    | "BAR"
  long     | "CHOCOLATERIE"
  number   | "18"
  decimal  | "1,000.5"
}

// The commonest way for it to go wrong is at a dash, so half of the marks are dashes.
type Mark = dash | other(u8)
type Marks = List<Mark> where it.size <= 4
type Parts = List<(Marks, Word)> where it.size <= 8
type Width = Int where 60 <= it <= 600

fn spelled(mark: Mark) -> Text {
  match mark {
    :dash => "-"
    :other(number) => "{marks[Int(number) % marks.size]}"
  }
}

test "lines end well in any mix of words, numbers and marks" (parts: Parts, width: Width) {
  text = parts.map(((before, word)) => before.map(mark => spelled(mark)).join("") + word.text)
  expect_good_breaks(text.join(""), F64(width))
}

test "a run of minus signs that's longer than a line is still set" {
  expect_good_breaks("{"-".repeat(200)}5", each(widths))
}
