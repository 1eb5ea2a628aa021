import ./font { NoGlyph }

const area = Rect { left: -300, top: 0, right: 300, bottom: 200 }

// The text with a "|" between its lines, and no spaces.
pub fn spelled_out(set: Lettering) -> Text {
  set.lines.map(line => line.map(glyph => glyph.text).join("")).join("|")
}

pub fn read_back(name: Str) -> Text { spelled_out(fit(name, Style {}, area)) }

test read_back {
  "Bo"                  => "BO"
  "  Rosa’s \t Bakery " => "ROSA’S|BAKERY"
  "Cafe\u{301} Straße"  => "CAFÉ|STRASSE"
}

expect read_back("Jo´s") == "JO'S"
expect read_back("Phở") == "PHỞ"
expect read_back("Ħobż") == "ĦOBŻ"
expect read_back("GROẞ") == "GROSS"
expect read_back("Padaria 1º de Maio") == "PADARIA|1ºDEMAIO"
expect read_back("Nº 5") == "Nº5"
expect read_back("Mª José") == "MªJOSÉ"
expect read_back("Café 360°") == "CAFÉ360°"
expect read_back("9½") fails NoGlyph { text: "½" }
expect read_back("Studio 10²") fails NoGlyph { text: "²" }
expect read_back("Joe™") fails NoGlyph { text: "™" }
expect read_back("") fails Unreadable.no_letters
expect read_back(" ?! ") fails Unreadable.no_letters
expect read_back("ʼʻ") fails Unreadable.no_letters
expect read_back("º ª °") fails Unreadable.no_letters
expect read_back("Duck 鴨") fails NoGlyph { text: "鴨" }
expect read_back("quack ".repeat(60)) fails Unreadable.too_long

table Word | text: Str {
  short    | "I"
  wide     | "WWW"
  tucked   | "AVATAR'S"
  accented | "ỆÅÇ"
  digits   | "0123456789"
  first    | "ABCDEFGHIJKLM"
  second   | "NOPQRSTUVWXYZ"
  marks    | "(A&B,.!?)"
  raised   | "1.ºLªT°A"
}

type Words = List<Word> where 1 <= it.size <= 5

test "every letter is set in order, inside the area and clear of the others" (
  words: Words,
  has_serifs: Bool,
  is_slanted: Bool,
) {
  texts = words.map(word => word.text)
  style = Style { has_serifs, slant: if is_slanted { 0.14 } else { 0.0 } }
  lettering = fit(texts.join(" "), style, area)
  expect lettering.glyphs().map(glyph => glyph.text).join("") == texts.join("")
  expect lettering.size >= smallest_capital
  expect area.grown(0.01).joined(lettering.bounds()) == area.grown(0.01)

  var floor = area.top - 1
  for line in lettering.lines {
    bounds = Lettering { lines: [line], size: lettering.size }.bounds()
    expect bounds.top > floor
    floor = bounds.bottom

    for at in 1..line.size {
      expect line[at - 1].bounds().center().x < line[at].bounds().center().x
      theirs = line[at].nibs()
      expect line[at - 1].nibs().all(one => theirs.all(other => {
        (one.at - other.at).over(one.radius + other.radius).length() > 1
      }))
    }
  }
}

test read_back {
  "The|Red Lion"                              => "THE|REDLION"
  "B | o"                                     => "B|O"
  "Fish|&|Chips"                              => "FISH|&|CHIPS"
  "J. H. Whitaker & Sons | Funeral Directors" => "J.H.WHITAKER&SONS|FUNERALDIRECTORS"
  "Stratford-upon-Avon Boats|Ltd"             => "STRATFORD-UPON-AVONBOATS|LTD"
}

expect read_back("?|!") fails Unreadable.no_letters
expect read_back("Bo|\u{301}") fails NoGlyph { text: "\u{301}" }
expect read_back("Bo｜Jo") fails NoGlyph { text: "｜" }

// Each of these would fit if it could be broken somewhere else.
expect read_back("{"quack ".repeat(10)}|Inn") fails Unreadable.too_long
expect read_back("{"W".repeat(40)}|Inn") fails Unreadable.too_long
expect read_back("A|B|C|D|E|F|G") fails Unreadable.too_long

type Lines = List<Words> where 2 <= it.size <= 4

test "typed lines are kept, centered, and as large as fits" (
  lines: Lines,
  typeface: font.Typeface,
) {
  texts = lines.map(words => words.map(word => word.text).join(" "))

  // The largest capital that fits, going by how much room each line takes by itself.
  extents = texts.map(text => extent(set_on_one_line(text, typeface.style)))
  tall = extents.sum(one => one.height()) + line_gap * F64(lines.size - 1)
  wide = (extents.map(one => one.width()).max() else panic("there are lines")) * narrowest
  largest = (capital_height * min(area.height() / tall, area.width() / wide)).floor()
  if largest < 28 {
    expect fit(texts.join("|"), typeface.style, area) fails Unreadable.too_long
    return
  }

  lettering = fit(texts.join("|"), typeface.style, area)
  expect lettering.size.is_near(largest, 1e-6)
  expect spelled_out(lettering) == texts.join("|").replace(" ", "")
  expect area.grown(0.01).joined(lettering.bounds()) == area.grown(0.01)

  var floor = area.top - 1
  for line in lettering.lines {
    bounds = Lettering { lines: [line], size: lettering.size }.bounds()
    expect bounds.top > floor and bounds.center().x.is_near(area.center().x, 1e-6)
    floor = bounds.bottom
    for glyph in line {
      unplaced = font.glyphs(glyph.text, typeface.style)[0]
      expect (glyph.bounds().height() / unplaced.bounds().height() * capital_height).is_near(
        largest,
        1e-6,
      )
    }
  }
}
