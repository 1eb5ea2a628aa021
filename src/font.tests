import ./reader { Frame, Specimen, accent_frame, letter_frame }
import ./trace

fn carved(text: Str, style: Style = Style {}) -> Glyph {
  glyph(text, style) else panic("the font has it")
}

fn reading(seen: Glyph, frame: Frame, slant: F64, specimens: [Specimen]) -> List<Text> {
  zoom = 10.0
  ink = trace.outline(seen.shape().placed(Placement { scale: point(zoom, zoom) }))
  reader.fits(frame.scan(slant, at => ink.covers(at * zoom)), specimens)
}

fn read_letter(text: Str, style: Style = Style {}) -> List<Text> {
  reading(carved(text, style), letter_frame(carved(text)), style.slant, reader.letters)
}

test "each character has a picture to be read by" {
  keys = (alphabet.utf8() else "").lines().map(line => "{line.cut(' ').0}")
  pictured = reader.letters.flat_map(specimen => specimen.name.char_list().map(one => "{one}"))
    + reader.accents.map(specimen => specimen.name)
  expect keys.sorted() == pictured.sorted()
}

test "each character looks like its own picture in every style, and when plain like no other" {
  for specimen in reader.letters {
    for character in specimen.name.chars {
      expect read_letter("{character}") == [specimen.name]
      for style in styles { expect read_letter("{character}", style).has(specimen.name) }
    }
  }
}

fn accent_of(specimen: Specimen) -> Char {
  code = specimen.name.trim_prefix("U+").parse_digits(16) else panic("it's in hex")
  Char.of(u32(code)) else panic("it's a character")
}

test "each accent looks like its own picture and no other, over or under its letter" {
  style = styles[each(0..styles.size)]
  for specimen in reader.accents {
    accent = accent_of(specimen)
    seen =
      reading(carved("N{accent}", style), accent_frame(carved("N")), style.slant, reader.accents)

    // At this weight, a slanted comma below looks like a cedilla.
    expect seen == [specimen.name]
      or (style.slant > 0 and specimen.name == "U+0326" and seen == ["U+0327"])
  }
}

// Unicode sorts an accent that goes below a letter before one that goes above, such as the grave.
fn goes_below(accent: Char) -> Bool { not unicode.nfd("\u{300}{accent}").starts_with("\u{300}") }

test "any three accents are carved, however they're typed, unless two of them go below" {
  base = each("a", "E", "ﬁ", "5")
  accents = reader.accents.map(specimen => accent_of(specimen))
  for first in accents {
    for second in accents {
      for third in accents {
        is_tangle = [first, second, third].count(accent => goes_below(accent)) > 1
        apart = "{base}{first}{second}{third}"
        for typed in [apart, unicode.nfc(apart)] {
          if is_tangle {
            expect spelling(typed) fails NoGlyph { .. }
          } else {
            expect spelling(typed) == unicode.nfc(unicode.upper(apart))
          }
        }
      }
    }
  }
}

// This checks that the pictures are exact enough to be worth having.
test "no character would pass with a stroke missing" {
  for specimen in reader.letters {
    whole = carved("{specimen.name.char_list()[0]}")
    for lost in 0..whole.strokes.size {
      rest = Glyph { text: whole.text, strokes: whole.strokes[..lost] + whole.strokes[lost + 1..] }
      if rest.strokes.is_empty() { continue }
      expect not reading(rest, letter_frame(rest), 0, reader.letters).has(specimen.name)
    }
  }
}

test "a raised mark is much smaller than O, A or 0, and its top is level with theirs" {
  style = styles[each(0..styles.size)]
  mark = carved(each("º", "ª", "°"), style).bounds()
  capital = carved(each("O", "A", "0"), style).bounds()
  expect mark.top.is_near(capital.top, 0.01)
  expect mark.height() < capital.height() * 2 / 3
  expect mark.width() < capital.width() * 3 / 4
}

test "a raised mark takes no accent" {
  mark = each("º", "ª", "°", "№")
  for code in 0x300..=0x36f {
    typed = "{mark}{Char.of(u32(code)) else panic("it's an accent")}"
    expect glyphs(typed, Style {}) fails NoGlyph { .. }
  }
}

test read_letter {
  "’" => ["'"]
  "”" => ["\""]
  "—" => ["-"]
  "•" => ["·"]
}

fn spelling(typed: Str) -> Text { glyphs(typed, Style {}).map(found => found.text).join("") }

// These read the same when they're spelled out in plain capitals.
test spelling {
  "ĳĲŀĿŉſẛﬀﬁﬂﬃﬄﬅﬆ" => "IJIJL·L·ʼNSṠFFFIFLFFIFFLSTST"
  "ǄǅǆǇǈǉǊǋǌǱǲǳ"   => "DŽDŽDŽLJLJLJNJNJNJDZDZDZ"
  "Ⅳⅻ№℅₨"          => "IVXIINºC/ORS"
  "‑․‥…‼⁇⁈⁉´"      => "‐......!!???!!?'"
  "Ｂｏ（１）￡"   => "BO(1)£"
  "𝐁𝐨𝟏ℬℓ"          => "BO1BL"
}

test "characters that are like º, ª or °, or that the font lacks, are refused" {
  for character in "²₂™®«»[]Ŋ˚ᵒᵃ⁰℃".chars { expect spelling("{character}") fails NoGlyph { .. } }
}

table may_be_respelled(character: Char) -> Bool {
  'ẞ' or 'Ĳ'..='ĳ' or 'Ŀ'..='ŀ' or 'Ǆ'..='ǌ' or 'Ǳ'..='ǳ' or 'ﬀ'..='ﬆ' => true  // two letters in one
  'Ⅰ'..='ⅿ'                                   => true  // numerals
  '‑' or '․'..='…' or '‼' or '⁇'..='⁉' or '´' => true  // punctuation
  '︐'..='﹫' or '！'..='￡'                  => true  // East Asian widths
  '𝐀'..='𝟿' or '\u{1ccf0}'..='\u{1ccf9}' or '\u{1fbf0}'..='\u{1fbf9}' => true  // fancy typefaces
  'ℂ' or 'ℊ'..='ℕ' or 'ℙ'..='ℝ' or 'ℤ'..='ℹ' or 'ⅅ'..='ⅉ' => true  // and their odd letters
  else                                        => false
}

// Unicode's plain spelling of a symbol loses how it looks, so each one has to be listed here.
test "any other character in Unicode is carved as its own capital, or as it reads, or refused" {
  set_time_limit(120s)
  var changed = List<Text>()
  for code in 0..=0x10ffff {
    character = Char.of(u32(code)) else continue
    if unicode.category(character) is :unassigned | :private_use { continue }

    spelled = spelling("{character}") catch _ { continue }
    is_itself = spelled == unicode.nfc(unicode.upper("{character}"))
    if not is_itself and not may_be_respelled(character) { changed.push("{character} {spelled}") }
  }

  expect changed == ["₨ RS", "℅ C/O", "№ Nº"]
}

// The letters that each has beyond A to Z.
table Language | letters: Str {
  albanian     | "çë"
  azerbaijani  | "çəğİöşü"
  croatian     | "čćđšž"
  czech        | "áčďéěíňóřšťúůýž"
  danish       | "æøå"
  estonian     | "šžõäöü"
  french       | "àâæçéèêëîïôœùûüÿ"
  german       | "äöüßẞ"
  hungarian    | "áéíóöőúüű"
  icelandic    | "áðéíóúýþæö"
  italian      | "àèéìòù"
  latvian      | "āčēģīķļņšūž"
  lithuanian   | "ąčęėįšųūž"
  maltese      | "ċġħż"
  polish       | "ąćęłńóśźż"
  portuguese   | "áâãàçéêíóôõú"
  romanian     | "ăâîșț"
  slovak       | "áäčďéíĺľňóôŕšťúýž"
  spanish      | "áéíñóúü"
  turkish      | "çğİöşü"
  vietnamese   | "àảãáạăằẳẵắặâầẩẫấậđèẻẽéẹêềểễếệìỉĩíịòỏõóọôồổỗốộơờởỡớợùủũúụưừửữứựỳỷỹýỵ"
  welsh        | "âêîôûŵŷẁẃẅỳ"
}

fn strokes_of(typed: Str) -> List<List<Nib>> {
  glyphs(typed, Style {}).flat_map(found => found.strokes)
}

test "each letter of a language is carved however it's typed, and unlike its other letters" {
  language = each(Language.all)
  alphabet_letters = "abcdefghijklmnopqrstuvwxyz{language.letters}".chars.map(one => "{one}")
  refused = alphabet_letters.filter(letter => (strokes_of(letter) catch _ { [] }).is_empty())
  expect refused == []

  carvings = alphabet_letters.map(letter => strokes_of(letter))
  for at, letter in alphabet_letters {
    expect strokes_of(unicode.upper(letter)) == carvings[at]
    expect strokes_of(unicode.nfd(letter)) == carvings[at]
    for other in 0..at {
      is_same_letter = unicode.fold_full(alphabet_letters[other]) == unicode.fold_full(letter)
      expect (carvings[other] == carvings[at]) == is_same_letter
    }
  }
}
