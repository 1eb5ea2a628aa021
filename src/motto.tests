import ./phrases { Phrase }

// Reads left to right, top line first. The big comma is a "*", and a new line is a "|".
fn read_back(text: Str) -> Text {
  Motto { words, comma_at } = fit(text)
  var lines = List<Text>(), is_in_a_line = false
  for line in words.lines.sorted_by(glyphs => glyphs[0].bounds().top) {
    var marks = line.map(glyph => (glyph.bounds().center().x, "{glyph.text}"))
    bounds = Lettering { lines: [line], size: words.size }.bounds()
    if bounds.top < comma_at.y < bounds.bottom {
      marks.push((comma_at.x, "*"))
      is_in_a_line = true
    }

    lines.push(marks.sorted_by(mark => mark.0).map(mark => mark.1).join(""))
  }

  if not is_in_a_line and comma_at.y > words.bounds().bottom { lines.push("*") }
  lines.join("|")
}

test read_back {
  "Come in, duck"              => "COMEIN*DUCK"
  "Est. 1887"                  => "EST.1887|*"
  "Family butchers since 1987" => "FAMILYBUTCHERS|SINCE1987|*"
  "Fresh bread, baked daily"   => "FRESHBREAD*|BAKEDDAILY"
  "Pão quente, todos os dias"  => "PÃOQUENTE*|TODOSOSDIAS"
  "1,000 ales, no ducks"       => "1,000ALES*|NODUCKS"
  "Fine wines and ales, too"   => "FINEWINES|ANDALES*TOO"
  "a, b, c"                    => "A*B,C"
  "a,b"                        => "A,B|*"
  "a,, b"                      => "A,*B"
  "a , b"                      => "A*B"
  ", a, b"                     => ",A*B"
  "º, a"                       => "º,A|*"
  "a, !"                       => "A,!|*"
  "a, "                        => "A,|*"
  "(a), (1)"                   => "(A)*(1)"
  "a，\u{a0}b"                 => "A*B"
  "Fresh bread , and buns too" => "FRESHBREAD*|ANDBUNSTOO"
  "Home-made-every-day"        => "HOME-MADE-EVERY-DAY|*"
}

expect fit("") fails BadMotto.no_letters
expect fit("º, °!") fails BadMotto.no_letters
expect fit("Fish|chips") fails BadMotto.no_glyph(NoGlyph { text: "|" })
expect fit("\u{104}\u{327}") fails BadMotto.no_glyph(NoGlyph { text: "\u{104}\u{327}" })
expect fit("W".repeat(30)) fails BadMotto.too_long
expect fit("Fresh bread, baked daily. ".repeat(6)) fails BadMotto.too_long

test "tall accents shrink a motto to a thirtieth of the block's height, and no further" {
  taller = List.filled_by(15, count => fit("A{"\u{301}".repeat(count)}, b"))
  expect taller.all(motto => motto.words.bounds().top > 428)  // The waves reach to 426.2.
  expect taller[0].words.size == 33 and taller[14].words.size == 19
  expect fit("A{"\u{301}".repeat(15)}, b") fails BadMotto.too_long
}

test "the letters of the longest line that fits don't run together" {
  var text = "I"
  loop {
    longer = fit(text + "I") catch :too_long { break }
    stems = longer.words.glyphs().map(glyph => glyph.bounds())
    expect stems[1].left - stems[0].right > 1.5
    text += "I"
  }

  expect text.size > 50
}

// The motto as it should read, with a "*" for the big comma if it has one.
fn marked(words: [Text]) -> Text {
  for at, word in words {
    sides = [words[..=at].join(""), words[at + 1..].join("")]
    if word.ends_with(",")
        and sides.all(side => side.bytes.any(c => c.is_letter() or c.is_digit())) {
      return sides[0].trim_suffix(",") + "*" + sides[1]
    }
  }

  words.join("") + "*"
}

test "a motto reads as it was typed, and breaks only between words" (phrase: Phrase) {
  words = phrases.words(phrase)
  seen = read_back(words.join(" ")) catch e {
    expect e is :too_long and words.join(" ").char_count() > 18
      or (e is :no_letters and not words.join("").bytes.any(c => c.is_letter() or c.is_digit()))
    return
  }

  expect seen.replace("|", "") == marked(words)
  lines = seen.trim_suffix("|*").replace("*", ",").split('|').list()
  expect lines.size <= 2
  expect any count in 1..=words.size { lines[0] == words[..count].join("") }
}

test "a motto stays in its part of the pond, and nothing in it overlaps" (phrase: Phrase) {
  Motto { words, comma_at } = fit(phrases.words(phrase).join(" ")) catch _ { return }
  big_comma = comma().grown(comma_outline).moved(comma_at).bounds()
  expect 19 <= words.size <= 33
  expect area.grown(0.01).joined(words.bounds()).joined(big_comma) == area.grown(0.01)
  expect words.glyphs().all(glyph => glyph.bounds().overlap(big_comma.grown(3)).is_empty())

  var floor = 0.0
  for line in words.lines {
    bounds = Lettering { lines: [line], size: words.size }.bounds()
    expect bounds.top > floor + 3
    floor = bounds.bottom
    if big_comma.top > words.bounds().bottom {
      expect bounds.center().x.is_near(0, 1e-6) and comma_at.x == 0
    }
  }
}

test "two ordinary lines leave some pond above and below them" {
  words = fit(each("Pão quente, todos os dias", "Fresh bread, baked daily")).words
  expect words.lines.size == 2 and words.bounds().top > 436 and words.bounds().bottom < 543
}
