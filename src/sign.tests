import unicode
import ./design { Choices }
import ./font { Glyph, Style, Typeface }
import ./lettering { Lettering }
import ./motto
import ./phrases { Phrase }
import ./painter { Grid, Picture, Pixel }
import ./reader
import ./shape { Placement }
import ./shops { Shop }
import ./story

// The part of a painted sign that has some lettering on it, in the color `ink`.
data Scan { grid: Grid, pixels: List<Pixel>, ink: Pixel }

fn Scan.is_ink(self, at: Point) -> Bool {
  area = @grid.area
  if not area.holds(at) { return false }

  column =
    ((at.x - area.left) / area.width() * F64(@grid.columns)).to_int_clamped(0, @grid.columns - 1)
  row = ((at.y - area.top) / area.height() * F64(@grid.rows)).to_int_clamped(0, @grid.rows - 1)
  @pixels[row * @grid.columns + column] == @ink
}

// How many dots of a character's picture are wrong, read as upright or as slanted.
// The glyph that was set gives only the place and the size.
fn Scan.misses(self, character: Char, set: Glyph) -> Int {
  specimen = reader.letters.first_where(one => one.name.char_list().has(character))
    else panic("each character has a picture")
  upright = font.glyphs("{character}", Style {})[0]
  frame = reader.letter_frame(upright)
  unplaced = font.glyphs(set.text, Style {})[0].nibs().last() else panic("a glyph has a stroke")
  placed = set.nibs().last() else panic("a glyph has a stroke")
  scale = placed.radius.over(unplaced.radius)

  // The eye leaves out the neighbors, and closes up a thin gleam.
  (cell, gleam) = (set.bounds().grown(scale.y / 2), scale * 0.3)
  counts = [0.0, 0.14].map(slant => {
    origin = placed.at - (unplaced.at + point((5 - unplaced.at.y) * slant, 0)).times(scale)
    dots = frame.scan(slant, spot => {
      at = origin + spot.times(scale)
      cell.holds(at) and (@is_ink(at) or (@is_ink(at - gleam) and @is_ink(at + gleam)))
    })

    // Carving can move a small letter's edge across two of a dot's three rows of spots.
    specimen.misses(dots, wrong_spots: 7)
  })

  min(counts[0], counts[1])
}

// The character whose picture this one is read by, which leaves out any accent.
fn pictured(character: Char) -> Char {
  if every_character().has(character) {
    character
  } else {
    unicode.nfd("{character}").char_list()[0]
  }
}

fn scan_of(staged: story.Story, set: Lettering, ink: Str) -> Scan {
  area = set.bounds().grown(set.size / 4)
  dots_per_unit = 48 / set.size
  grid = Grid {
    area,
    columns: (area.width() * dots_per_unit).to_int_clamped(1, 2000),
    rows: (area.height() * dots_per_unit).to_int_clamped(1, 2000),
  }

  printed = Picture.of(picture("", staged.block, staged.design.colors))
  Scan { grid, pixels: printed.paint(printed.root.children, grid, 0).pixels, ink: Pixel.of(ink) }
}

// Paints the sign, and reads the name off it as a passer-by would.
fn expect_to_read(name: Str, seed: u64, choices: Choices = Choices {}) {
  staged = story.stage(name, seed, choices)
  set = staged.design.name.placed(Placement { scale: point(-1, 1) })
  scan = scan_of(staged, set, staged.design.colors.dark)

  typed = unicode.upper(name.replace(" ", "").replace("|", "")).chars.map(one => pictured(one))
  glyphs = set.glyphs()
  expect glyphs.size == typed.size

  // A dot at the tip of a stroke can come out wrong in any letter, and the bite takes two from one.
  flawed = List
    .filled_by(typed.size, at => (typed[at], scan.misses(typed[at], glyphs[at])))
    .filter(((_, misses)) => misses > 1)
  expect flawed == flawed.first_items(1).filter(((_, misses)) => misses <= 3)
}

test "the name can be read off the painted sign" (shop: Shop, seed: u64) {
  expect_to_read(shop.title, seed)
}

fn every_character() -> List<Char> {
  reader.letters.flat_map(specimen => specimen.name.char_list())
}

test "every character can be read off the sign, even when it's small" {
  expect_to_read(
    every_character().map(character => "{character} ").join(""),
    each(1, 2, 3, 4, 5, 6),
  )
}

test "raised marks can be read off the sign beside O, A and 0, from large to small" {
  expect_to_read("OºAª0° ".repeat(each(1, 4, 20)), each(1, 2, 3, 4, 5, 6))
}

type Letter = Int where 0 <= it < 47

test "a letter can be read with a bite out of it" (letter: Letter, seed: u64) {
  expect_to_read(
    "{every_character().filter(one => unicode.is_letter(one) or one.is_digit())[letter]}",
    seed,
  )
}

test "the name can be read off the sign in any lettering, on the most lines and the longest" (
  typeface: Typeface,
  seed: u64,
  is_tall: Bool,
) {
  name = if is_tall { "Ye|Olde|Fish|&|Chip|Bar" } else { "Whitaker & Sons, Undertakers|Ltd" }
  expect_to_read(name, seed, Choices { typeface })
}

// An accent below a letter would be taken for a wrong dot in its picture's last row.
fn without_accents(glyph: Glyph) -> Glyph {
  bare = font.glyphs("{pictured(glyph.text.char_list()[0])}", Style {})[0]
  Glyph { text: bare.text, strokes: glyph.strokes[..bare.strokes.size] }
}

// The motto's letters are bare paper. Which they are, and in what order, is in motto.tests.
fn expect_to_read_motto(text: Str, seed: u64) {
  set = motto.fit(text).words
  scan = scan_of(story.stage("Bo", seed, Choices { motto: text }), set, paper)
  flawed = set.glyphs()
    .map(glyph => without_accents(glyph))
    .map(glyph => (glyph.text, scan.misses(glyph.text.char_list()[0], glyph)))
    .filter(((_, misses)) => misses > 1)
  expect flawed == []

  // The pictures leave out accents, so look for the whole of each stroke too.
  expect set.glyphs().all(glyph => glyph.nibs().all(nib => scan.is_ink(nib.at)))
}

test "the motto can be read off the painted sign" (phrase: Phrase, seed: u64) {
  expect_to_read_motto(phrases.fitting(phrase), seed)
}

test "every character can be read in the smallest motto" {
  characters = every_character().map(character => "{character}")
  batch = characters.chunks(12).list()[each(0..characters.size.ceil_div(12))]

  // The tall accents force it down to that size, and the "I" keeps the big comma in the line.
  text = "A{"\u{301}".repeat(14)}, {batch.join("")}I"
  expect motto.fit(text).words.size == 19
  expect_to_read_motto(text, 1)
}

// These dots once ran together, and then "Ä" looked like "Ã".
test "the dots of a small motto's accents stay apart, from each other and from their letters" {
  text = "A{"\u{301}".repeat(each(10..=14))}, ÄËÏÖÜËÏÖÜÄ"
  set = motto.fit(text).words
  scan = scan_of(story.stage("Bo", 1, Choices { motto: text }), set, paper)
  for glyph in set.glyphs()[1..] {
    [.., left, right] = glyph.strokes else panic("it has two dots")
    expect not scan.is_ink(left[0].at.mix(right[0].at, 0.5))
    for dot in [left[0], right[0]] {
      expect not scan.is_ink(dot.at + point(0, dot.radius.y * 1.5))
    }
  }
}
