import unicode
import ./font { Glyph, Style }
import ./painter { Grid, Picture, Pixel }
import ./reader
import ./shape { Placement }
import ./shops { Shop }
import ./story

// The part of a painted sign that has the name on it.
data Scan { grid: Grid, pixels: List<Pixel>, dark: Pixel }

fn Scan.is_dark(self, at: Point) -> Bool {
  area = @grid.area
  if not area.holds(at) { return false }

  column =
    ((at.x - area.left) / area.width() * F64(@grid.columns)).to_int_clamped(0, @grid.columns - 1)
  row = ((at.y - area.top) / area.height() * F64(@grid.rows)).to_int_clamped(0, @grid.rows - 1)
  @pixels[row * @grid.columns + column] == @dark
}

// How many dots of a character's picture are wrong in the dark ink, read as upright or as slanted.
// The glyph that was set gives only the place and the size.
fn Scan.misses(self, character: Char, set: Glyph) -> Int {
  specimen = reader.letters.first_where(one => one.name.char_list().has(character))
    else panic("each character has a picture")
  upright = font.glyphs("{character}", Style {})[0]
  frame = reader.letter_frame(upright)
  unplaced = font.glyphs(set.text, Style {})[0].nibs().last() else panic("a glyph has a stroke")
  placed = set.nibs().last() else panic("a glyph has a stroke")
  scale = placed.radius.over(unplaced.radius)

  // The eye leaves out the neighbors, and closes up a thin gleam.
  (cell, gleam) = (set.bounds().grown(scale.y / 2), scale * 0.3)
  counts = [0.0, 0.14].map(slant => {
    origin = placed.at - (unplaced.at + point((5 - unplaced.at.y) * slant, 0)).times(scale)
    dots = frame.scan(slant, spot => {
      at = origin + spot.times(scale)
      cell.holds(at) and (@is_dark(at) or (@is_dark(at - gleam) and @is_dark(at + gleam)))
    })

    // Carving can move a small letter's edge across two of a dot's three rows of spots.
    specimen.misses(dots, wrong_spots: 7)
  })

  min(counts[0], counts[1])
}

// The character whose picture this one is read by, which leaves out any accent.
fn pictured(character: Char) -> Char {
  if every_character().has(character) {
    character
  } else {
    unicode.nfd("{character}").char_list()[0]
  }
}

// Paints the sign, and reads the name off it as a passer-by would.
fn expect_to_read(name: Str, seed: u64) {
  staged = story.stage(name, seed)
  lettering = staged.design.name.placed(Placement { scale: point(-1, 1) })
  area = lettering.bounds().grown(lettering.size / 4)
  dots_per_unit = 48 / lettering.size
  grid = Grid {
    area,
    columns: (area.width() * dots_per_unit).to_int_clamped(1, 2000),
    rows: (area.height() * dots_per_unit).to_int_clamped(1, 2000),
  }

  printed = Picture.of(picture(name, staged.block, staged.design.palette))
  pixels = printed.paint(printed.root.children, grid, 0).pixels
  scan = Scan { grid, pixels, dark: Pixel.of(staged.design.palette.dark) }

  typed = unicode.upper(name.replace(" ", "").replace("|", "")).chars.map(one => pictured(one))
  glyphs = lettering.glyphs()
  expect glyphs.size == typed.size

  // A dot at the tip of a stroke can come out wrong in any letter, and the bite takes two from one.
  flawed = List
    .filled_by(typed.size, at => (typed[at], scan.misses(typed[at], glyphs[at])))
    .filter(((_, misses)) => misses > 1)
  expect flawed == flawed.first_items(1).filter(((_, misses)) => misses <= 3)
}

test "the name can be read off the painted sign" (shop: Shop, seed: u64) {
  expect_to_read(shop.title, seed)
}

fn every_character() -> List<Char> {
  reader.letters.flat_map(specimen => specimen.name.char_list())
}

test "every character can be read off the sign, even when it's small" {
  expect_to_read(
    every_character().map(character => "{character} ").join(""),
    each(1, 2, 3, 4, 5, 6),
  )
}

test "raised marks can be read off the sign beside O, A and 0, from large to small" {
  expect_to_read("OºAª0° ".repeat(each(1, 4, 20)), each(1, 2, 3, 4, 5, 6))
}

type Letter = Int where 0 <= it < 47

test "a letter can be read with a bite out of it" (letter: Letter, seed: u64) {
  expect_to_read(
    "{every_character().filter(one => unicode.is_letter(one) or one.is_digit())[letter]}",
    seed,
  )
}
