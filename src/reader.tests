// Reads characters from ink, for tests, by comparing it with dot-matrix pictures of them.
//
// specimens.txt has the pictures, in bands. Above each are the characters that look like it. A "#"
// has to be ink, a "." has to be bare, and a "+" can be either, for the sake of serifs and fat
// strokes. They say what a character should look like, so don't make them again from the font.
import ./font { Glyph }
import ./geometry { Point, Rect, point }

const source: [u8] = embed "specimens.txt"

// `dots` has the rows one after another.
pub data Specimen { name: Text, dots: Text }

fn parse_specimens() -> List<Specimen> {
  text = source.utf8() else panic("specimens.txt is UTF-8")
  var found = List<Specimen>()
  for band in text.split_text("\n\n") {
    rows = band.lines().map(line => line.words().list())
    for at, name in rows[0] {
      found.push(Specimen { name, dots: rows[1..].map(row => row[at]).join("") })
    }
  }

  found
}

pub const letters = parse_specimens().filter(specimen => not specimen.name.starts_with("U+"))
pub const accents = parse_specimens().filter(specimen => specimen.name.starts_with("U+"))

// Where a picture's dots go, in the font's units. Each dot is a square of this radius.
pub data Frame { columns: List<F64>, rows: List<F64>, radius: F64 }

fn skeleton(glyph: Glyph) -> Rect { Rect.around(glyph.nibs().map(nib => nib.at)) }

// A raised mark is read by finer dots. The last row is where a full-size letter's foot would be.
fn raised_frame(middle: F64) -> Frame {
  Frame {
    columns: [-2.0, -0.8, 0.0, 0.8, 2.0].map(x => middle + x),
    rows: [-0.5, 0.6, 1.7, 2.7, 3.8, 5.1, 6.3, 9.5],
    radius: 0.2,
  }
}

// This takes only the place and the width from an upright glyph. Its last row is for a descender.
pub fn letter_frame(upright: Glyph) -> Frame {
  (middle, width) = (skeleton(upright).center().x, skeleton(upright).width())
  if upright.text is "º" | "ª" | "°" { return raised_frame(middle) }

  (inner, outer) = if width < 3.5 { (2.1, 4.2) } else { (width * 0.2, width / 2 + 0.7) }
  Frame {
    columns: [-outer, -inner, 0, inner, outer].map(x => middle + x),
    rows: List.filled_by(8, row => F64(row) * 10 / 6),
    radius: 0.4,
  }
}

// Three rows above a letter, and three below it.
pub fn accent_frame(upright: Glyph) -> Frame {
  Frame {
    columns: [-2.2, -1.1, 0.0, 1.1, 2.2].map(x => skeleton(upright).center().x + x),
    rows: [-4.3, -3.3, -2.3, 12, 13, 14],
    radius: 0.2,
  }
}

// How many of nine spots in each dot are ink. The frame leans as the letter does.
pub fn Frame.scan(self, slant: F64, is_ink: fn(Point) -> Bool) -> List<Int> {
  var dots = List<Int>()
  for y in @rows {
    for x in @columns {
      spots = List.filled_by(9, n => point(x, y) + point(F64(n % 3 - 1), F64(n / 3 - 1)) * @radius)
      dots.push(spots.count(at => is_ink(at + point((5 - at.y) * slant, 0))))
    }
  }

  dots
}

// Counts the dots in which at least `wrong_spots` of the nine spots are wrong.
pub fn Specimen.misses(self, dots: [Int], wrong_spots: Int = 5) -> Int {
  require dots.size == @dots.size

  var count = 0
  for at, inked in dots {
    wrong = match @dots[at] {
      '#' => 9 - inked
      '.' => inked
      else => 0
    }

    if wrong >= wrong_spots { count += 1 }
  }

  count
}

// The names of the pictures that fit.
pub fn fits(dots: [Int], specimens: [Specimen]) -> List<Text> {
  specimens.filter(specimen => specimen.misses(dots) == 0).map(specimen => specimen.name)
}
