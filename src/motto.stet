// Sets a motto in the pond, with the big comma that the duck ends up on. It reads as on the sign.
import ./block { face }
import ./font { Glyph, NoGlyph, Style, capital_height }
import ./geometry { Point, Rect, bezier, curve, mix, point }
import ./lettering { Lettering, Sort }
import ./shape { Placement, Shape, disc, stroke }
import ./trace

// The part of the pond that's clear of the waves, the frame and the gags' marks.
const area = Rect { left: -171, top: 429, right: 171, bottom: 550 }

// Where the middle of the capitals goes, if there's only one row and it has room there.
const usual_y = 483.0

const smallest_capital = face.height() / 30
const largest_capital = 33.0

// Two lines any larger than this would crowd the waves and the frame.
const largest_on_two_lines = 26.0

// Letters are squeezed sideways by the first of these, or as far as the second to fit a row.
const usual_squeeze = 0.9
const narrowest = 0.8

// This is in heights of a capital.
const row_gap = 0.18

// From the middle of the big comma's head to the words on each side, and to the baseline.
const before_comma = 25.0
const after_comma = 33.0
const below_comma = 5.5

pub const comma_outline = 3.0

pub type BadMotto = no_glyph(NoGlyph) | no_letters | too_long

// The big comma isn't among the words. Its head is at `comma_at`.
pub data Motto { words: Lettering, comma_at: Point }

// The spacing to trace it at. A small motto takes finer carving to keep its accents apart.
pub fn Motto.spacing(self) -> F64 {
  if @words.size < largest_capital { trace.fine_spacing } else { trace.usual_spacing }
}

// A comma that's big enough to stand on, with its head at the origin.
pub fn comma() -> Shape {
  tail = curve(10, part => bezier(point(6, 2), point(12, 28), point(-12, 40), part))
  disc(point(0, 0), 16).plus(stroke(tail, part => mix(10, 2, part)))
}

const comma_bounds = comma().bounds().grown(comma_outline)

// A line of words, the big comma or both, centered on x = 0. The capitals' middle is at y = 0.
data Row { glyphs: List<Glyph> = [], comma_at: Point? = none }

fn Row.bounds(self) -> Rect {
  bounds = Rect.enclosing(@glyphs, glyph => glyph.bounds())
  at = @comma_at else return bounds
  Rect { left, top, right, bottom } = comma_bounds
  bounds.joined(Rect.around([at + point(left, top), at + point(right, bottom)]))
}

fn width(sorts: [Sort]) -> F64 {
  if sorts.is_empty() { 0 } else { sorts[sorts.size - 1].bounds.right - sorts[0].bounds.left }
}

fn set_from(left: F64, sorts: [Sort], scale: Point) -> List<Glyph> {
  sorts.map(sort => sort.glyph.placed(Placement {
    at: point(left - sorts[0].bounds.left * scale.x, -font.middle * scale.y),
    scale,
  }))
}

// Returns none if the row is too wide. It has the big comma if `big` is an index of `sorts`.
fn set_row(sorts: [Sort], big: Int?, size: F64) -> Row? {
  at = if big is some(index) and 0 <= index < sorts.size { index } else { sorts.size }
  has_comma = at < sorts.size
  (before, after) = (sorts[..at], sorts[min(at + 1, sorts.size)..])
  comma_room = if not has_comma {
    0.0
  } else {
    before_comma + if after.is_empty() { comma_bounds.right } else { after_comma }
  }

  words_width = width(before) + width(after)
  scale = point(
    min(size * usual_squeeze / capital_height, (area.width() - comma_room) / words_width),
    size / capital_height,
  )

  // The smallest letters would be hard to tell apart if they were squeezed any more than usual.
  if scale.x < max(size * narrowest, smallest_capital * usual_squeeze) / capital_height {
    return none
  }

  left = -(words_width * scale.x + comma_room) / 2
  comma_x = left + width(before) * scale.x + before_comma
  Row {
    glyphs: set_from(left, before, scale) + set_from(comma_x + after_comma, after, scale),
    comma_at: if has_comma { point(comma_x, size / 2 - below_comma) } else { none },
  }
}

// Puts the rows one under another, or returns none if they're too tall. One of them has the comma.
fn stacked(rows: [Row], size: F64) -> Motto? {
  gap = size * row_gap
  height = rows.sum(row => row.bounds().height() + gap) - gap
  if height > area.height() { return none }

  var top = area.center().y - height / 2
  if rows.size == 1 { top = max(usual_y + rows[0].bounds().top, area.top) }

  var lines = List<List<Glyph>>(), comma_at: Point? = none
  for row in rows {
    down = Placement { at: point(0, top - row.bounds().top) }
    if not row.glyphs.is_empty() { lines.push(row.glyphs.map(glyph => glyph.placed(down))) }
    if row.comma_at is some(at) { comma_at = down.of(at) }
    top += row.bounds().height() + gap
  }

  Motto { words: Lettering { lines, size }, comma_at: comma_at else panic("a row has the comma") }
}

// Sets the sorts before `split` on one line, and any others on a second.
fn set_split(sorts: [Sort], big: Int?, split: Int, size: F64) -> Motto? {
  if split < sorts.size and size > largest_on_two_lines { return none }

  var rows: List<Row> = [try set_row(sorts[..split], big, size)]
  if split < sorts.size {
    rows.push(try set_row(sorts[split..], big.map(at => at - split), size))
  }

  if big is none { rows.push(Row { comma_at: point(0, 0) }) }
  stacked(rows, size)
}

// The first comma that has a space straight after it, and a letter or digit on each side.
fn find_big_comma(sorts: [Sort]) -> Int? {
  first = try sorts.find_where(sort => sort.glyph.is_letter_or_digit())
  last = try sorts.find_last_where(sort => sort.glyph.is_letter_or_digit())
  first + try sorts[first..last].find_where(sort => sort.glyph.text == "," and sort.seam is :space)
}

// Where the first line may end, best first: at the motto's end, and then the most evenly.
fn splits(sorts: [Sort], big: Int?) -> List<Int> {
  var inner = List<Int>()
  for at in 1..sorts.size {
    if sorts[at - 1].seam is :space and at != big { inner.push(at) }
  }

  inner.sort_by(at => (width(sorts[..at]) - width(sorts[at..])).abs())
  [sorts.size] + inner
}

// Sets a motto as large as fits, up to the usual size.
pub fn fit(text: Str) -> Motto {
  sorts = lettering.set_on_one_line(text, Style {}) catch missing {
    fail BadMotto.no_glyph(missing)
  }

  if not sorts.any(sort => sort.glyph.is_letter_or_digit()) { fail BadMotto.no_letters }

  big = find_big_comma(sorts)
  ways = splits(sorts, big)
  var size = largest_capital
  while size >= smallest_capital {
    for split in ways {
      if set_split(sorts, big, split, size) is some(motto) { return motto }
    }

    size -= 1
  }

  fail BadMotto.too_long
}
