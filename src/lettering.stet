// Sets a name in lines, as large as will fit.
import unicode
import ./breaks { Break, Seam }
import ./font { Glyph, Style, capital_height }
import ./geometry { Rect, point }
import ./shape { Placement, Shape, union }

// Any smaller than this, and the carving closes up the letters.
pub const smallest_capital = 28.0
const largest_capital = 165.0

// Letters can be squeezed or stretched sideways to fill a line.
const narrowest = 0.8
const widest = 1.12

// These are in the font's units.
const letter_gap = 1.15
const word_gap = 5.4
const line_gap = 2.3

pub type Unreadable = no_letters | empty_line | too_long

// `size` is the height of a capital.
pub data Lettering { lines: List<List<Glyph>>, size: F64 }

pub fn Lettering.glyphs(self) -> List<Glyph> { @lines.flat_map(line => line) }
pub fn Lettering.shape(self) -> Shape { union(@glyphs().map(glyph => glyph.shape())) }

pub fn Lettering.placed(self, placement: Placement) -> Lettering {
  Lettering {
    lines: @lines.map(line => line.map(glyph => glyph.placed(placement))),
    size: @size * placement.scale.y,
  }
}

pub fn Lettering.bounds(self) -> Rect { Rect.enclosing(@glyphs(), glyph => glyph.bounds()) }

// A glyph in its place on one endless line, and the seam after it.
pub data Sort { glyph: Glyph, bounds: Rect, seam: Seam }

pub fn set_on_one_line(text: Str, style: Style) -> List<Sort> {
  var sorts = List<Sort>()
  for word in unicode.words(text) {
    glyphs = font.glyphs(word, style)
    seams = breaks.seams(glyphs)
    for at, glyph in glyphs {
      gap = if at == 0 { word_gap } else { letter_gap }
      x = if sorts.last() is some(before) { before.glyph.advance_to(glyph) + gap } else { 0.0 }
      placed = glyph.placed(Placement { at: point(x, 0) })
      sorts.push(Sort { bounds: placed.bounds(), glyph: placed, seam: seams[at] })
    }
  }

  sorts
}

fn extent(sorts: [Sort]) -> Rect { Rect.enclosing(sorts, sort => sort.bounds) }

// The most that a line can hold at this scale, in the font's units.
fn line_width(area: Rect, scale: F64) -> F64 { area.width() / (scale * narrowest) }

// The scale of each size of capital, from the largest to the smallest.
const scales = List.filled_by(
  (largest_capital - smallest_capital + 1).to_int() else panic("it's a whole number"),
  step => (largest_capital - F64(step)) / capital_height,
)

fn height(lines: [[Sort]]) -> F64 {
  var total = -line_gap
  for line in lines { total += extent(line).height() + line_gap }
  total
}

fn centered(lines: [[Sort]], area: Rect, scale: F64) -> Lettering {
  var top = area.center().y - height(lines) * scale / 2, placed = List<List<Glyph>>()
  for line in lines {
    bounds = extent(line)
    scale_x = min(scale * widest, area.width() / bounds.width())
    placement = Placement {
      at: point(area.center().x - bounds.center().x * scale_x, top - bounds.top * scale),
      scale: point(scale_x, scale),
    }

    placed.push(line.map(sort => sort.glyph.placed(placement)))
    top += (bounds.height() + line_gap) * scale
  }

  Lettering { lines: placed, size: scale * capital_height }
}

// Sets these very lines, as large as they fit.
fn fit_as_typed(lines: [[Sort]], area: Rect) -> Lettering {
  for scale in scales {
    if lines.any(line => extent(line).width() > line_width(area, scale)) { continue }
    if height(lines) * scale <= area.height() { return centered(lines, area, scale) }
  }

  fail Unreadable.too_long
}

// Fills each line in turn. Returns none if something that can't be split is wider than a line.
fn wrap(sorts: [Sort], allowed: [Break], width: F64) -> List<[Sort]>? {
  var lines = List<[Sort]>(), start: Size = 0, ahead = allowed
  while start < sorts.size {
    (rest, left) = (sorts[start..], sorts[start].bounds.left)
    room = rest.find_where(sort => sort.bounds.right - left > width) else rest.size
    chosen = try breaks.best(ahead, start + room)
    lines.push(sorts[start..ahead[chosen].at])
    start = ahead[chosen].at
    ahead = ahead[chosen + 1..]
  }

  lines
}

// The lines at this scale, made as even as they can be, or none if they don't fit.
fn lines_that_fit(sorts: [Sort], allowed: [Break], area: Rect, scale: F64) -> List<[Sort]>? {
  var width = line_width(area, scale)
  var lines = try wrap(sorts, allowed, width)
  if height(lines) * scale > area.height() { return none }

  while wrap(sorts, allowed, width - 4) is some(evener) and evener.size == lines.size {
    if height(evener) * scale <= area.height() { lines = evener }
    width -= 4
  }

  lines
}

// Breaks one long line at its seams, so that it's as large as fits.
pub fn fit_wrapped(sorts: [Sort], area: Rect) -> Lettering {
  longest = line_width(area, smallest_capital / capital_height)
  allowed = breaks.allowed(
    sorts.map(sort => sort.seam),
    (start, end) => extent(sorts[start..end]).width() > longest,
  )

  for scale in scales {
    if lines_that_fit(sorts, allowed, area, scale) is some(lines) {
      return centered(lines, area, scale)
    }
  }

  fail Unreadable.too_long
}

// Each `|` starts a new line, and a name that has one breaks nowhere else.
pub fn fit(name: Str, style: Style, area: Rect) -> Lettering {
  typed = name.split('|').map(line => set_on_one_line(line, style))
  if typed.size > 1 and typed.any(line => line.is_empty()) { fail Unreadable.empty_line }
  if not typed.any(line => line.any(sort => sort.glyph.is_letter_or_digit())) {
    fail Unreadable.no_letters
  }

  if typed.size == 1 { return fit_wrapped(typed[0], area) }
  fit_as_typed(typed.map(line => line[..]), area)
}

// The name with one space in place of each `|` and the spaces beside it.
pub fn unbroken(name: Str) -> Text {
  var lines = name.split('|').list()
  for at in 1..lines.size {
    lines[at - 1] = unicode.split_suffix_where(lines[at - 1], one => one.is_space()).0
    lines[at] = unicode.split_prefix_where(lines[at], one => one.is_space()).1
  }

  lines.join(" ")
}

// One line of the program's own words, centered on the origin.
pub fn caption(text: Str, size: F64) -> Lettering {
  sorts = set_on_one_line(text, Style {}) catch _ { panic("the font has the program's own words") }
  scale = size / capital_height
  half = point(extent(sorts).width() * scale * 0.9, size) / 2
  centered([sorts[..]], Rect.around([-half, half]), scale)
}
