// Sets a name in lines, as large as will fit.
import unicode
import ./breaks { Rules, Seam }
import ./font { Glyph, Style, capital_height }
import ./geometry { Rect, point }
import ./shape { Placement, Shape, union }

// Any smaller than this, and the carving closes up the letters.
pub const smallest_capital = 28.0
const largest_capital = 165.0

// Letters can be squeezed or stretched sideways to fill a line.
const narrowest = 0.8
const widest = 1.12

// These are in the font's units.
const letter_gap = 1.15
const word_gap = 5.4
const line_gap = 2.3

pub type Unreadable = no_letters | empty_line | too_long

// `size` is the height of a capital.
pub data Lettering { lines: List<List<Glyph>>, size: F64 }

pub fn Lettering.glyphs(self) -> List<Glyph> { @lines.flat_map(line => line) }
pub fn Lettering.shape(self) -> Shape { union(@glyphs().map(glyph => glyph.shape())) }

pub fn Lettering.placed(self, placement: Placement) -> Lettering {
  Lettering {
    lines: @lines.map(line => line.map(glyph => glyph.placed(placement))),
    size: @size * placement.scale.y,
  }
}

pub fn Lettering.bounds(self) -> Rect { Rect.enclosing(@glyphs(), glyph => glyph.bounds()) }

// A glyph in its place on one endless line.
pub data Sort { glyph: Glyph, bounds: Rect, is_before_space: Bool, seam: Seam, may_end_line: Bool }

pub fn set_on_one_line(text: Str, style: Style, rules: Rules = :careful) -> List<Sort> {
  var sorts = List<Sort>()
  for word in unicode.words(text) {
    glyphs = font.glyphs(word, style)
    seams = breaks.seams(glyphs, rules)
    for at, glyph in glyphs {
      gap = if at == 0 { word_gap } else { letter_gap }
      x = if sorts.last() is some(before) { before.glyph.advance_to(glyph) + gap } else { 0.0 }
      placed = glyph.placed(Placement { at: point(x, 0) })
      sorts.push(Sort {
        bounds: placed.bounds(),
        glyph: placed,
        is_before_space: at == glyphs.size - 1,
        seam: seams[at],
        may_end_line: seams[at] == :word_end,
      })
    }
  }

  sorts
}

fn extent(sorts: [Sort]) -> Rect { Rect.enclosing(sorts, sort => sort.bounds) }

// The most that a line can hold at this scale, in the font's units.
fn line_width(area: Rect, scale: F64) -> F64 { area.width() / (scale * narrowest) }

// A line may end at a worse kind of seam only where the better kinds leave a stretch that's too
// wide for a line at any size.
fn open_seams(edit sorts: List<Sort>, area: Rect) {
  longest = line_width(area, smallest_capital / capital_height)
  for seam in Seam.all[1..] {
    var start = 0
    for end in 1..=sorts.size {
      if not sorts[end - 1].may_end_line { continue }

      if extent(sorts[start..end]).width() > longest {
        for at in start..end {
          if sorts[at].seam == seam { sorts[at].may_end_line = true }
        }
      }

      start = end
    }
  }
}

// The sorts from `start` up to `end`.
data Line { start: Size, end: Size }

// Fills each line in turn, and splits a piece only if it starts the line. Returns none if something
// that can't be split is wider than a line.
fn wrap(sorts: [Sort], width: F64) -> List<Line>? {
  var lines = List<Line>(), start: Size = 0
  while start < sorts.size {
    var end = start, split = start, fitting = start
    while fitting < sorts.size and sorts[fitting].bounds.right - sorts[start].bounds.left <= width {
      sort = sorts[fitting]
      fitting += 1
      if not sort.may_end_line { continue }
      if sort.seam is :word_end | :piece_end { end = fitting } else { split = fitting }
    }

    if end == start { end = split }
    if end == start { return none }
    lines.push(Line { start, end })
    start = end
  }

  lines
}

fn height(sorts: [Sort], lines: [Line]) -> F64 {
  var total = -line_gap
  for line in lines {
    total += extent(sorts[line.start..line.end]).height() + line_gap
  }

  total
}

// The lines at this scale, made as even as they can be, or none if they don't fit.
fn lines_that_fit(sorts: [Sort], area: Rect, scale: F64) -> List<Line>? {
  var width = line_width(area, scale)
  var lines = try wrap(sorts, width)
  if height(sorts, lines) * scale > area.height() { return none }

  while wrap(sorts, width - 4) is some(evener) and evener.size == lines.size {
    if height(sorts, evener) * scale <= area.height() { lines = evener }
    width -= 4
  }

  lines
}

// The lines as they were typed, or none if they don't fit at this scale.
fn kept_if_they_fit(sorts: [Sort], lines: [Line], area: Rect, scale: F64) -> List<Line>? {
  width = line_width(area, scale)
  if lines.any(line => extent(sorts[line.start..line.end]).width() > width) { return none }
  if height(sorts, lines) * scale > area.height() { return none }
  copy lines
}

fn centered(sorts: [Sort], lines: [Line], area: Rect, scale: F64) -> Lettering {
  var top = area.center().y - height(sorts, lines) * scale / 2, placed = List<List<Glyph>>()
  for line in lines {
    bounds = extent(sorts[line.start..line.end])
    scale_x = min(scale * widest, area.width() / bounds.width())
    placement = Placement {
      at: point(area.center().x - bounds.center().x * scale_x, top - bounds.top * scale),
      scale: point(scale_x, scale),
    }

    placed.push(sorts[line.start..line.end].map(sort => sort.glyph.placed(placement)))
    top += (bounds.height() + line_gap) * scale
  }

  Lettering { lines: placed, size: scale * capital_height }
}

// Each `|` starts a new line, and a name that has one breaks nowhere else.
pub fn fit(name: Str, style: Style, area: Rect, rules: Rules = :careful) -> Lettering {
  var sorts = List<Sort>(), typed = List<Line>()
  for line in name.split('|') {
    start = sorts.size
    sorts.append(set_on_one_line(line, style, rules))
    typed.push(Line { start, end: sorts.size })
  }

  has_breaks = typed.size > 1
  if has_breaks and typed.any(line => line.start == line.end) { fail Unreadable.empty_line }
  if not sorts.any(sort => sort.glyph.is_letter_or_digit()) { fail Unreadable.no_letters }

  open_seams(edit sorts, area)
  var size = largest_capital
  while size >= smallest_capital {
    scale = size / capital_height
    fitting = if has_breaks {
      kept_if_they_fit(sorts, typed, area, scale)
    } else {
      lines_that_fit(sorts, area, scale)
    }

    if fitting is some(lines) { return centered(sorts, lines, area, scale) }
    size -= 1
  }

  fail Unreadable.too_long
}

// The name with one space in place of each `|` and the spaces beside it.
pub fn unbroken(name: Str) -> Text {
  var lines = name.split('|').list()
  for at in 1..lines.size {
    lines[at - 1] = unicode.split_suffix_where(lines[at - 1], one => one.is_space()).0
    lines[at] = unicode.split_prefix_where(lines[at], one => one.is_space()).1
  }

  lines.join(" ")
}

// One line of the program's own words, centered on the origin.
pub fn caption(text: Str, size: F64) -> Lettering {
  sorts = set_on_one_line(text, Style {}) catch _ { panic("the font has the program's own words") }
  line = Line { start: 0, end: sorts.size }
  scale = size / capital_height
  half = point(extent(sorts).width() * scale * 0.9, size) / 2
  centered(sorts, [line], Rect.around([-half, half]), scale)
}
