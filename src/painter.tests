// Paints an SVG on a grid of points, for tests. Like the player, it shares no code with the
// program.
//
// It knows transforms, opacity, masks and clips, but only the shapes that the block and the sign
// are made of: rectangles and paths with straight sides. It lists any others that it has left out.
import colors
import ./geometry { Point, Rect, point }
import ./player { Element, Value, to_number }

// Each channel is from 0 to 255, and has been multiplied by `alpha`.
pub data Pixel { red: F64 = 0, green: F64 = 0, blue: F64 = 0, alpha: F64 = 0 }

pub fn Pixel.of(color: Str) -> Pixel {
  parsed = colors.parse(color) else panic("it's a color")
  Pixel { red: F64(parsed.red()), green: F64(parsed.green()), blue: F64(parsed.blue()), alpha: 1 }
}

fn Pixel.cover(edit self, top: Pixel, opacity: F64) {
  kept = 1 - top.alpha * opacity
  @red = @red * kept + top.red * opacity
  @green = @green * kept + top.green * opacity
  @blue = @blue * kept + top.blue * opacity
  @alpha = @alpha * kept + top.alpha * opacity
}

// The points are at the middles of its cells, and are numbered row by row.
pub data Grid { area: Rect, columns: Size, rows: Size }

pub fn Grid.size(self) -> Size { @columns * @rows }

fn Grid.cell(self) -> Point {
  point(@area.width() / F64(@columns), @area.height() / F64(@rows))
}

pub fn Grid.point(self, index: Int) -> Point {
  point(@area.left, @area.top)
    + point(F64(index % @columns) + 0.5, F64(index / @columns) + 0.5).times(@cell())
}

// The first column that's at or past x, and the same for a row.
fn Grid.column(self, x: F64) -> Int {
  ((x - @area.left) * F64(@columns) / @area.width() + 0.5).to_int_clamped(0, @columns)
}

fn Grid.row(self, y: F64) -> Int {
  ((y - @area.top) * F64(@rows) / @area.height() + 0.5).to_int_clamped(0, @rows)
}

// What an element inherits. `origin`, `across` and `down` are where its axes are on the grid.
data Context {
  origin: Point = point(0, 0),
  across: Point = point(1, 0),
  down: Point = point(0, 1),
  fill: Text = "#000",
  stroke: Text = "none",
  stroke_width: F64 = 1,
  is_even_odd: Bool = false,
}

fn Context.place(self, at: Point) -> Point { @origin + @across * at.x + @down * at.y }

fn Context.transform(edit self, source: Str) {
  Value { words, numbers } = Value.of(source)
  first = numbers[0]
  match words[0][..] {
    "translate(" => @origin = @place(point(first, numbers[1]))
    "scale(" => {
      @across = @across * first
      @down = @down * (numbers.get(1) else first)
    }
    "skewY(" => @across = @across + @down * first.to_radians().tan()
    "rotate(" => {
      pivot = point(numbers.get(1) else 0, numbers.get(2) else 0)
      (cos, sin, fixed) = (first.to_radians().cos(), first.to_radians().sin(), @place(pivot))
      (across, down) = (@across * cos + @down * sin, @down * cos - @across * sin)
      @across = across
      @down = down
      @origin = fixed - across * pivot.x - down * pivot.y
    }
    else => panic("the painter knows this transform")
  }
}

fn Context.enter(edit self, element: Element, time: F64) {
  if element.at("transform", time) is some(source) { @transform(source) }
  if element.at("fill", time) is some(color) { @fill = color }
  if element.at("stroke", time) is some(color) { @stroke = color }
  if element.at("stroke-width", time) is some(width) { @stroke_width = to_number(width) }
  if element.at("fill-rule", time) is some(rule) { @is_even_odd = rule == "evenodd" }
}

// The lines of a rectangle or a straight-sided path. A closed one ends where it began.
fn lines_of(element: Element, time: F64) -> List<List<Point>>? {
  if element.tag != "rect" { return element.lines }

  [x, y, width, height] = ["x", "y", "width", "height"].map(
    name => to_number(element.at(name, time) else "0")
  ) else panic("there are four")
  (right, bottom) = (x + width, y + height)
  [[point(x, y), point(right, y), point(right, bottom), point(x, bottom), point(x, y)]]
}

// How much of a line its first dash covers. The only dashes that it knows are for drawing a line
// in.
fn dashed_part(element: Element, time: F64) -> F64 {
  pattern = element.at("stroke-dasharray", time) else return 1
  offset = to_number(element.at("stroke-dashoffset", time) else "0")
  if pattern != "1 2" or element.get("pathLength") != "1" or not (0 <= offset <= 1) {
    panic("the painter knows these dashes")
  }

  1 - offset
}

pub data Painting { pixels: List<Pixel>, left_out: List<Text> = [] }

fn Painting.blank(grid: Grid) -> Painting {
  Painting { pixels: List.filled(grid.size(), Pixel {}) }
}

fn Painting.fill(edit self, grid: Grid, lines: [List<Point>], context: Context) {
  var crossings = List<(Int, Int)>()
  for line in lines {
    var from = context.place(line[line.size - 1]), from_row = grid.row(from.y)
    for corner in line {
      to = context.place(corner)
      to_row = grid.row(to.y)
      for row in min(from_row, to_row)..max(from_row, to_row) {
        x = from.x + (to.x - from.x) * (grid.point(row * grid.columns).y - from.y) / (to.y - from.y)
        crossings.push((row * grid.columns + grid.column(x), (to_row - from_row).sign()))
      }

      from = to
      from_row = to_row
    }
  }

  crossings.sort()
  var winding = 0, color = Pixel.of(context.fill)
  for at in 1..crossings.size {
    winding += crossings[at - 1].1
    if winding == 0 or (context.is_even_odd and winding % 2 == 0) { continue }
    for index in crossings[at - 1].0..crossings[at].0 { @pixels[index] = color }
  }
}

// Strokes the first `part` of a line, with round ends and joins.
fn Painting.stroke(edit self, grid: Grid, line: [Point], part: F64, context: Context) {
  color = Pixel.of(context.stroke)
  radius = context.stroke_width * context.down.length() / 2
  var length = 0.0
  for at in 1..line.size { length += (line[at] - line[at - 1]).length() }

  var left = length * part
  for at in 1..line.size {
    step = (line[at] - line[at - 1]).length()
    if left < 0 or step == 0 { continue }
    from = context.place(line[at - 1])
    to = context.place(line[at - 1].mix(line[at], min(left / step, 1)))
    left -= step

    for row in grid.row(min(from.y, to.y) - radius)..grid.row(max(from.y, to.y) + radius) {
      for column in grid.column(min(from.x, to.x) - radius)..grid.column(
        max(from.x, to.x) + radius
      ) {
        offset = grid.point(row * grid.columns + column) - from
        along = (offset.dot(to - from) / max((to - from).length_squared(), 1e-12)).clamp(0, 1)
        if (offset - (to - from) * along).length() <= radius {
          @pixels[row * grid.columns + column] = color
        }
      }
    }
  }
}

// A whole SVG, with its elements by their ids.
pub data Picture { root: Element, by_id: Map<Text, Element> }

fn add_ids(edit by_id: Map<Text, Element>, element: Element) {
  if element.attributes.get("id") is some(id) {
    if by_id.has(id) { panic("an id is used once") }
    by_id[id] = element
  }

  for child in element.children { add_ids(edit by_id, child) }
}

pub fn Picture.of(source: Str) -> Picture {
  var root = player.parse(source), by_id = Map<Text, Element>()
  add_ids(edit by_id, root)
  Picture { root, by_id }
}

pub fn Picture.target(self, link: Str) -> read Element {
  id = link.trim_prefix("url(").trim_suffix(")").trim_prefix("#")
  @by_id.get(id) else panic("a link has a target")
}

// How much of each point a mask or a clip lets through.
fn Picture.stencil(self, link: Str, grid: Grid, time: F64, user: Context) -> List<F64> {
  stencil = @target(link)
  var context = Context { origin: user.origin, across: user.across, down: user.down }
  context.enter(@root, time)
  if stencil.tag == "clipPath" {
    context.is_even_odd = @root.at("clip-rule", time) == "evenodd"
  }

  var painting = Painting.blank(grid)
  for child in stencil.children { @draw(edit painting, child, grid, time, context) }
  if not painting.left_out.is_empty() { panic("the painter knows all of a mask or a clip") }
  if stencil.tag == "clipPath" { return painting.pixels.map(pixel => pixel.alpha) }
  painting.pixels.map(pixel => (pixel.red + pixel.green + pixel.blue) / 765)
}

fn Picture.draw_content(
  self,
  edit painting: Painting,
  element: Element,
  grid: Grid,
  time: F64,
  context: Context,
) {
  if element.tag == "use" {
    @draw(edit painting, @target(element.get("href")), grid, time, context)
  } else if element.tag == "g" {
    for child in element.children { @draw(edit painting, child, grid, time, context) }
  } else if lines_of(element, time) is some(lines) {
    if context.fill != "none" { painting.fill(grid, lines, context) }
    if context.stroke == "none" { return }
    for line in lines {
      painting.stroke(grid, line, dashed_part(element, time), context)
    }
  } else {
    painting.left_out.push(element.tag)
  }
}

fn Picture.draw(
  self,
  edit painting: Painting,
  element: Element,
  grid: Grid,
  time: F64,
  outer: Context,
) {
  if ["defs", "title", "clipPath"].has(element.tag) or element.at("display", time) == "none" {
    return
  }

  var context = outer
  context.enter(element, time)
  opacity = to_number(element.at("opacity", time) else "1")
  links =
    ["mask", "clip-path"].filter_map(name => element.at(name, time)).filter(link => link != "none")
  if opacity == 0 { return }
  if opacity == 1 and links.is_empty() {
    @draw_content(edit painting, element, grid, time, context)
    return
  }

  var layer = Painting.blank(grid)
  @draw_content(edit layer, element, grid, time, context)
  stencils = links.map(link => @stencil(link, grid, time, context))
  for index, pixel in layer.pixels {
    if pixel.alpha == 0 { continue }
    var share = opacity
    for stencil in stencils { share *= stencil[index] }
    painting.pixels[index].cover(pixel, share)
  }

  painting.left_out.append(layer.left_out)
}

// Paints some of the picture's elements, as if they were directly inside its root.
pub fn Picture.paint(self, elements: [Element], grid: Grid, time: F64) -> Painting {
  var painting = Painting.blank(grid), context = Context {}
  context.enter(@root, time)
  for element in elements { @draw(edit painting, element, grid, time, context) }
  painting
}

test "the painter masks, mirrors, clips and draws a line in" {
  picture = Picture.of("""
    <svg fill-rule='evenodd'><defs><clipPath id='c'><rect width='1' height='3'/></clipPath>
    <mask id='m'><rect width='9' height='9' fill='#fff'/><path d='M0 0 3 0 3 1 0 1ZM1 0 2 0 2 1 1 1Z'/></mask></defs>
    <g transform='translate(4 0)'><rect transform='scale(-1 1)' width='4' height='1' mask='url(#m)'/></g>
    <path d='M0 1.5 4 1.5' fill='none' stroke='#000' stroke-width='.2' pathLength='1' stroke-dasharray='1 2' stroke-dashoffset='.5'/>
    <rect y='2' width='4' height='1' clip-path='url(#c)'/><circle r='9'/></svg>
    """)

  grid = Grid { area: Rect { left: 0, top: 0, right: 4, bottom: 3 }, columns: 4, rows: 3 }
  painting = picture.paint(picture.root.children, grid, 0)
  expect painting.pixels.map(pixel => pixel.alpha) == [1, 0, 1, 0, 1, 1, 0, 0, 1, 0, 0, 0]
  expect painting.left_out == ["circle"]
}
