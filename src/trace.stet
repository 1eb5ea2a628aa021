// Finds a shape's outline: samples the distance to its edge on a grid, and follows the zero line.
import ./geometry {
  Outline, Point, Rect, closest_part, crosses_left_of, distance_to_segment, point,
}
import ./shape { Nib, Shape }

// The distance between samples. A gap that's narrower than this may be missed.
pub const usual_spacing = 1.5
pub const fine_spacing = 0.5

// Distances only matter near an edge, so they aren't measured beyond this.
const reach = 3.0

// How far an outline may stray from the shape, to save corners.
const tolerance = 0.22

// The distance from each sample to the shape's edge, which is negative inside the shape.
type Grid { origin: Point, spacing: F64, columns: Size, rows: Size, distances: List<F64> }

fn whole(number: F64) -> Int { number.to_int() else panic("a shape has finite coordinates") }

// Grids of one spacing are on the same lattice, so two shapes that share an edge agree on it.
fn Grid.around(bounds: Rect, spacing: F64) -> Grid {
  area = bounds.grown(reach + spacing)
  origin = point((area.left / spacing).floor(), (area.top / spacing).floor()) * spacing
  columns = whole(((area.right - origin.x) / spacing).ceil()) + 1
  rows = whole(((area.bottom - origin.y) / spacing).ceil()) + 1
  Grid { origin, spacing, columns, rows, distances: List.filled(columns * rows, reach) }
}

fn Grid.blank(self) -> Grid {
  Grid {
    origin: @origin,
    spacing: @spacing,
    columns: @columns,
    rows: @rows,
    distances: List.filled(@distances.size, reach),
  }
}

fn Grid.position(self, column: Int, row: Int) -> Point {
  @origin + point(F64(column), F64(row)) * @spacing
}

// The samples that are within reach of a rectangle. `right` and `bottom` are one past the last.
data Window { left: Int, top: Int, right: Int, bottom: Int }

fn Grid.window(self, bounds: Rect) -> Window {
  area = bounds.grown(reach)
  Window {
    left: ((area.left - @origin.x) / @spacing).to_int_clamped(0, @columns),
    top: ((area.top - @origin.y) / @spacing).to_int_clamped(0, @rows),
    right: ((area.right - @origin.x) / @spacing + 1).to_int_clamped(0, @columns),
    bottom: ((area.bottom - @origin.y) / @spacing + 1).to_int_clamped(0, @rows),
  }
}

fn Grid.paint(edit self, shape: Shape) {
  match shape {
    :sweep(from, to) => @paint_sweep(from, to)
    :polygon(corners, margin) => @paint_polygon(corners, margin)
    :union(parts) => for part in parts { @paint(part) }
    :difference(kept, removed) => @paint_overlap(kept, removed, -1)
    :intersection(first, second) => @paint_overlap(first, second, 1)
  }
}

// Paints the part of `first` that's inside `second`, or outside it if `sign` is -1.
fn Grid.paint_overlap(edit self, first: Shape, second: Shape, sign: F64) {
  var one = @blank(), other = @blank()
  one.paint(first)
  other.paint(second)
  for at in 0..@distances.size {
    @distances[at] = min(@distances[at], max(one.distances[at], sign * other.distances[at]))
  }
}

fn Grid.paint_sweep(edit self, from: Nib, to: Nib) {
  widest = from.radius.max(to.radius)
  if widest.x <= 0 or widest.y <= 0 { return }  // It has been shrunk to nothing.

  // Stretching y by this much makes the pen round.
  stretch = point(1, widest.x / widest.y)
  start = from.at.times(stretch)
  end = to.at.times(stretch)
  window = @window(from.bounds().joined(to.bounds()))
  for row in window.top..window.bottom {
    for column in window.left..window.right {
      sample = @position(column, row).times(stretch)
      part = closest_part(start, end, sample)
      radius = geometry.mix(from.radius.x, to.radius.x, part)
      edit distance = @distances[row * @columns + column]
      distance = min(distance, (sample - start.mix(end, part)).length() - radius)
    }
  }
}

fn Grid.paint_polygon(edit self, corners: [Point], margin: F64) {
  far = reach + margin.abs()
  edges = List.filled_by(corners.size, at => (corners[at], corners[(at + 1) % corners.size]))
  window = @window(Rect.around(corners).grown(far))
  for row in window.top..window.bottom {
    y = @position(0, row).y
    nearby = edges.filter(((from, to)) => min(from.y, to.y) - far <= y <= max(from.y, to.y) + far)
    for column in window.left..window.right {
      sample = @position(column, row)
      var gap = far, is_inside = false
      for (from, to) in nearby {
        if crosses_left_of(from, to, sample) { is_inside = not is_inside }
        if min(from.x, to.x) - far <= sample.x <= max(from.x, to.x) + far {
          gap = min(gap, distance_to_segment(from, to, sample))
        }
      }

      edit distance = @distances[row * @columns + column]
      distance = min(distance, (if is_inside { -gap } else { gap }) - margin)
    }
  }
}

// The line between two neighboring samples, as their indexes in order.
type Link = (Int, Int)

fn Grid.crossing(self, link: Link) -> Point {
  (first, second) = link
  part = @distances[first] / (@distances[first] - @distances[second])
  @position(first % @columns, first / @columns)
    .mix(@position(second % @columns, second / @columns), part)
}

// For each link that the edge crosses, finds the next one, by marching squares.
fn Grid.next_links(self) -> Map<Link, Link> {
  var next = Map<Link, Link>()
  for row in 0..@rows - 1 {
    for column in 0..@columns - 1 {
      first = row * @columns + column
      corners = [first, first + 1, first + 1 + @columns, first + @columns]
      is_inside = [
        @distances[corners[0]] < 0,
        @distances[corners[1]] < 0,
        @distances[corners[2]] < 0,
        @distances[corners[3]] < 0,
      ]

      // Going clockwise around the square, pair each way in with the next way out.
      for way_in in 0..4 {
        if is_inside[way_in] or not is_inside[(way_in + 1) % 4] { continue }
        var way_out = (way_in + 1) % 4
        while is_inside[(way_out + 1) % 4] { way_out = (way_out + 1) % 4 }
        next[side(corners, way_in)] = side(corners, way_out)
      }
    }
  }

  next
}

fn side(corners: [Int], number: Int) -> Link {
  (from, to) = (corners[number], corners[(number + 1) % 4])
  (min(from, to), max(from, to))
}

// Adds the corners that are needed to follow `line`, apart from its last (Douglas-Peucker).
fn add_simplified(edit kept: List<Point>, line: [Point]) {
  last = line.size - 1
  var farthest = 0, worst = tolerance
  for at in 1..last {
    error = distance_to_segment(line[0], line[last], line[at])
    if error > worst {
      farthest = at
      worst = error
    }
  }

  if farthest == 0 {
    // A tenth of a unit is what the SVG holds, so that it has exactly this outline.
    kept.push(line[0].map(coordinate => coordinate.round_to(1)))
    return
  }

  add_simplified(edit kept, line[..farthest + 1])
  add_simplified(edit kept, line[farthest..])
}

pub fn outline(shape: Shape, spacing: F64 = usual_spacing) -> Outline {
  bounds = shape.bounds()
  if bounds.is_empty() { return Outline([]) }

  var grid = Grid.around(bounds, spacing)
  grid.paint(shape)

  var next = grid.next_links(), rings = List<List<Point>>()
  for start in next.keys() {
    var line: List<Point> = [grid.crossing(start)], link = start
    while next.swap_remove(link) is some(following) {
      line.push(grid.crossing(following))
      link = following
    }

    var ring = List<Point>()
    add_simplified(edit ring, line)
    if ring.size >= 3 { rings.push(ring) }
  }

  Outline(rings)
}
