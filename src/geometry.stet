// Points, rectangles and outlines. As in SVG, y grows downward.
import vectors { Vec2 }

pub type Point = Vec2<F64>

pub fn point(x: F64, y: F64) -> Point { Point { x, y } }

// The point at this distance from the origin, at an angle clockwise from the x axis.
pub fn polar(distance: F64, degrees: F64) -> Point {
  point(degrees.to_radians().cos(), degrees.to_radians().sin()) * distance
}

pub fn mix(from: F64, to: F64, part: F64) -> F64 { from + (to - from) * part }

// Returns `count + 1` points along a curve, whose parameter runs from 0 to 1.
pub fn curve(count: Size, at: fn(F64) -> Point) -> List<Point> {
  List.filled_by(count + 1, step => at(F64(step) / F64(count)))
}

pub fn bezier(from: Point, control: Point, to: Point, part: F64) -> Point {
  from.mix(control, part).mix(control.mix(to, part), part)
}

pub fn length(line: [Point]) -> F64 {
  var total = 0.0
  for at in 1..line.size { total += (line[at] - line[at - 1]).length() }
  total
}

// How far along a segment, from 0 to 1, it comes closest to `target`.
pub fn closest_part(from: Point, to: Point, target: Point) -> F64 {
  along = to - from
  if along.length_squared() == 0 { return 0 }
  ((target - from).dot(along) / along.length_squared()).clamp(0, 1)
}

pub fn distance_to_segment(from: Point, to: Point, target: Point) -> F64 {
  (target - from.mix(to, closest_part(from, to, target))).length()
}

// Whether a ray that goes left from `target` crosses a segment.
pub fn crosses_left_of(from: Point, to: Point, target: Point) -> Bool {
  (from.y > target.y) != (to.y > target.y)
    and mix(from.x, to.x, (target.y - from.y) / (to.y - from.y)) < target.x
}

pub data Rect { left: F64, top: F64, right: F64, bottom: F64 }

// The rectangle around no points, which any other contains.
pub const nowhere = Rect { left: 1e9, top: 1e9, right: -1e9, bottom: -1e9 }

// The smallest rectangle that contains the bounds of every item.
pub fn Rect.enclosing<T>(items: [T], bounds_of: fn(T) -> Rect) -> Rect {
  var bounds = nowhere
  for item in items { bounds = bounds.joined(bounds_of(item)) }
  bounds
}

pub fn Rect.around(points: [Point]) -> Rect {
  Rect.enclosing(points, at => Rect { left: at.x, top: at.y, right: at.x, bottom: at.y })
}

pub fn Rect.width(self) -> F64 { @right - @left }
pub fn Rect.height(self) -> F64 { @bottom - @top }
pub fn Rect.center(self) -> Point { point(@left + @right, @top + @bottom) / 2 }
pub fn Rect.is_empty(self) -> Bool { @left > @right or @top > @bottom }

pub fn Rect.holds(self, at: Point) -> Bool { @left <= at.x <= @right and @top <= at.y <= @bottom }

pub fn Rect.grown(self, margin: F64) -> Rect {
  Rect {
    left: @left - margin,
    top: @top - margin,
    right: @right + margin,
    bottom: @bottom + margin,
  }
}

pub fn Rect.joined(self, other: Rect) -> Rect {
  Rect {
    left: min(@left, other.left),
    top: min(@top, other.top),
    right: max(@right, other.right),
    bottom: max(@bottom, other.bottom),
  }
}

pub fn Rect.overlap(self, other: Rect) -> Rect {
  shared_part = Rect {
    left: max(@left, other.left),
    top: max(@top, other.top),
    right: min(@right, other.right),
    bottom: min(@bottom, other.bottom),
  }

  if shared_part.is_empty() { nowhere } else { shared_part }
}

// An area, given as closed rings. A ring inside another is a hole, as in SVG's even-odd rule.
pub type Outline { pub readonly rings: List<List<Point>>, pub readonly bounds: Rect }

pub fn Outline.new(take rings: List<List<Point>>) -> Outline {
  bounds = Rect.enclosing(rings, ring => Rect.around(ring))
  Outline { rings, bounds }
}

pub fn Outline.covers(self, target: Point) -> Bool {
  if not @bounds.holds(target) { return false }

  var is_inside = false
  for ring in @rings {
    for at, from in ring {
      if crosses_left_of(from, ring[(at + 1) % ring.size], target) { is_inside = not is_inside }
    }
  }

  is_inside
}
