// Shapes that can be joined, subtracted and fattened. trace.stet turns one into an Outline.
import ./geometry { Point, Rect, point, polar }

// One touch of an oval pen.
pub data Nib { at: Point, radius: Point }

pub type Shape =
  | sweep(Nib, Nib)  // all that the pen covers as it slides from one touch to the next
  | polygon(corners: List<Point>, margin: F64)
  | union(List<Shape>)
  | difference(Shape, Shape)
  | intersection(Shape, Shape)

pub fn oval(center: Point, radius_x: F64, radius_y: F64) -> Shape {
  nib = Nib { at: center, radius: point(radius_x, radius_y) }
  :sweep(nib, nib)
}

pub fn disc(center: Point, radius: F64) -> Shape { oval(center, radius, radius) }

pub fn polygon(corners: [Point]) -> Shape { :polygon(corners, 0) }

pub fn rectangle(rect: Rect) -> Shape {
  Rect { left, top, right, bottom } = rect
  polygon([point(left, top), point(right, top), point(right, bottom), point(left, bottom)])
}

pub fn union(parts: [Shape]) -> Shape { :union(parts) }

pub fn pen_stroke(nibs: [Nib]) -> Shape {
  :union(List.filled_by(nibs.size, at => Shape.sweep(nibs[max(at - 1, 0)], nibs[at])))
}

// A line whose radius depends on how far along its points it is, from 0 to 1.
pub fn stroke(points: [Point], radius: fn(F64) -> F64) -> Shape {
  require points.size >= 2

  pen_stroke(List.filled_by(points.size, at => {
    size = radius(F64(at) / F64(points.size - 1))
    Nib { at: points[at], radius: point(size, size) }
  }))
}

// The mark that a gouge leaves: pointed where it goes in and out, and `radius` in the middle.
pub fn sliver(from: Point, to: Point, radius: F64, bend: F64 = 0) -> Shape {
  control = from.mix(to, 0.5) + (to - from).perpendicular().normalize_or_zero() * bend
  points = geometry.curve(10, part => geometry.bezier(from, control, to, part))
  stroke(points, part => 0.3 + radius * 4 * part * (1 - part))
}

pub fn Shape.plus(take self, other: Shape) -> Shape { :union([self, other]) }
pub fn Shape.minus(take self, other: Shape) -> Shape { :difference(self, other) }
pub fn Shape.within(self, other: Shape) -> Shape { :intersection(self, other) }

// Moves every edge outward, or inward if `margin` is negative.
pub fn Shape.grown(self, margin: F64) -> Shape {
  extra = point(margin, margin)
  match self {
    :sweep(from, to) =>
      :sweep(Nib { ..from, radius: from.radius + extra }, Nib { ..to, radius: to.radius + extra })
    :polygon(corners, before) => :polygon(corners, before + margin)
    :union(parts) => :union(parts.map(part => part.grown(margin)))
    :difference(kept, removed) => :difference(kept.grown(margin), removed.grown(-margin))
    :intersection(first, second) => :intersection(first.grown(margin), second.grown(margin))
  }
}

// Scales, then turns, then moves. A negative scale mirrors. Oval nibs stay upright.
pub data Placement { at: Point = point(0, 0), scale: Point = point(1, 1), degrees: F64 = 0 }

pub fn Placement.of(self, local: Point) -> Point {
  @at + local.times(@scale).rotate(polar(1, @degrees))
}

pub fn Nib.placed(self, placement: Placement) -> Nib {
  Nib { at: placement.of(@at), radius: @radius.times(placement.scale.abs()) }
}

pub fn Shape.placed(self, placement: Placement) -> Shape {
  match self {
    :sweep(from, to) => :sweep(from.placed(placement), to.placed(placement))
    :polygon(corners, margin) =>
      :polygon(corners.map(corner => placement.of(corner)), margin * placement.scale.y.abs())
    :union(parts) => :union(parts.map(part => part.placed(placement)))
    :difference(kept, removed) => :difference(kept.placed(placement), removed.placed(placement))
    :intersection(first, second) => :intersection(first.placed(placement), second.placed(placement))
  }
}

pub fn Shape.moved(self, by: Point) -> Shape { @placed(Placement { at: by }) }
pub fn Shape.mirrored(self) -> Shape { @placed(Placement { scale: point(-1, 1) }) }

pub fn Nib.bounds(self) -> Rect { Rect.around([@at - @radius, @at + @radius]) }

// A rectangle that the shape stays inside.
pub fn Shape.bounds(self) -> Rect {
  match self {
    :sweep(from, to) => from.bounds().joined(to.bounds())
    :polygon(corners, margin) => Rect.around(corners).grown(max(margin, 0))
    :union(parts) => Rect.enclosing(parts, part => part.bounds())
    :difference(kept, _) => kept.bounds()
    :intersection(first, second) => first.bounds().overlap(second.bounds())
  }
}
