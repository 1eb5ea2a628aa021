import ./shape { Placement, disc, oval, rectangle }

type Coordinate = Int where -30 <= it <= 30
type Radius = Int where 4 <= it <= 25
data Circle { x: Coordinate, y: Coordinate, radius: Radius }
type Operation = plus | minus | within

fn Circle.shape(self) -> Shape { disc(point(F64(@x), F64(@y)), F64(@radius)) }

// How far inside the circle a point is.
fn Circle.depth(self, x: Int, y: Int) -> F64 { F64(@radius) - F64(x - @x).hypot(F64(y - @y)) }

test "an outline covers what its shape does" (first: Circle, second: Circle, operation: Operation) {
  traced = outline(match operation {
    :plus => first.shape().plus(second.shape())
    :minus => first.shape().minus(second.shape())
    :within => first.shape().within(second.shape())
  })

  for x in -60..60 by 4 {
    for y in -60..60 by 4 {
      (one, other) = (first.depth(x, y), second.depth(x, y))
      if min(one.abs(), other.abs()) < 1 { continue }  // It's on an edge.
      expect traced.covers(point(F64(x), F64(y))) == match operation {
        :plus => one > 0 or other > 0
        :minus => one > 0 and other < 0
        :within => one > 0 and other > 0
      }
    }
  }
}

test "a frame is two rings, and growing it thickens both sides" {
  square = rectangle(Rect { left: -20, top: -20, right: 20, bottom: 20 })
  frame = square.minus(square.grown(-5))
  expect outline(frame).rings.size == 2
  for x in [13.0, 22.0] {
    expect not outline(frame).covers(point(x, 0))
    expect outline(frame.grown(3)).covers(point(x, 0))
  }
}

test "a placed oval is scaled, mirrored and moved" {
  placement = Placement { at: point(0, 50), scale: point(-2, 1) }
  bounds = outline(oval(point(10, 0), 8, 5).placed(placement)).bounds
  expect (bounds.center() - point(-20, 50)).length() < 0.5
  expect bounds.width().is_near(32, 1) and bounds.height().is_near(10, 1)
}

expect outline(disc(point(0, 0), 5).grown(-6)).rings.is_empty()
expect outline(disc(point(0, 0), 5).within(disc(point(50, 0), 5))).rings.is_empty()
