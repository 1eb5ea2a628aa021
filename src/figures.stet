// The shapes that the chase leaves in the block. Each is drawn about the point where the duck
// stood.
import ./geometry { Point, bezier, curve, mix, point, polar }
import ./shape { Placement, Shape, disc, oval, polygon, sliver, stroke, union }

fn line(from: Point, to: Point, radius: F64) -> Shape { stroke([from, to], _ => radius) }

// The duck as it stands at rest, facing right.
pub fn portrait() -> Shape {
  legs = [-12.0, 5.0].map(x => {
    line(point(x, -20), point(x, -3), 4)
      .plus(polygon([point(x - 6, 1), point(x, -9), point(x + 25, 1)]))
  })

  duck = union(
    legs + [
      oval(point(-3, -41), 46, 27),
      polygon([point(-62, -79), point(-24, -62), point(-20, -20), point(-46, -36)]),
      line(point(18, -52), point(24, -98), 14),
      disc(point(24, -98), 23),
      stroke([point(42, -96), point(68, -96)], part => mix(10, 6, part)),
      sliver(point(22, -116), point(8, -131), 2),
      sliver(point(25, -116), point(22, -134), 2),
    ]
  )

  duck.minus(union([
    disc(point(32, -104), 4),
    sliver(point(44, -95), point(75, -94), 1.3),
    sliver(point(12, -50), point(-42, -52), 2.2, -38),
  ]))
}

// A spread wing, with its shoulder at the bottom right. Each feather overlaps the next.
pub fn wing() -> Shape {
  tips = [
    point(20, -12),
    point(-10, -22),
    point(-36, -40),
    point(-56, -64),
    point(-66, -88),
    point(-66, -116),
  ]
  var feathers = union([])
  for number, tip in tips {
    root = point(54, -26).mix(point(36, -80), F64(number) / 5)
    spine = curve(10, part => bezier(root, root.mix(tip, 0.6) + point(-4, 10), tip, part))
    feather = stroke(spine, part => 0.6 + 10.5 * (1 - part.powi(4)))
    feathers = feathers.minus(feather.grown(2.2)).plus(feather)
  }

  down =
    [point(48, -24), point(36, -40), point(27, -58), point(18, -78)].map(at => oval(at, 19, 11))
  bone = curve(8, part => bezier(point(56, -22), point(70, -76), point(28, -84), part))
  coverts = union(down + [stroke(bone, _ => 11), disc(point(44, -56), 20)])
  feathers.minus(coverts.grown(2.4)).plus(coverts)
}

// A webbed footprint, with its toes up.
fn foot() -> Shape {
  heel = point(0, 23)
  toes = [point(-24, -15), point(0, -27), point(24, -15)]
  web = polygon([heel] + toes).minus(union([disc(point(-16, -31), 13), disc(point(16, -31), 13)]))
  creases = [-1.0, 1.0].map(side => sliver(point(side * 2, 9), point(side * 9, -12), 1.1))
  union(toes.map(toe => stroke([heel, toe], part => mix(5.5, 2.8, part))) + [web])
    .minus(union(creases))
}

// Three steps that lead from a corner of the block toward its middle.
pub fn footsteps(spot: Point) -> List<(Point, Shape)> {
  inward = -spot.x.sign()
  steps: List<(Point, F64)> = [(point(-46, -32), 4), (point(-8, -82), 36), (point(42, -38), 58)]
  steps.map(((offset, degrees)) => {
    at = spot + point(offset.x * inward, offset.y)
    (at, foot().placed(Placement { at, degrees: degrees * inward }))
  })
}

// The duck after the roller has been over it.
pub fn splat() -> Shape {
  var parts: List<Shape> = [
    oval(point(0, -48), 31, 25),
    line(point(0, -60), point(4, -92), 9),
    oval(point(4, -98), 20, 17),
    stroke([point(20, -97), point(46, -103)], part => mix(7, 5, part)),
    stroke([point(20, -93), point(42, -87)], _ => 3.5),
  ]

  for side in [-1.0, 1.0] {
    for tip in [point(70, -76), point(78, -60), point(72, -44), point(56, -33)] {
      parts.push(sliver(point(side * 10, -54), tip.times(point(side, 1)), 6.5, side * -5))
    }

    parts.push(line(point(side * 12, -32), point(side * 26, -20), 3.5))
    parts.push(foot().placed(Placement {
      at: point(side * 36, -12),
      scale: point(0.55, 0.55),
      degrees: side * 128,
    }))
  }

  eyes = [-4.0, 11.0].map(x => {
    line(point(x - 4, -104), point(x + 4, -96), 1.4)
      .plus(line(point(x + 4, -104), point(x - 4, -96), 1.4))
  })

  union(parts + [sliver(point(0, -34), point(0, -8), 6)]).minus(union(eyes))
}

// An egg that's about to hatch.
pub fn egg() -> Shape {
  shell = curve(36, part => {
    around = polar(1, part * 360)
    point(around.x * (35 + 6 * around.y), around.y * 46 - 52)
  })

  crack = List.filled_by(
    8,
    number => point(-42 + 12 * F64(number), if number % 2 == 0 { -64.0 } else { -50.0 }),
  )
  speckles =
    [point(-12, -28), point(8, -20), point(18, -34), point(-8, -80)].map(at => disc(at, 2.6))
  wobbles = [-1.0, 1.0].flat_map(side => List.filled_by(2, number => {
    x = side * (46 + 12 * F64(number))
    sliver(point(x - side * 6, -84 + 8 * F64(number)), point(x + side * 2, -38), 2.2, side * -9)
  }))

  polygon(shell).minus(union(speckles).plus(stroke(crack, _ => 2))).plus(union(wobbles))
}

pub fn star(center: Point, radius: F64, degrees: F64) -> Shape {
  polygon(List.filled_by(10, number => {
    center + polar(if number % 2 == 0 { radius } else { radius * 0.45 }, degrees + 36 * F64(number))
  }))
}

// A point on a spiral, which winds outward as `part` goes from 0 to 1.
pub fn spiral(part: F64) -> Point {
  point(0, -57) + polar(3 + 53 * part, part * 1080).times(point(1.25, 0.95))
}
