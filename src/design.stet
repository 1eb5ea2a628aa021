// The sign that the printmaker means to make, as shapes on the block, and so backward.
//
// In a reduction print, a shape comes out in the last ink that it took before it was cut away. So
// what's cut in round 0 is bare paper, in round 1 yellow, in round 2 orange and in round 3 the
// deep ink. What's never cut is dark.
import math { tau }
import random { Rng }
import ./block { face }
import ./chance { between, pick }
import ./font { Style, Typeface }
import ./geometry { Point, Rect, curve, mix, point, polar }
import ./hex_color { HexColor }
import ./lettering { Lettering, Unreadable }
import ./motto
import ./palette { Colors, Palette }
import ./shape { Placement, Shape, polygon, rectangle, sliver, stroke, union }

const stock_mottos: List<Text> = [
  "open, mostly",
  "open, somehow",
  "come in, duck",
  "fine, really",
  "oops, welcome",
  "yes, we're open",
]

// The edge between the orange sky and the yellow field that the name is on.
type Skyline = awning | sunburst | clouds

// What's inside the dark frame.
pub const picture = face.grown(-17)

const skyline_y = 176.0
const waterline_y = 424.0
pub const name_area = Rect { left: -312, top: 200, right: 304, bottom: 398 }

// The sky and the pond have spots that are kept plain, so that an accident there will show. Each is
// the point that the duck stands on.
pub const sky_spots = [point(-254, 156), point(-85, 156), point(85, 156), point(254, 156)]
pub const pond_spots = [point(-262, 545), point(262, 545)]

// What a shop has chosen for its sign. The rest is left to the seed.
pub data Choices {
  palette: Palette? = none,
  ink: HexColor? = none,  // in place of the palette's dark ink
  typeface: Typeface? = none,
  motto: Text? = none,
}

// What a seed picks for a sign. It picks even where a shop has chosen, so that its later picks stay
// the same.
pub data Picks { palette: Palette, style: Style, motto: Text }

pub fn picks(edit rng: Rng) -> Picks {
  Picks {
    palette: pick(edit rng, Palette.all),
    style: Style { has_serifs: rng.chance(0.6), slant: pick(edit rng, [0.0, 0.0, font.italic]) },
    motto: pick(edit rng, stock_mottos),
  }
}

// The name is too long in the chosen lettering. This is the first that it does fit in.
pub data FitsInstead { typeface: Typeface }

pub data Design {
  colors: Colors,
  name: Lettering,
  perch: Point,         // the top of the comma
  motto_spacing: F64,   // how finely the motto is traced
  keyline: Shape,       // round 0
  name_outline: Shape,  // round 0
  motto: Shape,         // round 0, with the outline of the big comma
  waves: Shape,         // round 0
  field: Shape,         // round 1
  sky: Shape,           // round 2
  reflection: Shape,    // round 2
  shade: Shape,         // round 3
  pond: Shape,          // round 3
}

// The part of the block that's below a line from its left edge to its right.
fn below(line: [Point]) -> Shape {
  polygon(line + [point(face.right, face.bottom), point(face.left, face.bottom)])
}

fn across(steps: Size, y: fn(F64) -> F64) -> List<Point> {
  curve(steps, part => point(mix(face.left, face.right, part), y(part)))
}

fn skyline_points(skyline: Skyline) -> List<Point> {
  match skyline {
    :awning => across(96, part => skyline_y - 8 + 20 * (part * 6 * tau).sin().abs())
    :clouds => across(96, part => skyline_y + 14 - 26 * (part * 4 * tau).cos().abs())
    :sunburst => across(40, part => skyline_y + 10 * (part * 20 * tau).cos())
  }
}

// Ridges left standing in the field, which print as rays around the name.
fn rays(edit rng: Rng) -> Shape {
  center = point(0, 330)
  union(List.filled_by(64, number => {
    direction =
      polar(1, (F64(number) + between(edit rng, -0.3, 0.3)) * 360 / 64).times(point(1, 0.5))
    start = between(edit rng, 215, 310)
    sliver(center + direction * start, center + direction * 470, between(edit rng, 1.2, 3.2))
  }))
}

// Flicks of the gouge between the sky's spots.
fn breezes(edit rng: Rng) -> Shape {
  var flicks = List<Shape>()
  for x in [-338.0, -170.0, 0.0, 170.0, 338.0] {
    for y in [26.0, 34.0] {
      middle = point(x + between(edit rng, -12, 12), y)
      half = point(between(edit rng, 16, 62 - y), 0)
      flicks.push(sliver(middle - half, middle + half, 1.5, between(edit rng, -4, 4)))
    }
  }

  union(flicks)
}

// The sky's reflection in the pond, wherever the motto leaves room for it.
fn ripples(edit rng: Rng, words: Lettering) -> Shape {
  taken = words.glyphs().map(glyph => glyph.bounds().grown(6))
  var glints = List<Shape>()
  for y in [444.0, 453.0, 515.0, 526.0, 537.0, 546.0] {
    var x = between(edit rng, -178, -150)
    while x < 116 {
      length = between(edit rng, 30, 64)
      glint = sliver(point(x, y), point(x + length, y), 1.2, between(edit rng, 1, 6))
      bounds = glint.bounds()
      if taken.all(letter => letter.overlap(bounds).is_empty()) { glints.push(glint) }
      x += length + between(edit rng, 12, 46)
    }
  }

  union(glints)
}

// The letters dragged down and sideways, as a signwriter shades them.
fn extruded(letters: Shape, depth: F64) -> Shape {
  union(List.filled_by(5, step => letters.moved(point(-0.8, 1) * (depth * F64(step) / 4))))
}

// A thin gleam just inside each letter's upper edge. Narrow letters and raised marks have no room
// for one.
fn gleams(name: Lettering) -> Shape {
  if name.glyphs().all(glyph => glyph.nibs().all(nib => nib.radius.x < 10.5)) { return union([]) }

  full_size = name.glyphs().filter(glyph => not glyph.is_raised())
  core = union(full_size.map(glyph => glyph.shape())).grown(name.size * -0.032)
  core.minus(core.moved(point(-1, 1) * (name.size * 0.022)))
}

// Some styles take more room than others, so a name that's too long in one may fit in the next.
pub fn typefaces_to_try(wanted: Style) -> List<Typeface> {
  Typeface.all.sorted_by(one => one.style != wanted)
}

// A name that doesn't fit in the seed's style gets another. One that doesn't fit in a chosen style
// is refused.
pub fn set_name(name: Str, seeds_style: Style, chosen: Typeface? = none) -> Lettering {
  for typeface in typefaces_to_try(chosen?.style else seeds_style) {
    set = lettering.fit(name, typeface.style, name_area) catch Unreadable(:too_long) { continue }
    if chosen is not none and typeface != chosen { fail FitsInstead { typeface } }
    return set
  }

  fail Unreadable.too_long
}

pub fn design(name: Str, edit rng: Rng, choices: Choices = Choices {}) -> Design {
  seeds = picks(edit rng)
  around(set_name(name, seeds.style, choices.typeface), seeds, edit rng, choices)
}

// The design for a name that has been set.
pub fn around(
  name: Lettering,
  seeds: Picks,
  edit rng: Rng,
  choices: Choices = Choices {},
) -> Design {
  backward = name.placed(Placement { scale: point(-1, 1) })
  letters = backward.shape()
  outlined = letters.grown(0.8 + backward.size * 0.016)
  shaded = extruded(outlined, backward.size * 0.075)
  clearance = shaded.grown(7)

  set = motto.fit(choices.motto else seeds.motto)
  words = set.words.placed(Placement { scale: point(-1, 1) })
  comma_at = block.mirror(set.comma_at)
  big_comma = motto.comma().mirrored().moved(comma_at)

  waterline = across(120, part => waterline_y - 11 * (1 - (part * 5 * tau).sin().abs()))
  inside = rectangle(picture)
  land = inside.minus(below(waterline))
  field = below(skyline_points(pick(edit rng, Skyline.all))).minus(rays(edit rng).minus(clearance))

  // Each shape reaches a little way into what's been cut before it, so as to leave no hairline. The
  // shade goes right up to the letters, since a small one's outline is too thin to be cut all
  // around.
  Design {
    colors: (choices.palette else seeds.palette).with_ink(choices.ink),
    name: backward,
    perch: comma_at - point(0, 11),
    motto_spacing: set.spacing(),
    keyline: inside.grown(3).minus(inside.grown(-1)),
    name_outline: outlined.minus(letters),
    motto: words.shape().plus(big_comma.grown(motto.comma_outline).minus(big_comma)),
    waves: stroke(waterline, _ => 2.2).within(inside),
    field: field.plus(breezes(edit rng)).within(land).minus(shaded),
    sky: land.minus(shaded).plus(gleams(backward)),
    reflection: ripples(edit rng, words).minus(big_comma.grown(12)),
    shade: shaded.grown(1.5).minus(letters),
    pond: inside.within(below(waterline)).minus(big_comma.grown(1.5)),
  }
}
