// The duck: how it's jointed, its basic moves, and how it's drawn. It's drawn facing right, with
// the origin between its feet.
import ./figures
import ./geometry { Point, point }
import ./palette { Colors }
import ./reel { Reel }
import ./sign
import ./svg { group, number, outline_data, pair }
import ./trace
import ./track { Cues, Motion, Track }
import ./workshop { line_color, outlined }

pub type Face = calm | shut | alarmed | smug | dizzy | happy

pub type Stance =
  | on_lino    // or in the air above it, if it has any lift
  | elsewhere  // on something that isn't the block
  | hiding     // behind the letters
  | flattened
  | under_paper
  | unseen

pub data Duck {
  ground: Motion,  // the point that it's standing on, or flying over
  facing: Track,   // 1 for right, and -1 for left
  lift: Track = Track(0),
  width: Track = Track(1),
  height: Track = Track(1),
  tilt: Track = Track(0),              // degrees forward
  head: Motion = Motion(point(0, 0)),  // from where it usually is
  gape: Track = Track(0),
  wings: Track = Track(0),  // degrees up from folded
  stride: Track = Track(0),
  face: Cues<Face> = Cues(:calm),
  ink: Cues<Int?> = Cues(none),  // which round's ink it's covered in
  stance: Cues<Stance> = Cues(:on_lino),
}

// Where it will be once it has done all that's planned.
pub fn Duck.spot(self) -> Point { @ground.at(Int.max_value()) }

pub fn Duck.lands_at(self) -> Int { @lift.keys[@lift.keys.size - 1].time }

pub fn Duck.turn_to(edit self, time: Int, x: F64) {
  gap = x - @ground.x.at(time)
  if gap.abs() > 4 { @facing.jump(time, gap.sign()) }
}

// Squashes or stretches, keeping its bulk.
pub fn Duck.squash(edit self, start: Int, duration: Int, heights: [F64]) {
  @height.visit(start, duration, heights)
  @width.visit(start, duration, heights.map(height => 1 / height.sqrt()))
}

pub fn Duck.flap(edit self, start: Int, duration: Int) {
  @wings.shake(start, duration, 70, [105, 10])
}

pub fn Duck.run(edit self, start: Int, duration: Int) {
  @stride.shake(start, duration, 65, [48, -48])
}

pub fn Duck.hop(edit self, start: Int, duration: Int, to: Point, onto: Stance = :on_lino) {
  distance = (to - @ground.at(start)).length()
  @turn_to(start, to.x)
  @stance.set(start + 1, onto)
  @ground.move(start, duration, to, :steady)
  @lift.move(start, duration / 2, min(46 + distance / 5, 120), :slowing)
  @lift.move(start + duration / 2, duration - duration / 2, 0, :speeding)
  @squash(start, duration, [1.18, 1.05, 1])
  @squash(start + duration, 170, [0.76, 1])
  @flap(start, duration)
  @run(start, duration)
}

// The start of a double take.
pub fn Duck.startle(edit self, start: Int) {
  @face.set(start, :alarmed)
  @head.move(start, 90, point(-8, -20), :slowing)
  @head.move(start + 240, 120, point(0, 0))
  @gape.visit(start, 360, [34, 30, 0])
  @wings.visit(start, 360, [70, 55, 0])
}

pub fn Duck.blink(edit self, time: Int) {
  before = @face.at(time)
  @face.set(time, :shut)
  @face.set(time + 120, before)
}

const white = "#fffdf7"
const bill = "#f7931e"
const neck_top = point(24, -98)
const body = "M-60-76Q-44-62-22-65Q10-70 30-62Q47-52 41-36Q30-14-6-16Q-54-18-60-76Z"

fn eye(face: Face) -> Text {
  ball = "fill='#fff' stroke-width='2.5'"
  match face {
    :calm => "<ellipse cx='7' cy='-7' rx='8' ry='10' {ball}/><path d='M10-7v2' stroke-width='7'/>"
    :shut => "<path d='M0-6Q7 0 14-6' fill='none'/>"
    :alarmed =>
      "<ellipse cx='7' cy='-14' rx='12' ry='17' {ball}/><path d='M10-15h0' stroke-width='5.5'/>"
    :smug => "<path d='M-2-9Q-2 3 7 3Q16 3 16-9Z' {ball}/><path d='M10-5h0' stroke-width='7'/><path d='M-4-9H17'/>"
    :dizzy => "<path d='M1-13 13-1M13-13 1-1'/>"
    :happy => "<path d='M0-4Q7-15 14-4' fill='none'/>"
  }
}

fn Duck.draw_head(self, reel: Reel) -> Text {
  eyes = Face.all.map(face => reel.shown_if(@face, shown => shown == face, eye(face))).join("")
  jaw = reel.turned(
    @gape,
    point(14, 4),
    "<path d='M13 3H41Q42 12 28 12Q14 13 13 3Z' fill='{bill}'/>",
  )
  """
    <path d='M-4-20Q-6-30-14-31M1-21Q3-30-2-35' fill='none'/>
    <circle r='20.5' stroke='none'/>{jaw}
    <path d='M15-7Q24-3 42-5Q51-4 48 3Q34 8 12 5Q10-2 15-7Z' fill='{bill}'/>{eyes}
    """
}

// A wing spreads as it rises.
fn Duck.draw_wing(self, reel: Reel, reach: F64) -> Text {
  feathers = "<path d='M6-6Q-12-14-46-10Q-46-2-36 0Q-42 8-28 10Q-30 18-14 17Q10 16 6-6Z' stroke-width='2.6'/>"
  spread = reel.transform("scale", @wings.keys, time => number(1 + @wings.at(time) / 190, 2))
  raised = reel.transform("rotate", @wings.keys, time => number(@wings.at(time) * reach, 0))
  group("transform='translate(2 -48)'", raised.around(spread.around(feathers)))
}

fn Duck.draw_leg(self, reel: Reel, x: F64, swing: F64) -> Text {
  turned = reel.transform("rotate", @stride.keys, time => number(@stride.at(time) * swing, 0))
  leg = "<path d='M-3 0V21Q-8 27-3 28H23Q21 20 3 19V0Z' fill='{bill}' stroke-width='2.6'/>"
  group("transform='translate({number(x)} -28)'", turned.around(leg))
}

fn Duck.colored(self, reel: Reel, colors: Colors, figure: Str) -> Text {
  color =
    reel.stepped("color", @ink, ink => if ink is some(round) { colors.ink(round) } else { white })
  color.around(group("fill='currentColor' {outlined}", figure))
}

// This goes under the sheet and the roller.
pub fn Duck.draw_flattened(self, reel: Reel, colors: Colors) -> Text {
  figure = """
    <path d='{outline_data(trace.outline(figures.splat()))}' stroke-width='3'/>
    <path d='M20-105Q34-106 47-110Q54-102 44-98L26-95 44-91Q48-83 38-83L19-88Z' fill='{bill}' stroke-width='2.6'/>
    <g fill='#fff' stroke-width='2.4'><circle cx='-6' cy='-103' r='10'/><circle cx='13' cy='-104' r='10'/></g>
    <path d='M-9-106h0M15-101h0' stroke-width='6'/>
    """

  placed = reel.moved(@ground, @colored(reel, colors, figure))
  reel.shown_if(@stance, stance => stance is :flattened, placed)
}

// This goes over the sheet.
pub fn Duck.draw_lump(self, reel: Reel) -> Text {
  lump = outline_data(trace.outline(figures.portrait().grown(9)))
  figure = """
    <path d='{lump}' stroke='#6b5a3a' stroke-width='22' opacity='.12'/>
    <path d='{lump}' transform='translate(0 6)' fill='#b9a683'/>
    <path d='{lump}' fill='{sign.paper}' stroke='#b9a683' stroke-width='2'/>
    <path d='M-68-20-92-8M-40 4-52 24M52-14 76 0M64-56 92-58M-34-92-46-112' stroke='#b9a683' stroke-width='2.5'/>
    """

  placed = reel.moved(@ground, reel.scaled(@facing, Track(1), figure))
  reel.shown_if(@stance, stance => stance is :under_paper, placed)
}

pub fn Duck.draw(self, reel: Reel, colors: Colors) -> Text {
  neck = reel.smooth("d", @head.keys(), time => "M18-52L{pair(neck_top + @head.at(time))}")
  head = reel.transform("translate", @head.keys(), time => pair(neck_top + @head.at(time)))

  // The head, neck and body are all outlined before any is filled, so that they share one outline.
  figure = """
    {@draw_wing(reel, 1)}{@draw_leg(reel, 5, -1)}{@draw_leg(reel, -12, 1)}
    <path d='{body}' stroke-width='7'/>{neck.element("path", "stroke-width='29'")}
    {head.around("<circle r='20.5' stroke-width='7'/>")}
    <path d='{body}' stroke='none'/>{neck.element("path", "stroke='currentColor' stroke-width='22'")}
    {head.around(@draw_head(reel))}{@draw_wing(reel, 0.66)}
    """

  squashed = reel.scaled(@width, @height, @colored(reel, colors, figure))
  posed = reel.scaled(@facing, Track(1), reel.turned(@tilt, point(0, 0), squashed))
  lifted =
    reel.transform("translate", @lift.keys, time => "0 {number(-@lift.at(time))}").around(posed)
  shadow = "<ellipse rx='26' ry='6' fill='{line_color}' opacity='.2'/>"
  placed =
    reel.moved(@ground, reel.shown_if(@stance, stance => stance is :on_lino, shadow) + lifted)
  mask = reel.stepped("mask", @stance, stance => if stance is :hiding {
    "url(#behind-name)"
  } else {
    "none"
  })

  reel.shown_if(@stance, stance => stance is :on_lino | :elsewhere | :hiding, mask.around(placed))
}
