// The printmaker, who peers over the easel and works with one very long arm.
import ./geometry { Point, point }
import ./palette { Colors }
import ./reel { Reel }
import ./svg { group, number, pair }
import ./track { Cues, Motion, Track }
import ./workshop { line_color, outlined }

// `x` and `y` say where the tool does its work, from the wrist.
pub table Tool | x: F64 | y: F64 {
  gouge        | -118   | 92
  roller       | -140   | 0
  hand         | 0      | 0
}

pub fn Tool.offset(self) -> Point { point(@x, @y) }

pub const head = point(140, -98)
pub const resting_wrist = point(440, -170)
const shoulder = point(256, -44)

pub data Printmaker {
  wrist: Motion = Motion(resting_wrist),
  tool: Cues<Tool> = Cues(:gouge),
  ink: Cues<Int> = Cues(0),  // which round's ink is on the roller
  sink: Track = Track(0),    // how far the head is pushed down
  temper: Track = Track(0),  // from -1 for delight to 1 for fury
}

// Where the tool in the hand is working.
pub fn Printmaker.tip(self, time: Int) -> Point { @wrist.at(time) + @tool.at(time).offset() }

// Brings the working part of the tool to a point.
pub fn Printmaker.reach(
  edit self,
  start: Int,
  duration: Int,
  to: Point,
  ease: track.Ease = :smooth,
) {
  @wrist.move(start, duration, to - @tool.at(start).offset(), ease)
}

const skin = "#f3bf9a"
const sleeve = "#f6f1e7"
const stripe = "#3a4a73"

// How far the pupils are from the middle of the eyes.
fn Printmaker.gaze(self, time: Int) -> Point {
  (@wrist.at(time) + Tool.gouge.offset() - head).normalize_or_zero() * 10
}

fn Printmaker.eyes(self, reel: Reel) -> Text {
  gaze = Motion {
    x: Track.sampled(@wrist.keys(), time => @gaze(time).x),
    y: Track.sampled(@wrist.keys(), time => @gaze(time).y),
  }

  brows = reel.smooth("d", @temper.keys, time => {
    inner = number(-44 + 14 * @temper.at(time))
    outer = number(-42 - 6 * @temper.at(time))
    "M-48 {outer}L-12 {inner}M48 {outer}L12 {inner}"
  })

  """
    <circle cx='-27' cy='-8' r='23' fill='#fff'/><circle cx='27' cy='-8' r='23' fill='#fff'/>
    <path d='M-50-10-66-16M50-10 66-16M-4-10H4'/>
    {reel.moved(gaze, "<path d='M-27-8h0M27-8h0' stroke-width='13'/>")}
    {brows.element("path", "stroke='#6d6a72' stroke-width='10'")}
    """
}

// All that's behind the easel.
pub fn Printmaker.draw_body(self, reel: Reel, beret: Str) -> Text {
  redness = Track.sampled(@temper.keys, time => max(@temper.at(time), 0) * 0.55)
  flush = reel.tracked("opacity", redness, 2)
  mouth =
    reel.smooth("d", @temper.keys, time => "M-15 54Q0 {number(56 - 14 * @temper.at(time))} 15 54")
  sunk = reel.transform("translate", @sink.keys, time => "0 {number(@sink.at(time))}")
  portrait = """
    <circle cx='-68' cy='4' r='14' fill='{skin}'/><circle cx='68' cy='4' r='14' fill='{skin}'/>
    <ellipse rx='68' ry='72' fill='{skin}'/>
    {flush.element("ellipse", "rx='66' ry='70' fill='#e8402e' stroke='none'")}
    <path d='M-4-96 2-110' stroke-width='7'/>
    <path d='M-62-46Q-96-66-60-88Q-10-108 50-88Q92-70 58-48Q0-72-62-46Z' fill='{beret}'/>
    {@eyes(reel)}{mouth.element("path", "fill='none'")}
    <path d='M0 26Q-26 16-40 32Q-50 38-58 26Q-54 52-26 47Q-8 45 0 36Q8 45 26 47Q54 52 58 26Q50 38 40 32Q26 16 0 26Z' fill='#8b8790'/>
    <ellipse cy='16' rx='14' ry='15' fill='#e9997c'/>
    """

  group(
    "transform='translate({pair(head)})' {outlined}",
    """
      <path d='M-150 90Q-146 34-70 30H70Q146 34 150 90Z' fill='{sleeve}'/>
      <path d='M-118 46H118M-138 66H138' stroke='{stripe}' stroke-width='9'/>
      {sunk.around(portrait)}
      """,
  )
}

fn gouge() -> Text {
  group(
    "transform='rotate(52)'",
    """
      <path d='M-5 50V104L-11 118V140Q0 160 11 140V118L5 104V50Z' fill='#dfe6ec'/>
      <path d='M0 116V144' stroke='#8794a3' stroke-width='6'/>
      <path d='M-11 58-17-22Q-30-52 0-52Q30-52 17-22L11 58Z' fill='#b5532f'/>
      <rect x='-12' y='52' width='24' height='15' rx='3' fill='#e4b84c'/>
      """,
  )
}

fn Printmaker.roller(self, reel: Reel, colors: Colors) -> Text {
  yoke = "d='M-140-304H-92Q-72-304-72-284V284Q-72 304-92 304H-140V-304M-72 0H0' fill='none'"
  ink = reel.stepped("fill", @ink, round => colors.ink(round))

  // Streaks cross it as it travels, so that it's seen to turn.
  streaks =
    reel.smooth("stroke-dashoffset", @wrist.x.keys, time => number(@wrist.x.at(time) * -0.4, 0))
  """
    <path {yoke} stroke-width='15'/><path {yoke} stroke='#c3c9d1' stroke-width='8'/>
    <rect x='-50' y='-15' width='116' height='30' rx='15' fill='#b5532f'/>
    {ink.element("rect", "x='-180' y='-292' width='80' height='584' rx='16'")}
    {streaks.element("path", "d='M-174 0H-106' stroke='#fff' opacity='.4' stroke-width='540' stroke-dasharray='7 13 2 38' stroke-linecap='butt'")}
    <path d='M-110-280V280' stroke-width='14' opacity='.16'/>
    """
}

fn fist() -> Text {
  group(
    "transform='rotate(52)' fill='{skin}'",
    """
      <path d='M-24-22Q0-36 26-24Q42 0 28 28Q0 38-24 28Q-36 24-28 12Q-38 4-29-5Q-36-16-24-22Z'/>
      <path d='M-28 12H-8M-29-5H-8'/>
      <path d='M24 8Q26 40 10 46Q-2 44 4 18'/>
      """,
  )
}

// The arm and its tool, which are in front of the block.
pub fn Printmaker.draw_arm(self, reel: Reel, colors: Colors) -> Text {
  arm = reel.smooth("d", @wrist.keys(), time => {
    wrist = @wrist.at(time)
    elbow = shoulder.mix(wrist, 0.5) - (wrist - shoulder).perpendicular() * 0.12 + point(70, 0)
    "M{pair(shoulder)}Q{pair(elbow)} {pair(wrist)}"
  })

  tools = reel.shown_if(@tool, tool => tool is :gouge, gouge())
    + reel.shown_if(@tool, tool => tool is :roller, @roller(reel, colors))
  group(
    "id='hands'",
    """
      <g fill='none' stroke='{line_color}' stroke-width='41'>{arm.element("path", "id='arm'")}</g>
      <g fill='none' stroke-width='34'><use href='#arm' stroke='{sleeve}'/>
      <use href='#arm' stroke='{stripe}' stroke-dasharray='9 15' stroke-linecap='butt'/></g>
      {group(outlined, reel.moved(@wrist, tools + fist()))}
      """,
  )
}
