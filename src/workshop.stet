// The room. It shares the block's coordinates, with the block on an easel and the print beside it.
import ./block { face }
import ./geometry { Point, Rect, point }
import ./palette { Colors }
import ./svg { group, number, rect }

pub const view = Rect { left: -440, top: -280, right: 1240, bottom: 665 }
pub const easel = face.grown(24)
pub const bench_y = 606.0
pub const hook = point(815, -176)

pub const line_color = "#2b2230"
pub const outlined = "stroke='{line_color}' stroke-width='3.5'"

pub fn wall(colors: Colors) -> Text {
  stripes = "M{number(view.left)} 190H{number(view.right)}"
  """
    {rect(view.grown(40), "fill='{colors.wall}'")}
    <path d='{stripes}' stroke='#fff' opacity='.2' stroke-width='1000' stroke-dasharray='34 22 5 22' stroke-linecap='butt'/>
    <path d='M{svg.pair(hook)}v-30m-8 0h16' stroke='#8a6a2a' stroke-width='9'/>

    """
}

// The middle of the ink in a round's tin.
pub fn tin(round: Int) -> Point { point(670 + 96 * F64(round), bench_y - 36) }

fn ink_tin(top: Point, color: Str) -> Text {
  group(
    "transform='translate({svg.pair(top + point(0, 58))})' {outlined}",
    """
      <path d='M-36-58V-6Q0 8 36-6V-58Z' fill='#d9dce0'/>
      <path d='M-36-42Q0-28 36-42V-18Q0-4-36-18Z' fill='{color}'/>
      <ellipse cy='-58' rx='36' ry='10' fill='{color}'/>
      <path d='M10-50V-40Q15-33 20-40V-51' fill='{color}' stroke='none'/>
      """,
  )
}

pub fn furniture(colors: Colors) -> Text {
  bench = Rect { ..view.grown(40), top: bench_y }
  tins = List.filled_by(palette.rounds, round => ink_tin(tin(round), colors.ink(round)))
  """
    {rect(bench, "fill='#b97f4b' {outlined}")}
    <path d='M-430 640h260m90 14h330m160-22h150m380 22h280m-130-30h110' stroke='#96603a' stroke-width='3'/>
    {rect(Rect { ..easel, right: easel.right + 12, top: easel.top + 14, bottom: bench_y }, "rx='12' opacity='.14'")}
    {rect(easel, "rx='12' fill='#7c4f31' {outlined}")}
    <rect x='-404' y='584' width='808' height='36' rx='8' fill='#96603a' {outlined}/>
    {tins.join("")}

    """
}
