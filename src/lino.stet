// Draws the block as it's carved. The lino is seen through a mask to which cuts are only ever
// added, until the sign lands on top of it as a fresh block.
import random
import ./block { Block, Cut, face }
import ./chance { between }
import ./design { Design }
import ./figures
import ./geometry { Point, Rect, point }
import ./palette { Colors }
import ./reel { Reel }
import ./sign
import ./svg { group, number, pair, rect }
import ./trace
import ./track { Cues, Track, during }
import ./workshop { outlined }

// One rolling of ink, which covers the lino to the right of `edge`.
pub data Coat { edge: Track, wetness: Track }

// Defines the face of a fresh block, with the name and the duck penciled on it, and a mask for what
// goes behind the letters.
pub fn definitions(plan: Design, home: Point) -> Text {
  duck = svg.outline_data(trace.outline(figures.portrait().moved(home).grown(-1.5)))
  name = svg.outline_data(trace.outline(plan.name.shape()))
  """
    <g id='fresh'>{rect(face, "fill='#767d81'")}
    <g fill='#5c626b' stroke='#464a54' stroke-width='1.5'><path id='name' d='{name}'/><path d='{duck}'/></g></g>
    <mask id='behind-name'>{rect(face, "fill='#fff'")}<use href='#name' stroke='#000' stroke-width='5'/></mask>
    """
}

pub fn edge() -> Text {
  rect(Rect { ..face.grown(1), bottom: face.bottom + 11 }, "rx='2' fill='#44454c' {outlined}")
}

// The furrows at the bottom of the cuts, which are too low to take ink.
fn floor() -> Text {
  var rng = random.new(0), furrows = ""
  for _ in 0..420 {
    from = point(between(edit rng, face.left + 12, face.right - 12), between(edit rng, 4, 526))
    bend = point(between(edit rng, -7, 7), 18)
    furrows += "M{pair(from)}q{pair(bend)} {number(between(edit rng, -8, 8))} 38"
  }

  "{rect(face, "fill='#e9ddc4'")}<path d='{furrows}' fill='none' stroke='#d6c6a5' stroke-width='2.5'/>"
}

// The lino's shadow in the cuts. It stops at the edge of the face, since the back of the fallen
// sign has none, and has to look just like a fresh block.
fn shadow() -> Text {
  offset = point(1, 3)
  area = Rect { ..face, right: face.right - offset.x, bottom: face.bottom - offset.y }
  group("transform='translate({pair(offset)})'", rect(area, "fill='#b9a683' mask='url(#lino)'"))
}

// While a cut is being made, it shows only where the gouge has been.
fn cut_in_progress(reel: Reel, index: Int, cut: Cut) -> Text {
  var left = Track(1)
  left.move(cut.start, cut.end - cut.start, 0, :steady)
  left.jump(cut.end + 2, 1)
  trail = reel.tracked("stroke-dashoffset", left, 4).element(
    "path",
    """
      d='{svg.line_data(cut.route)}' pathLength='1' stroke-dasharray='1 2' fill='none' stroke='#000' stroke-width='{number(cut.width)}' clip-path='url(#inside{index})'
      """,
  )

  reel.shown(during(cut.start, cut.end), trail)
}

// When the whole of a cut is in the block's mask.
fn when_masked(cut: Cut, renewed_at: Int) -> Cues<Bool> { during(cut.end, renewed_at) }

pub proof fn a_cut_stays_until_the_block_is_renewed(
  cut: Cut,
  renewed_at: Int,
  earlier: Int,
  later: Int,
) {
  require 0 <= earlier <= later < renewed_at
  claim when_masked(cut, renewed_at).at(later) == (cut.end <= later)
  claim if when_masked(cut, renewed_at).at(earlier) { when_masked(cut, renewed_at).at(later) }
}

// As the sheet is pressed, the block's mask and that ink's mask have the same cuts.
pub proof fn the_sign_has_the_cuts_that_we_saw(
  block: Block,
  colors: Colors,
  renewed_at: Int,
  round: Size,
  number: Size,
) {
  require round < block.impressions.size and number < block.cuts.size
  require 0 <= block.impressions[round].time < renewed_at
  claim if sign.layers(block, colors) returns layers {
    layers[round].cuts.has(number)
      == when_masked(block.cuts[number], renewed_at).at(block.impressions[round].time)
  }
}

pub fn draw(reel: Reel, block: Block, coats: [Coat], colors: Colors, renewed_at: Int) -> Text {
  var surface = "<use href='#fresh'/>"
  for round, coat in coats {
    ink = "width='800' height='{number(face.height())}' fill='{colors.ink(round)}'"
    surface += reel.faded(coat.wetness, reel.tracked("x", coat.edge).element("rect", ink))
  }

  var clips = "", cuts = ""
  for index, cut in block.cuts {
    clips += "<clipPath id='inside{index}'>{sign.use_cut(index)}</clipPath>"
    cuts += cut_in_progress(reel, index, cut)
    cuts += reel.shown(when_masked(cut, renewed_at), sign.use_cut(index))
  }

  """
    <defs>{clips}{sign.lino_mask("lino", cuts)}</defs>
    {edge()}{floor()}
    {shadow()}
    {group("id='surface' mask='url(#lino)'", surface)}
    """
}
