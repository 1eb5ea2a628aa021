// The sheet of paper that becomes the sign. It hangs beside the easel, and turns over like a page
// to lie face down on the block, which is what mirrors each impression.
import ./geometry { Point, point }
import ./lino
import ./palette
import ./reel { Reel }
import ./sign { Layer, paper }
import ./svg { number, rect }
import ./track { Cues, Ease, Motion, Track }
import ./workshop { hook, outlined }

// Where it's held, and where it hangs from, in its own coordinates.
pub const clip = point(0, -66)

pub const hanging = hook - clip
pub const on_block = point(0, 0)

pub data Sheet {
  at: Motion = Motion(hanging),
  flip: Track = Track(1),  // 1 when it's facing us, and -1 when it's face down
  bow: Track = Track(0),   // how far its leading edge lifts as it turns, in degrees
  swing: Track = Track(0),
  is_block: Cues<Bool> = Cues(false),  // whether its back has turned out to be lino
  inks: List<Track> = List.filled(palette.rounds, Track(0)),  // how much of each has come through
}

pub fn Sheet.turn(
  edit self,
  start: Int,
  duration: Int,
  to: Point,
  flip: F64,
  ease: Ease = :smooth,
) {
  @at.move(start, duration, to, ease)
  @flip.move(start, duration, flip, ease)
  @bow.pulse(start, duration, -16)
}

const bulldog_clip = """
  <circle cy='-56' r='12' fill='none' stroke-width='6'/>
  <path d='M-20-44H20L46-34V-14H-46V-34Z' fill='#c3c9d1'/>
  """

// `guest` is the duck, once it has jumped in.
pub fn Sheet.draw(self, reel: Reel, layers: [Layer], guest: Str) -> Text {
  var front = rect(sign.sheet, "fill='{paper}' {outlined}")
  for layer in layers { front += reel.faded(@inks[layer.round], layer.draw()) }

  // From behind, the print shows faintly through the paper.
  veil = Track.sampled(@flip.keys, time => (@flip.at(time) * -6).clamp(0, 0.84))
  back = reel.faded(veil, rect(sign.sheet.grown(-2), "fill='{paper}'"))

  shadow = svg.group("transform='translate(10 12)'", rect(sign.sheet, "opacity='.16'"))
  printed = shadow + front + guest + back + svg.group(outlined, bulldog_clip)
  fresh = svg.group("transform='scale(-1 1)'", lino.edge() + "<use href='#fresh'/>")
  flat = reel.shown_if(@is_block, is_block => not is_block, printed) + reel.shown(@is_block, fresh)
  bowed = reel.transform("skewY", @bow.keys, time => number(@bow.at(time))).around(flat)
  svg.group(
    "id='sheet'",
    reel.moved(@at, reel.turned(@swing, clip, reel.scaled(@flip, Track(1), bowed))),
  )
}
