// Stages one printing, from the fresh block to the finished sign. It's written in the order that
// things happen: each action plans its movements from `now`, and moves `now` on.
part carving, fates, finale, footing, gags, hiding, printing, rehearsal

import random { Rng }
import ./block { Block, Cut, face }
import ./casting { Act, Cast }
import ./chance { between, pick }
import ./design { Choices, Design }
import ./duck { Duck, Face, Stance }
import ./effects { Balloon, Camera, Flying }
import ./figures
import ./font { Glyph, Style }
import ./geometry { Outline, Point, Rect, point, polar }
import ./lettering { Lettering, Unreadable }
import ./lino { Coat }
import ./palette
import ./printmaker { Printmaker, Tool }
import ./shape { Shape, disc, oval, rectangle, sliver, union }
import ./sheet { Sheet }
import ./sign
import ./trace
import ./track { Cues, Ease, Motion, Track }
import ./workshop

pub type Story {
  pub readonly design: Design,
  pub readonly cast: Cast,
  pub readonly duck: Duck,
  pub readonly guest: Duck,  // the duck once it's in the sign, in the sheet's coordinates
  pub readonly block: Block = Block(),
  pub readonly printmaker: Printmaker = Printmaker {},
  pub readonly coats: List<Coat> = [],
  pub readonly sheet: Sheet = Sheet {},
  pub readonly balloons: List<Balloon> = [],
  pub readonly scraps: List<Flying> = [],
  pub readonly camera: Camera = Camera {},
  pub readonly renewed_at: Int = 0,  // when the fresh block replaces the carved one
  pub readonly poster: Int = 0,      // the moment that best stands for the whole cartoon
  now: Int = 0,
  rng: Rng,
  luck: Luck,  // what rehearsal.stet saves of `rng`
}

pub fn Story.length(self) -> Int { @now }

// Where the duck starts, and sits for its portrait.
pub fn Story.home(self) -> Point { @cast.acts[0].spot }

fn milliseconds(time: F64) -> Int { time.round().to_int() else panic("a time is finite") }

pub fn stage(name: Str, seed: u64, choices: Choices = Choices {}) -> Story {
  var rng = random.new(seed)
  plan = design.design(name, edit rng, choices)
  luck = rehearse(name, seed, plan) else return perform(plan, rng)
  perform(plan, rng, luck)
}

fn perform(plan: Design, take rng: Rng, take luck: Luck = Map()) -> Story {
  cast = casting.cast(edit rng)
  home = cast.acts[0].spot
  duck = Duck { ground: Motion(home), facing: Track(1) }
  guest = Duck { ground: Motion(block.mirror(home)), facing: Track(-1), stance: Cues(:unseen) }
  var story = Story { design: plan, cast, duck, guest, rng, luck, now: 200 }

  story.perform_gags()
  story.cut_keyline()
  story.clear(plan.name_outline, 3, :name_outlined)
  story.clear(plan.motto.plus(plan.waves), 2, :motto_cut, plan.motto_spacing)
  story.print()

  story.perform_gags()
  story.clear(plan.field, 4, :field_cleared)
  story.hide_among_letters()
  story.print()

  story.perform_gags()
  story.clear(plan.sky, 4, :sky_cleared)
  story.clear(plan.reflection, 1, :reflection_cut)
  story.print()

  story.clear(plan.shade, 3, :shade_cleared)
  story.drain_pond()
  story.print()

  story.leap_into_sign()
  story.drop_sign()
  story.renew()
  story.begin_again()
  story
}
