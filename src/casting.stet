// Chooses a seed's gags, and where and when each one happens.
import random { Rng }
import ./design { pond_spots, sky_spots }
import ./geometry { Point }

pub type Gag = portrait | wing | feet | swipes | egg | stars | spiral | quack | splat

// The gag's mark is cut at `spot` just before this round's ink, and so keeps the ink before that.
pub data Act { gag: Gag, spot: Point, round: Int }

// How the duck gets through one round's roller and sheet.
pub type Fate = flattened(spot: Point) | rides_roller | sits_on_beret | falls_in_tin

// The acts are in the order that they're played, with the portrait first. Each round has a fate.
pub data Cast { acts: List<Act>, fates: List<Fate> }

pub fn cast(edit rng: Rng) -> Cast {
  var sky = sky_spots, pond = pond_spots
  rng.shuffle(edit sky)
  rng.shuffle(edit pond)

  // Every chase has the swipes, and two of the others. A splat needs a roller to have come first.
  var extras = rng.sample([Gag.egg, :stars, :spiral, :quack, :splat], 2) + [:swipes]
  rng.shuffle(edit extras)
  if extras[0] is :splat { extras.swap(0, 1 + rng.below(2)) }

  var acts: List<Act> = [
    Act { gag: :wing, spot: sky[1], round: 1 },
    Act { gag: :feet, spot: pond[0], round: 2 },
    Act { gag: extras[0], spot: sky[2], round: 0 },
    Act { gag: extras[1], spot: sky[3], round: 1 },
    Act { gag: extras[2], spot: pond[1], round: 2 },
  ]

  rng.shuffle(edit acts)
  acts.sort_by(act => (act.round, act.gag is not :splat))
  acts.insert(0, Act { gag: :portrait, spot: sky[0], round: 0 })

  var fates: List<Fate> = [:rides_roller, :sits_on_beret, :falls_in_tin]
  rng.shuffle(edit fates)
  if acts.first_where(act => act.gag is :splat) is some(splat) {
    fates.insert(splat.round - 1, :flattened(splat.spot))
  } else {
    fates.insert(rng.below(2), :flattened(pond[0]))  // That spot is still whole until round 2.
  }

  Cast { acts, fates }
}
