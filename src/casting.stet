// Chooses a seed's gags, and where and when each one happens.
import random { Rng }
import ./design { pond_spots, sky_spots }
import ./geometry { Point }

pub type Gag = portrait | wing | feet

// The gag's mark is cut at `spot` just before this round's ink, and so keeps the ink before that.
pub data Act { gag: Gag, spot: Point, round: Int }

// How the duck gets through one round's roller and sheet.
pub type Fate = flattened(spot: Point) | rides_roller | sits_on_beret | falls_in_tin

// The acts are in the order that they're played, with the portrait first. Each round has a fate.
pub data Cast { acts: List<Act>, fates: List<Fate> }

pub fn cast(edit rng: Rng) -> Cast {
  var sky = sky_spots, pond = pond_spots
  rng.shuffle(edit sky)
  rng.shuffle(edit pond)
  acts: List<Act> = [
    Act { gag: :portrait, spot: sky[0], round: 0 },
    Act { gag: :wing, spot: sky[1], round: 1 },
    Act { gag: :feet, spot: pond[0], round: 2 },
  ]

  var fates: List<Fate> = [:rides_roller, :sits_on_beret, :falls_in_tin]
  rng.shuffle(edit fates)
  fates.insert(rng.below(2), :flattened(pond[1]))
  Cast { acts, fates }
}
