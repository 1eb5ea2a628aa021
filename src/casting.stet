// Chooses a seed's gags, and where and when each one happens.
import random { Rng }
import ./design { pond_spots, sky_spots }
import ./geometry { Point }

pub type Gag = portrait | wing | feet

// The gag's mark is cut at `spot` just before this round's ink, and so keeps the ink before that.
pub data Act { gag: Gag, spot: Point, round: Int }

// The acts in the order that they're played. The portrait comes first.
pub fn cast(edit rng: Rng) -> List<Act> {
  var sky = sky_spots, pond = pond_spots
  rng.shuffle(edit sky)
  rng.shuffle(edit pond)
  [
    Act { gag: :portrait, spot: sky[0], round: 0 },
    Act { gag: :wing, spot: sky[1], round: 1 },
    Act { gag: :feet, spot: pond[0], round: 2 },
  ]
}
