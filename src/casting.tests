import ./palette

fn cast_for(seed: Int) -> Cast {
  var rng = random.new(seed)
  cast(edit rng)
}

test "seeds seldom share a running order, and between them use every gag" {
  casts = List.filled_by(100, seed => cast_for(seed))
  expect casts.count(one => casts.count(other => other == one) > 1) <= 2
  expect Gag.all.all(gag => casts.any(one => one.acts.any(act => act.gag == gag)))
}

test "no two gags share a spot, and a splat comes straight after the roller" (seed: Int) {
  Cast { acts, fates } = cast_for(seed)
  expect fates.size == palette.rounds
  for at, act in acts {
    expect acts.count(other => other.spot == act.spot) == 1
    if act.gag is :splat {
      expect acts[at - 1].round < act.round and fates[act.round - 1] == :flattened(act.spot)
    }
  }
}
