// These read the finished SVG, since that's what a viewer gets.

// The value of an attribute in the first element that has it.
fn attribute(source: Str, name: Str) -> Str {
  (_, rest) = source.cut_text(" {name}='")
  (rest else panic("the attribute is there")).cut('\'').0
}

fn between(source: Str, opening: Str, closing: Str) -> Str {
  (_, rest) = source.cut_text(opening)
  (rest else panic("the element is there")).cut_text(closing).0
}

test "every animation lasts the whole loop, and ends as it began" (seed: u64) {
  staged = story.stage("Bo's", seed)
  animations = moving("Bo's", staged).split_text("<animate").map(piece => "{piece}")
  expect animations.size > 100
  for animation in animations[1..] {
    expect attribute(animation, "dur") == "{staged.length()}ms"
    expect attribute(animation, "repeatCount") == "indefinite"

    values = attribute(animation, "values").split(';').list()
    times = attribute(animation, "keyTimes").split(';').filter_map(time => time.to_float())
    expect values[0] == values[values.size - 1] and values.size == times.size
    expect times[0] == 0 and times[times.size - 1] <= 1
    expect every at in 1..times.size { times[at - 1] <= times[at] }
    expect animation.cut('>').0.contains("discrete") or times[times.size - 1] == 1
  }
}

test "each ink on the sign is masked by just the cuts that the block showed when it was pressed" (
  seed: u64,
) {
  staged = story.stage("Bo's", seed)
  for round, impression in staged.block.impressions {
    frame = still("Bo's", staged, impression.time)
    on_block = between(frame, "<mask id='lino'>", "</mask>")
      .split_text("<g display='inline'>")
      .map(piece => "{piece.cut_text("</g>").0}")
    on_sign = between(frame, "<mask id='impression{round}'>", "</mask>")
    expect on_sign == on_block[0].cut_text("<g").0 + on_block[1..].join("")
  }
}

test "a seed always gives the same cartoon, and the next seed gives another chase" (seed: u32) {
  (first, again, next) =
    (story.stage("Bo", seed), story.stage("Bo", seed), story.stage("Bo", u64(seed) + 1))
  expect moving("Bo", first) == moving("Bo", again)
  expect first.duck.ground != next.duck.ground
}
