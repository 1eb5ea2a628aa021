import ./phrases { Phrase }
import ./shops { Shop }

// The cuts that the gags leave in the sky and the pond, in order. The last round has no gags.
fn gag_marks(story: Story) -> List<Outline> {
  spots = story.cast.acts.map(act => Rect.around([act.spot - point(0, 65)]).grown(88))
  story.block.cuts[..story.block.impressions[2].cut_count]
    .map(cut => cut.outline)
    .filter(outline => spots.any(spot => spot.joined(outline.bounds) == spot))
}

// This is the last toss of a coin in a chase. Only the island is cut after it.
fn last_side_drained(story: Story) -> F64 {
  cuts = story.block.cuts
  (cuts[cuts.size - 2].outline.bounds.center().x - story.design.perch.x).sign()
}

fn expect_same_gags(chosen: Story, seeds_own: Story) {
  expect chosen.cast == seeds_own.cast
  expect gag_marks(seeds_own).size >= 10
  expect gag_marks(chosen) == gag_marks(seeds_own)
  expect chosen.balloons.map(one => one.words) == seeds_own.balloons.map(one => one.words)
  expect last_side_drained(chosen) == last_side_drained(seeds_own)
}

test "other lettering keeps the seed's gags, down to the duck's word and the stars' tilt" (
  shop: Shop,
  typeface: font.Typeface,
  seed: u64,
) {
  chosen = stage(shop.title, seed, Choices { typeface }) catch design.FitsInstead(_) { return }
  expect_same_gags(chosen, stage(shop.title, seed))
}

// Plain lettering once changed the marks that these gags leave.
test "other lettering keeps the gags of seed 1" {
  name = Shop.bakery.title
  expect_same_gags(stage(name, 1, Choices { typeface: :plain }), stage(name, 1))
}

test "line breaks keep the seed's gags" (seed: u64) {
  expect_same_gags(stage("The|Old|Red|Lion", seed), stage("The Old Red Lion", seed))
}

test "line breaks keep the gags of a name that the rehearsal breaks in the wrong place" {
  expect_same_gags(stage("Frozen|(-18°C)|Foods", 7), stage("Frozen (-18°C) Foods", 7))
}

test "a name that fits only with a real sign's breaks is staged, and keeps its gags" {
  name = "Bo Quack/Quack/Quack/Quack/Quack/Duck ".repeat(3)
  expect set_roughly(name, Style {}) is none
  expect_same_gags(stage(name, 1, Choices { typeface: :plain }), stage(name, 1))
}

// Left to itself, this name has a tall accent on two lines, and not just on one.
test "a name that fits only with its own breaks is staged, and keeps its gags" {
  (plain, accented) = ("H".repeat(14), "E" + "\u{301}".repeat(10) + "H".repeat(13))
  name = "{plain}|{accented} {accented}|{plain} {plain}|{plain}"
  expect stage(lettering.unbroken(name), 1) fails Unreadable.too_long
  expect_same_gags(stage(name, 1, Choices { typeface: :plain }), stage(name, 1))
}

test "a motto keeps the seed's gags" (phrase: Phrase, seed: u64) {
  expect_same_gags(stage("Bo", seed, Choices { motto: phrases.fitting(phrase) }), stage("Bo", seed))
}

test "a motto that leaves room for no ripples keeps the seed's gags" {
  (chosen, seeds_own) =
    (stage("Bo", 0, Choices { motto: "23456789, PÃO NOPQRSTUVWXYZ" }), stage("Bo", 0))
  expect chosen.block.cuts.size == seeds_own.block.cuts.size - 1
  expect_same_gags(chosen, seeds_own)
}
