import ./motto
import ./phrases { Phrase }
import ./shops { Shop }

// Points spread over the whole block.
fn samples() -> List<Point> {
  var points = List<Point>()
  for x in -355..360 by 23 {
    for y in 5..570 by 19 { points.push(point(F64(x), F64(y))) }
  }

  points
}

fn inks_at(story: Story, on_block: Point) -> Int {
  [0, 1, 2, 3].count(round => story.block.prints(round, block.mirror(on_block)))
}

test "each ink is rolled on after the carving, and pressed in register" (shop: Shop, seed: u64) {
  story = stage(shop.title, seed)
  expect story.block.impressions.size == 4
  for round, impression in story.block.impressions {
    time = impression.time
    expect story.sheet.at.at(time) == point(0, 0) and story.sheet.flip.at(time) == -1
    expect story.sheet.swing.at(time) == 0 and story.sheet.bow.at(time) == 0
    expect story.sheet.inks[round].at(time) == 0
      and story.sheet.inks[round].at(story.renewed_at - 2) == 1

    coat = story.coats[round]
    expect coat.edge.at(story.block.cuts[impression.cut_count - 1].end) >= face.right
    expect coat.edge.at(time) <= face.left and coat.wetness.at(time) == 1
  }

  // Bare paper and all four inks are left showing.
  showing = samples().map(at => inks_at(story, at))
  expect [0, 1, 2, 3, 4].all(count => showing.has(count))
}

test "the gouge is at each cut while it's made" (shop: Shop, seed: u64) {
  story = stage(shop.title, seed)
  for cut in story.block.cuts {
    expect cut.end < story.renewed_at
    for time in [cut.start, (cut.start + cut.end) / 2, cut.end] {
      expect story.printmaker.tool.at(time) == :gouge
      expect cut.outline.bounds.grown(cut.width).holds(story.printmaker.tip(time))
    }
  }
}

fn expect_readable(name: Str, seed: u64) {
  story = stage(name, seed)
  glyphs = story.design.name.glyphs()
  expect glyphs.map(glyph => glyph.text).join("")
    == font.glyphs(name.replace(" ", "").replace("|", ""), font.Style {})
      .map(glyph => glyph.text)
      .join("")

  // Nearly all of each letter's skeleton is in the dark ink.
  for glyph in glyphs {
    var whole = 0.0, dark = 0.0
    for stroke in glyph.strokes {
      (whole_before, dark_before) = (whole, dark)
      for at in 1..stroke.size {
        (from, to) = (stroke[at - 1].at, stroke[at].at)
        darkened =
          [0.125, 0.375, 0.625, 0.875].count(part => inks_at(story, from.mix(to, part)) == 4)
        whole += (to - from).length()
        dark += (to - from).length() * F64(darkened) / 4
      }

      // Only a serif, which is a stroke of two nibs, may be bitten off.
      expect stroke.size == 2 or dark - dark_before >= (whole - whole_before) / 2
    }

    expect dark >= whole * 0.8
  }

  // Nothing else near the name is, so the letters stand out. On the sign they read left to right.
  letters = trace.outline(story.design.name.shape().grown(2))
  expect samples()
    .all(at => not letters.bounds.holds(at) or letters.covers(at) or inks_at(story, at) < 4)
  for line in story.design.name.lines {
    expect line.map(glyph => block.mirror(glyph.bounds().center()).x).is_sorted()
  }
}

test "the name is readable on the finished sign" (shop: Shop, seed: u64) {
  expect_readable(shop.title, seed)
}

// With this seed's slanted serifs, the gleam and the bite once left too little of an "I".
test "every letter and digit survives being the one that's bitten" {
  letters = "ABCDEFGHIJKLMNOPQRSTUVWXYZ0123456789ÉÎØĦƏƠƯỞỬ".char_list()
  expect_readable("{letters[each(0..letters.size)]}", 66400605)
}

// Their outline is too thin to be cut all around, and the dark ink once leaked through its gaps.
test "the dark ink stops at the edge of small letters" {
  story = stage(Shop.long.title, 6)
  just_outside = trace.outline(story.design.name.shape().grown(0.7)).rings.flat_map(ring => ring)
  expect just_outside.size > 1000
  expect just_outside.count(at => inks_at(story, at) == 4) * 100 < just_outside.size
}

fn expect_lino_underfoot(story: Story) {
  bird = story.duck
  for time in 0..story.renewed_at by 15 {
    if bird.stance.at(time) is :on_lino and bird.lift.at(time) == 0 {
      expect story.block.has_lino(bird.ground.at(time), time)
    }
  }
}

test "the duck never stands on lino that isn't there" (shop: Shop, seed: u64) {
  expect_lino_underfoot(stage(shop.title, seed))
}

// How much of a mark, in percent, is left showing exactly this many inks.
fn share_with_inks(story: Story, mark: Shape, inks: Int) -> Int {
  outline = trace.outline(mark.grown(-1))
  var inside = List<Point>()
  for x in -360..360 by 3 {
    for y in 0..570 by 3 {
      if outline.covers(point(F64(x), F64(y))) { inside.push(point(F64(x), F64(y))) }
    }
  }

  inside.count(at => inks_at(story, at) == inks) * 100 / inside.size
}

fn spot_of(story: Story, gag: casting.Gag) -> Point {
  (story.cast.acts.first_where(act => act.gag == gag) else panic("every chase has this gag")).spot
}

test "the sign has a white duck, a yellow wing and three orange feet" (shop: Shop, seed: u64) {
  story = stage(shop.title, seed)
  expect share_with_inks(story, figures.portrait().moved(spot_of(story, :portrait)), 0) == 100
  expect share_with_inks(story, figures.wing().moved(spot_of(story, :wing)), 1) == 100

  feet = figures.footsteps(spot_of(story, :feet))
  expect feet.map(((_, foot)) => share_with_inks(story, foot, 2)) == [100, 100, 100]
}

test "the roller flattens the duck once, and never passes through it" (shop: Shop, seed: u64) {
  story = stage(shop.title, seed)
  bird = story.duck
  expect bird.stance.changes.count(change => change.1 is :flattened) == 1
  for time in 0..story.renewed_at by 15 {
    is_standing = bird.stance.at(time) is :on_lino and bird.lift.at(time) == 0
    roller = story.printmaker.tip(time)
    if is_standing and story.printmaker.tool.at(time) is :roller and roller.y == face.center().y {
      expect (roller.x - bird.ground.x.at(time)).abs() > 20
    }
  }
}

test "one letter has a bite out of it" (shop: Shop, seed: u64) {
  story = stage(shop.title, seed)
  bitten = story.design.name.glyphs().filter(glyph => share_with_inks(story, glyph.shape(), 1) > 0)
  expect bitten.size == 1 and share_with_inks(story, bitten[0].shape(), 1) <= 20
  expect story.duck.stance.changes.any(change => change.1 is :hiding)
}

test "the bite is out of a letter, even if the name ends in an apostrophe that Unicode calls one" {
  story = stage("Joeʼ", 1)
  bitten = story.design.name.glyphs().filter(glyph => share_with_inks(story, glyph.shape(), 1) > 0)
  expect bitten.map(glyph => glyph.text) == ["E"]
}

table Raised | text: Str {
  masculine  | "º"
  feminine   | "ª"
  degree     | "°"
}

type Bitten = Char where it is 'A'..='Z' | '0'..='9'

test "the bite is out of a letter or digit, and the raised marks around it print whole" (
  before: Raised,
  letter: Bitten,
  after: Raised,
  seed: u64,
) {
  story = stage("{before.text}{letter}{after.text}", seed)
  shapes = story.design.name.glyphs().map(glyph => glyph.shape())
  expect shapes.map(shape => share_with_inks(story, shape, 1) > 0) == [false, true, false]
  expect [0, 2].map(at => share_with_inks(story, shapes[at], 4)) == [100, 100]
}

test "each gag leaves its mark in the ink that came before it" (shop: Shop, seed: u64) {
  story = stage(shop.title, seed)
  for act in story.cast.acts {
    var inks = List<Int>()
    for x in -60..60 by 4 {
      for y in -100..-10 by 4 { inks.push(inks_at(story, act.spot + point(F64(x), F64(y)))) }
    }

    expect inks.count(count => count == act.round) * 100 >= inks.size * 20
    expect inks.count(count => count > act.round) * 100 >= inks.size * 10
  }
}

test "the duck ends up on the comma, with no other lino near, and leaps into its own portrait" (
  shop: Shop,
  seed: u64,
) {
  story = stage(shop.title, seed)
  feet = story.duck.ground.at(story.poster)
  expect story.duck.stance.at(story.poster) is :on_lino and story.duck.lift.at(story.poster) == 0
  expect story.block.has_lino(feet, story.poster)
  for degrees in 0..360 by 10 {
    expect not story.block.has_lino(feet + polar(60, F64(degrees)), story.poster)
  }

  (arrival, _) = story.guest.stance.changes[1]
  expect story.duck.ground.at(arrival) == story.sheet.at.at(arrival) + story.guest.spot()
  expect block.mirror(story.guest.spot()) == spot_of(story, :portrait)
}

test "the block is renewed only under the fallen sign" (shop: Shop, seed: u64) {
  story = stage(shop.title, seed)
  before = story.renewed_at - 1
  expect story.sheet.is_block.at(before) and story.sheet.flip.at(before) == -1
  expect story.sheet.at.at(before) == point(0, 0)
  expect story.sheet.swing.at(before) == 0 and story.sheet.bow.at(before) == 0

  // It turned into a block while it was edge on.
  (turned_at, _) = story.sheet.is_block.changes[1]
  expect story.sheet.flip.at(turned_at - 1) > 0 and story.sheet.flip.at(turned_at) <= 0
}

// Each letter and accent is bare paper, with nothing but pond in a band around it.
fn expect_untouched(text: Str, seed: u64) {
  story = stage("Bo", seed, Choices { motto: text })
  words = motto.fit(text).words.shape().mirrored()
  inside = trace.outline(words.grown(-0.5), trace.fine_spacing)
  near = trace.outline(words.grown(0.8))
  expect inside.rings.flat_map(ring => ring).all(at => inks_at(story, at) == 0)
  for margin in [1.5, 2.5] {
    band = trace.outline(words.grown(margin)).rings.flat_map(ring => ring)
    expect band.filter(at => not near.covers(at) and inks_at(story, at) != 3) == []
  }
}

test "nothing touches the motto's letters or accents" (phrase: Phrase, seed: u64) {
  expect_untouched(phrases.fitting(phrase), seed)
}

test "nothing touches a small motto with accents above and below" {
  expect_untouched("VIỆT, HILL ÇĄŅQ ÇĄŅQ", 0)
}

test "no gag's mark touches the widest mottos, on either side of the pond" {
  set_time_limit(120s)
  var tried = Set<(casting.Gag, Bool)>()
  for seed in 0..150 {
    var rng = design.from_seed("Bo", u64(seed)).1
    act = casting.cast(edit rng).acts.first_where(one => one.round == 2 and one.gag is not :feet)
      else panic("the pond has a second gag")
    if tried.has((act.gag, act.spot.x < 0)) { continue }

    tried.add((act.gag, act.spot.x < 0))
    for text in ["H, {"H".repeat(16)} {"H".repeat(22)}", "{"H".repeat(22)} {"H".repeat(16)}, H"] {
      expect motto.fit(text).words.bounds().width() > 341
      expect_untouched(text, u64(seed))
    }

    if tried.size == 12 { break }
  }

  expect tried.size == 12
}

fn expect_to_end_on_the_comma(name: Str, seed: u64, choices: Choices) {
  story = stage(name, seed, choices)
  expect_lino_underfoot(story)

  feet = story.duck.ground.at(story.poster)
  head = block.mirror(motto.fit(choices.motto else panic("there's a motto")).comma_at)
  expect story.duck.stance.at(story.poster) is :on_lino and story.duck.lift.at(story.poster) == 0
  expect (feet - head).length() < 16 and story.block.has_lino(feet, story.poster)

  // The whole comma is left, and nothing else in the pond.
  big_comma = motto.comma().mirrored().moved(head)
  (core, around) = (trace.outline(big_comma.grown(-1)), trace.outline(big_comma.grown(1)))
  expect core.rings.flat_map(ring => ring).all(at => inks_at(story, at) == 4)
  pond = Rect { ..design.picture, top: 426 }
  expect samples().all(at => not pond.holds(at) or around.covers(at) or inks_at(story, at) < 4)
}

test "whatever is chosen, the duck has lino under it, and ends up on the big comma" (
  shop: Shop,
  phrase: Phrase,
  typeface: font.Typeface?,
  seed: u64,
) {
  choices = Choices { typeface, motto: phrases.fitting(phrase) }
  expect_to_end_on_the_comma(shop.title, seed, choices) catch design.FitsInstead(_) {}
}

test "the duck ends up on a big comma at either edge of the motto, or at its top or bottom" {
  long = "H".repeat(18)
  text = each(
    "I, {long} {long}",
    "{long}I, {long}",
    "{long} I, {long}",
    "{long} {long}, I",
    "{long} {long}",
  )
  expect_to_end_on_the_comma("Bo", each(1, 2), Choices { motto: text })
}
