// These read the finished SVG, since that's what a viewer gets.
import ./block
import ./design { Choices }
import ./font { Typeface }
import ./geometry { Rect }
import ./phrases { Phrase }
import ./painter { Grid, Picture, Pixel }
import ./palette { Palette }
import ./player { Animation, Element, Value, just_after, just_before }
import ./sheet
import ./shops { Shop }

// The value of an attribute in the first element that has it.
fn attribute(source: Str, name: Str) -> Str {
  (_, rest) = source.cut_text(" {name}='")
  (rest else panic("the attribute is there")).cut('\'').0
}

fn between(source: Str, opening: Str, closing: Str) -> Str {
  (_, rest) = source.cut_text(opening)
  (rest else panic("the element is there")).cut_text(closing).0
}

test "every animation lasts the whole loop, and ends as it began" (seed: u64) {
  staged = story.stage("Bo's", seed)
  animations = moving("Bo's", staged).split_text("<animate").map(piece => "{piece}")
  expect animations.size > 100
  for animation in animations[1..] {
    expect attribute(animation, "dur") == "{staged.length()}ms"
    expect attribute(animation, "repeatCount") == "indefinite"

    values = attribute(animation, "values").split(';').list()
    times = attribute(animation, "keyTimes").split(';').filter_map(time => time.to_float())
    expect values[0] == values[values.size - 1] and values.size == times.size
    expect times[0] == 0 and times[times.size - 1] <= 1
    expect every at in 1..times.size { times[at - 1] <= times[at] }
    expect animation.cut('>').0.contains("discrete") or times[times.size - 1] == 1
  }
}

test "each ink on the sign is masked by just the cuts that the block showed when it was pressed" (
  seed: u64,
) {
  staged = story.stage("Bo's", seed)
  for round, impression in staged.block.impressions {
    frame = still("Bo's", staged, impression.time)
    on_block = between(frame, "<mask id='lino'>", "</mask>")
      .split_text("<g display='inline'>")
      .map(piece => "{piece.cut_text("</g>").0}")
    on_sign = between(frame, "<mask id='impression{round}'>", "</mask>")
    expect on_sign == on_block[0].cut_text("<g").0 + on_block[1..].join("")
  }
}

test "a seed always gives the same cartoon, and the next seed gives another chase" (seed: u32) {
  (first, again, next) =
    (story.stage("Bo", seed), story.stage("Bo", seed), story.stage("Bo", u64(seed) + 1))
  expect moving("Bo", first) == moving("Bo", again)
  expect first.duck.ground != next.duck.ground
}

// How far apart rounding can leave two copies of a value. Some angles are in whole degrees.
fn rounding(element: Element, animation: Animation) -> F64 {
  if element.attributes.get("pathLength") == "1" { return 0.001 }  // It's a part of a whole route.
  if animation.attribute == "opacity" or animation.transform == "scale" { return 0.011 }
  1.1
}

// Lists the attributes of a still that aren't what the moving cartoon has at its time. Writing a
// jump can delay a key by a millisecond, so a number can be anywhere that it goes within that.
fn differences(frame: Element, cartoon: Element, time: Int) -> List<Text> {
  (frozen, playing) = (frame.flattened(), cartoon.flattened())
  if frozen.map(element => element.tag) != playing.map(element => element.tag) {
    return ["elements"]
  }

  var found = List<Text>()
  for at, element in playing {
    var expected = copy element.attributes
    for animation in element.animations {
      name = animation.attribute
      (shown, played) = (frozen[at].get(name), animation.at(just_after(time)))
      expected[name] = played
      if animation.is_discrete { continue }

      (value, from, to) =
        (Value.of(shown), Value.of(played), Value.of(animation.at(just_after(time + 1))))
      slack = rounding(element, animation)
      is_close = value.words == from.words and every n, number in value.numbers {
        min(from.numbers[n], to.numbers[n]) - slack
          <= number
          <= max(from.numbers[n], to.numbers[n]) + slack
      }

      if is_close { expected[name] = shown }
    }

    if frozen[at].attributes != expected {
      found.push("at {time}, {frozen[at].attributes} isn't {expected}")
    }
  }

  found
}

fn expect_stills_to_match(name: Str, staged: Story, times: [Int]) {
  cartoon = player.parse(moving(name, staged))
  for time in times {
    expect differences(player.parse(still(name, staged, time)), cartoon, time) == []
  }
}

test "a still is the moving cartoon at that time, in any time around" (
  shop: Shop,
  seed: u64,
  time: u32,
) {
  expect_stills_to_match(shop.title, story.stage(shop.title, seed), [Int(time)])
}

test "stills match the moving cartoon all through one loop, and where things jump" {
  set_time_limit(120s)
  staged = story.stage("Bo's", 1)
  jumps = staged.block.impressions.map(impression => impression.time)
    + [staged.block.cuts[0].end, staged.renewed_at, staged.length()]
  edge_on = staged.block.impressions.map(impression => impression.time - 255)
  steps = List.filled_by(60, step => staged.length() * step / 60)
  expect_stills_to_match("Bo's", staged, steps + edge_on + jumps.flat_map(time => [time - 1, time]))
}

test "a viewer that can't animate shows the still of the duck on the comma" {
  staged = story.stage("Bo's", 1)
  (cartoon, poster) = (moving("Bo's", staged), still("Bo's", staged, staged.poster))
  expect player.parse(cartoon).flattened().map(element => element.attributes)
    == player.parse(poster).flattened().map(element => element.attributes)
}

// The things in the room, from back to front, without the camera that moves over them.
fn room(cartoon: Picture) -> read List<Element> {
  cartoon.target("#camera").children[0].children[0].children
}

fn in_room(cartoon: Picture, id: Str) -> List<Element> {
  room(cartoon).filter(element => element.attributes.get("id") == id)
}

// No point of this is at a round number, where an edge could go either way.
const over_sheet = Grid { area: sign.sheet, columns: 62, rows: 48 }

// The sheet as it hangs on its hook.
fn hanging_sheet(cartoon: Picture, time: Int) -> List<Pixel> {
  Rect { left, top, right, bottom } = sign.sheet
  (x, y) = (sheet.hanging.x, sheet.hanging.y)
  area = Rect { left: left + x, top: top + y, right: right + x, bottom: bottom + y }
  painting = cartoon.paint(in_room(cartoon, "sheet"), Grid { ..over_sheet, area }, just_after(time))
  expect painting.left_out == ["circle", "path"]  // These are the bulldog clip.
  painting.pixels
}

fn wrong_points(pixels: [Pixel], expected: [Pixel], grid: Grid) -> List<geometry.Point> {
  var wrong = List<geometry.Point>()
  for index, pixel in pixels {
    if pixel != expected[index] { wrong.push(grid.point(index)) }
  }

  wrong
}

fn expect_stacked_impressions(name: Str, staged: Story) {
  colors = staged.design.colors
  cartoon = Picture.of(moving(name, staged))

  var stack = List.filled(over_sheet.size(), Pixel.of(sign.paper))
  for round, ink in [colors.yellow, colors.orange, colors.deep, colors.dark] {
    // Until it's taken off its hook for this ink, the sheet has only the ones before.
    time = staged.block.impressions[round].time
    expect wrong_points(hanging_sheet(cartoon, time - 600), stack, over_sheet) == []

    inked = cartoon.paint(in_room(cartoon, "surface"), over_sheet, just_after(time)).pixels
    color = Pixel.of(ink)
    for index, pixel in inked {
      column = index % over_sheet.columns
      opposite = index - column + (over_sheet.columns - 1 - column)
      is_inked = staged.block.prints(round, over_sheet.point(opposite))
      expect pixel == if is_inked { color } else { Pixel {} }
      if is_inked { stack[opposite] = pixel }
    }
  }

  expect wrong_points(hanging_sheet(cartoon, staged.poster), stack, over_sheet) == []

  alone = Picture.of(sign.picture(name, staged.block, colors))
  painting = alone.paint(alone.root.children, over_sheet, 0)
  expect wrong_points(painting.pixels, stack, over_sheet) == [] and painting.left_out == []
  expect alone.root.get("viewBox") == "-386 -26 772 622"
}

test "the sign, in the cartoon and by itself, is the inked blocks mirrored and stacked" (
  shop: Shop,
  seed: u64,
) {
  expect_stacked_impressions(shop.title, story.stage(shop.title, seed))
}

// Just before and after each time that the block's mask changes course, and halfway between those.
fn carving_times(cartoon: Picture, until: Int) -> List<F64> {
  var keys = cartoon.target("#lino")
      .flattened()
      .flat_map(element => element.animations.flat_map(animation => animation.times))
      .map(time => time.round().to_int() else panic("a time is finite"))
      .filter(time => time < until)
    + [until]
  keys.sort()
  keys.dedup()

  var times = List<F64>()
  for at in 1..keys.size {
    times.extend([
      just_after(keys[at - 1]),
      F64(keys[at - 1] + keys[at]) / 2,
      just_before(keys[at]),
    ])
  }

  times
}

fn expect_no_lino_back(name: Str, staged: Story) {
  cartoon = Picture.of(moving(name, staged))
  surface = in_room(cartoon, "surface")
  grid = Grid { area: block.face, columns: 34, rows: 26 }

  var before = cartoon.paint(surface, grid, 0).pixels
  expect before.all(pixel => pixel.alpha == 1)
  for time in carving_times(cartoon, staged.renewed_at) {
    now = cartoon.paint(surface, grid, time).pixels
    var returned = List<Text>()
    for index, pixel in now {
      if pixel.alpha > before[index].alpha + 1e-9 { returned.push("{grid.point(index)} at {time}") }
    }

    expect returned == []
    before = now
  }

  expect before.count(pixel => pixel.alpha > 0) < grid.size() / 2
}

test "no lino comes back in the moving cartoon until the block is renewed" (shop: Shop, seed: u64) {
  expect_no_lino_back(shop.title, story.stage(shop.title, seed))
}

fn shift(element: Element, time: F64) -> List<F64> {
  Value.of(element.at("transform", time) else panic("it's moved")).numbers
}

// Where the duck's feet are, if it's drawn standing on its shadow.
fn standing_at(cartoon: Picture, time: F64) -> geometry.Point? {
  whole = cartoon.target("#duck").children[0]
  placed = whole.children[0].children[0]
  [shadow, lifted] = placed.children else panic("the duck is drawn over its shadow")
  is_shown = whole.at("display", time) == "inline" and shadow.at("display", time) == "inline"
  if not is_shown or shift(lifted, time)[1] != 0 { return none }
  geometry.point(shift(placed, time)[0], shift(placed, time)[1])
}

fn expect_lino_under_feet(name: Str, staged: Story) {
  cartoon = Picture.of(moving(name, staged))
  surface = in_room(cartoon, "surface")

  var stood = 0
  for time in carving_times(cartoon, staged.renewed_at) + [F64(staged.poster)] {
    feet = standing_at(cartoon, time) else continue

    // On the very top edge of a letter, the point itself could be painted either way.
    underfoot = feet + geometry.point(0, 1e-6)
    spot = Grid { area: Rect.around([underfoot]).grown(0.5), columns: 1, rows: 1 }
    expect (time, cartoon.paint(surface, spot, time).pixels[0].alpha.round()) == (time, 1)
    stood += 1
  }

  expect stood > 30
  expect standing_at(cartoon, F64(staged.poster)) is some(last)
    and (last - staged.design.perch).length() < 0.1
}

test "the moving cartoon has lino under the duck's feet, up to the comma" (shop: Shop, seed: u64) {
  expect_lino_under_feet(shop.title, story.stage(shop.title, seed))
}

test "the duck has lino under its feet when it stands exactly on top of a letter" {
  expect_lino_under_feet(Shop.broken.title, story.stage(Shop.broken.title, 2))
}

// The attributes that jump from one time to another, in the parts of an element that are shown.
fn jumps(element: Element, from: F64, to: F64) -> List<Text> {
  if [from, to].all(time => element.at("display", time) == "none") { return [] }

  var found = element.children.flat_map(child => jumps(child, from, to))
  for animation in element.animations {
    (before, after) = (animation.at(from), animation.at(to))
    if before == after { continue }

    (old_numbers, new_numbers) = (Value.of(before).numbers, Value.of(after).numbers)
    is_smooth = not animation.is_discrete and every n, number in old_numbers {
      (new_numbers[n] - number).abs() <= rounding(element, animation)
    }

    if not is_smooth {
      found.push("{animation.attribute} goes from {before} to {after}")
    }
  }

  found
}

test "nothing shows at the change of block, or at the join" (shop: Shop, seed: u64) {
  staged = story.stage(shop.title, seed)
  cartoon = Picture.of(moving(shop.title, staged))
  (before, after) = (just_before(staged.renewed_at), just_after(staged.renewed_at))

  // The block and the sheet are swapped, and have to look the same. The close grids cross the
  // block's edges at every unit.
  edges = block.face.grown(40)
  for grid in [
    Grid { area: workshop.view, columns: 62, rows: 48 },
    Grid { area: edges, columns: 802, rows: 6 },
    Grid { area: edges, columns: 6, rows: 652 },
  ] {
    (covered, renewed) =
      (cartoon.paint(room(cartoon), grid, before), cartoon.paint(room(cartoon), grid, after))
    expect wrong_points(renewed.pixels, covered.pixels, grid) == []
  }

  // Nothing else is swapped in sight.
  swapped = ["surface", "sheet"].flat_map(id => jumps(cartoon.target("#{id}"), before, after))
  expect jumps(cartoon.root, before, after)
    == jumps(cartoon.target("#lino"), before, after) + swapped

  // Ending as it began isn't enough, since a value could get there by a jump at the last moment.
  expect jumps(cartoon.root, F64(staged.length() - 10), 10) == []
}

test "whatever is chosen, the sign is the block's impressions, and the duck has lino under it" (
  phrase: Phrase,
  palette: Palette,
  typeface: Typeface,
  seed: u64,
) {
  set_time_limit(120s)
  staged =
    story.stage("The|Red Lion", seed, Choices { palette, typeface, motto: phrases.fitting(phrase) })
  expect_stacked_impressions("The Red Lion", staged)
  expect_no_lino_back("The Red Lion", staged)
  expect_lino_under_feet("The Red Lion", staged)
}
