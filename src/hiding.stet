// The duck hides among the backward letters, and the gouge takes a bite out of one.
part of story

// A bite out of a letter's top corner. It's measured in pen widths, so it never cuts a stroke
// through.
fn bite(letter: Glyph) -> Shape {
  body = letter.strokes.max_by(stroke => geometry.length(stroke.map(nib => nib.at)))
    else panic("a letter has a stroke")
  pen = body[0].radius
  top = Rect.around(body.map(nib => nib.at)).top - pen.y / 2
  corner = letter.nibs()
      .filter(nib => nib.at.y >= top and nib.radius.x >= pen.x * 0.99)
      .min_by(nib => nib.at.x + nib.at.y * 1.5)
    else panic("the body of a letter isn't an accent")

  center = corner.at + point(-1.1, -1.2).times(pen)
  teeth = [-33.0, 7.0, 47.0, 87.0, 127.0].map(angle => center + polar(1.6, angle).times(pen))
  accents = letter.strokes.filter(stroke => stroke.all(nib => nib.at.y < top))
  union(teeth.map(tooth => oval(tooth, pen.x * 0.66, pen.y * 0.66)))
    .plus(oval(center, pen.x * 1.6, pen.y * 1.6))
    .minus(Glyph { text: "", strokes: accents }.shape().grown(2))
}

// Three letters to hide behind, from the highest line that has any. A short name repeats some. The
// third ends its line, where there's room for a bite to show.
fn Story.hiding_places(edit self) -> List<Glyph> {
  lines = @design.name.lines.map(line => line.filter(glyph => glyph.is_letter_or_digit()))
  letters = lines.first_where(line => not line.is_empty()) else panic("a name has a letter")
  last = letters[letters.size - 1]
  others = @rng.sample(letters[..max(letters.size - 1, 1)], 2)

  // How many numbers that took depends on how many letters are on the line.
  @keep_luck(:hiding_places_picked)
  [others[0], others[others.size - 1], last]
}

// Where the duck crouches to be just out of sight behind a letter.
fn behind(letter: Glyph) -> Point {
  point(letter.bounds().center().x - 6, letter.bounds().top + 84)
}

const tucked = point(-16, 36)
const peeking = point(-12, -42)

fn Story.hide_among_letters(edit self) {
  letters = @hiding_places()
  @camera.frame(@now, 800, point(0, 140), 1.45)
  @printmaker.reach(@now, 600, point(40, 110))
  @go(behind(letters[0]), :elsewhere)
  @duck.stance.set(@now - 60, :hiding)
  @duck.width.move(@now, 160, 0.62)
  @duck.height.move(@now, 160, 0.92)

  for number, letter in letters {
    // It scurries along behind the letters, and puts its head up somewhere else.
    @duck.head.move(@now, 110, tucked)
    @duck.face.set(@now, :shut)
    @duck.turn_to(@now + 100, behind(letter).x)
    @duck.ground.move(@now + 100, 380, behind(letter))
    @duck.run(@now + 100, 380)
    x = @printmaker.wrist.x.at(@now)
    @printmaker.wrist.x.shake(@now + 60, 420, 140, [x - 22, x + 22], x)
    @now += 520

    head = point(letter.bounds().center().x, letter.bounds().top - 40)
    @duck.turn_to(@now, @printmaker.tip(@now).x)
    @duck.head.move(@now, 170, peeking, :overshoot)
    @duck.face.set(@now, if number == 0 { :calm } else { :smug })
    if number == 1 { @quack(@now, "peep", head - point(24, 16), point(-50, -46)) }
    @now += 330
    @reach(230, head + if number < 2 { point(20, 10) } else { point(80, -50) })
  }

  @wind_up()
  @duck.head.move(@now - 320, 90, peeking - point(0, 12))
  @duck.head.move(@now, 140, point(0, 0))

  // The letter's neighbors are spared.
  bitten = letters[2]
  others = union(@design.name.glyphs().filter(glyph => glyph != bitten).map(glyph => glyph.shape()))
  stroke = scribble(bite(bitten).minus(others), 22)
  @strike(stroke, 300, @footing(point(stroke.route[0].x * -0.5, 450), stroke.outline))
  @camera.pull_back(@now + 400, 800)
  @say("oops", 900)
  @gloat()
  @now += 200
}
