// The dodges. Each one ends with the gouge missing the duck and cutting the block.
part of story

fn Story.say(edit self, text: Str, duration: Int) {
  (words, bubble) = effects.speech(text, 32, point(-70 - 12 * F64(text.size), -50))
  mouth = printmaker.head + point(-74, 36)
  @balloons.push(Balloon { words, bubble, mouth, start: @now, end: @now + duration })
}

fn Story.quack(edit self, start: Int, text: Str, mouth: Point, offset: Point = point(-20, -62)) {
  (words, bubble) = effects.speech(text, 26, offset)
  @balloons.push(Balloon { words, bubble, mouth, start, end: start + 800 })
}

// The printmaker flares up, and each round calms down less.
fn Story.fume(edit self) {
  @printmaker.temper.visit(@now, 900, [1, 1, 0.15 + 0.15 * F64(@round())])
}

fn Story.shed_feathers(edit self, time: Int, count: Int) {
  from = @duck.ground.at(time) - point(0, 60)
  for _ in 0..count {
    var feather = Flying(:feather, from, time)
    burst = from + polar(between(edit @rng, 50, 95), between(edit @rng, 190, 350))
    feather.at.move(time, 200, burst, :slowing)
    feather.at.x.shake(time + 200, 1000, 330, [burst.x - 20, burst.x + 20], burst.x)
    feather.at.y.move(time + 200, 1000, burst.y + 110, :steady)
    feather.spin.shake(time, 1200, 300, [40, -30])
    feather.vanish(time + 1200)
    @scraps.push(feather)
  }
}

// Sends the duck to a spot, with the gouge creeping up on it.
fn Story.stalk(edit self, spot: Point, hover: Point = point(125, -135)) {
  start = @now
  @duck.face.set(@now, :calm)
  if spot != @duck.spot() { @go(spot) }
  @now += 260
  @printmaker.reach(start, @now - start, spot + hover)
}

// Draws the gouge back, trembling, as the duck notices.
fn Story.wind_up(edit self) {
  tip = @printmaker.tip(@now)
  @duck.turn_to(@now + 100, tip.x)
  @duck.startle(@now + 100)
  @reach(260, tip + point(30, -44), :slowing)
  for shiver in [-4.0, 4.0, -4.0, 0.0] { @reach(40, tip + point(30 + shiver, -44), :steady) }
}

// The gouge strikes just as the duck leaves for `refuge`, and cuts where it was.
fn Story.strike(edit self, stroke: Stroke, duration: Int, refuge: Point) {
  @duck.hop(@now + 40, 340, refuge)
  @reach(120, stroke.route[0], :speeding)
  @carve(stroke, duration)
  @now = max(@now, @duck.lands_at())
}

// Somewhere to watch from, out of the way of a stroke and of the arm that's making it.
fn Story.sidelines(edit self, stroke: Stroke) -> Point {
  middle = stroke.outline.bounds.center()
  aside =
    point(if middle.x > -120 { -190.0 } else { 150.0 }, if middle.y < 300 { 200.0 } else { -90.0 })
  @footing(middle + aside + polar(25, between(edit @rng, 0, 360)), stroke.outline)
}

// The gouge lifts away to show the damage.
fn Story.gloat(edit self) {
  tip = @printmaker.tip(@now)
  @duck.turn_to(@now, tip.x)
  @duck.face.set(@now, design.pick(edit @rng, [Face.smug, :happy]))
  @duck.tilt.shake(@now + 60, 360, 90, [-7, 4])
  @fume()
  @reach(240, tip + point(120, -90), :slowing)
  @now += 220
}

fn Story.miss(edit self, mark: Shape, duration: Int) {
  stroke = scribble(mark, 34)
  @strike(stroke, duration, @sidelines(stroke))
  @gloat()
}

// The duck poses nicely, until it sees what the gouge is for.
fn Story.sit_for_portrait(edit self, spot: Point) {
  @camera.frame(@now, 800, point(spot.x, 0), 1.45)
  @duck.blink(@now + 100)
  @now += 250
  @say("hold still, duck!", 1700)
  @duck.face.set(@now + 600, :smug)
  @duck.head.move(@now + 600, 400, point(-7, -8))
  @reach(1400, spot + point(105, -105))
  @wind_up()
  @shed_feathers(@now, 2)
  @camera.pull_back(@now + 300, 900)
  @miss(figures.portrait().moved(spot), 620)
}

// The duck has a yawn and a stretch, and nearly loses the wing.
fn Story.stretch_wing(edit self, spot: Point) {
  @stalk(spot + point(42, -4), point(20, -190))
  @duck.facing.jump(@now - 200, 1)
  @duck.face.set(@now - 200, :shut)
  @duck.wings.move(@now - 200, 450, 95)
  @duck.gape.pulse(@now - 200, 700, 40)
  @duck.tilt.pulse(@now - 200, 800, 14)
  @reach(520, spot + point(10, -130))
  @wind_up()
  @duck.wings.move(@now - 320, 100, 95)
  @shed_feathers(@now, 5)
  @miss(figures.wing().moved(spot), 520)
}

// The gouge stabs at the duck's feet, and takes out each footprint as it's left.
fn Story.dance(edit self, spot: Point) {
  steps = figures.footsteps(spot)
  @stalk(steps[0].0, point(90, -90))
  @wind_up()
  for number, (_, footprint) in steps {
    stroke = scribble(footprint, 30)
    next = steps.get(number + 1)?.0
    @strike(stroke, 230, next else @sidelines(stroke))
    if next is some(step) { @reach(170, step + point(70, -100), :slowing) }
  }

  @gloat()
}

fn Story.perform(edit self, act: Act) {
  match act.gag {
    :portrait => @sit_for_portrait(act.spot)
    :wing => @stretch_wing(act.spot)
    :feet => @dance(act.spot)
  }
}

fn Story.perform_gags(edit self) {
  if @duck.stance.at(@now) is :flattened { @peel_off() }
  for act in @cast.acts.filter(act => act.round == @round()) { @perform(act) }
}
