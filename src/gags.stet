// The dodges. Each one ends with the gouge missing the duck and cutting the block.
part of story

fn Story.say(edit self, text: Str, duration: Int) {
  (words, bubble) = effects.speech(text, 32, point(-70 - 12 * F64(text.size), -50))
  mouth = printmaker.head + point(-74, 36)
  @balloons.push(Balloon { words, bubble, mouth, start: @now, end: @now + duration })
}

fn Story.quack(edit self, start: Int, text: Str, mouth: Point, offset: Point = point(-20, -62)) {
  (words, bubble) = effects.speech(text, 26, offset)
  @balloons.push(Balloon { words, bubble, mouth, start, end: start + 800 })
}

// The printmaker flares up, and each round calms down less.
fn Story.fume(edit self) {
  @printmaker.temper.visit(@now, 900, [1, 1, 0.15 + 0.15 * F64(@round())])
}

fn Story.shed_feathers(edit self, time: Int, count: Int) {
  from = @duck.ground.at(time) - point(0, 60)
  for _ in 0..count {
    var feather = Flying(:feather, from, time)
    burst = from + polar(between(edit @rng, 50, 95), between(edit @rng, 190, 350))
    feather.at.move(time, 200, burst, :slowing)
    feather.at.x.shake(time + 200, 1000, 330, [burst.x - 20, burst.x + 20], burst.x)
    feather.at.y.move(time + 200, 1000, burst.y + 110, :steady)
    feather.spin.shake(time, 1200, 300, [40, -30])
    feather.vanish(time + 1200)
    @scraps.push(feather)
  }
}

// Sends the duck to a spot, with the gouge creeping up on it.
fn Story.stalk(edit self, spot: Point, hover: Point = point(125, -135)) {
  start = @now
  @duck.face.set(@now, :calm)
  if spot != @duck.spot() { @go(spot) }
  @now += 260
  @printmaker.reach(start, @now - start, spot + hover)
}

// Draws the gouge back, trembling, as the duck notices.
fn Story.wind_up(edit self) {
  tip = @printmaker.tip(@now)
  @duck.turn_to(@now + 100, tip.x)
  @duck.startle(@now + 100)
  @reach(260, tip + point(30, -44), :slowing)
  for shiver in [-4.0, 4.0, -4.0, 0.0] { @reach(40, tip + point(30 + shiver, -44), :steady) }
}

// The gouge strikes just as the duck leaves for `refuge`, and cuts where it was.
fn Story.strike(edit self, stroke: Stroke, duration: Int, refuge: Point) {
  @duck.hop(@now + 40, 340, refuge)
  @reach(120, stroke.route[0], :speeding)
  @carve(stroke, duration)
  @now = max(@now, @duck.lands_at())
}

// Somewhere to watch from, out of the way of a stroke and of the arm that's making it.
fn Story.sidelines(edit self, stroke: Stroke) -> Point {
  middle = stroke.outline.bounds.center()
  aside =
    point(if middle.x > -120 { -190.0 } else { 150.0 }, if middle.y < 300 { 200.0 } else { -90.0 })
  @footing(middle + aside + polar(25, between(edit @rng, 0, 360)), stroke.outline)
}

// The gouge lifts away to show the damage.
fn Story.gloat(edit self) {
  tip = @printmaker.tip(@now)
  @duck.turn_to(@now, tip.x)
  @duck.face.set(@now, pick(edit @rng, [Face.smug, :happy]))
  @duck.tilt.shake(@now + 60, 360, 90, [-7, 4])
  @fume()
  @reach(240, tip + point(120, -90), :slowing)
  @now += 220
}

fn Story.miss(edit self, mark: Shape, duration: Int) {
  stroke = scribble(mark, 34)
  @strike(stroke, duration, @sidelines(stroke))
  @gloat()
}

// The duck poses nicely, until it sees what the gouge is for.
fn Story.sit_for_portrait(edit self, spot: Point) {
  @camera.frame(@now, 800, point(spot.x, 0), 1.45)
  @duck.blink(@now + 100)
  @now += 250
  @say("hold still, duck!", 1700)
  @duck.face.set(@now + 600, :smug)
  @duck.head.move(@now + 600, 400, point(-7, -8))
  @reach(1400, spot + point(105, -105))
  @wind_up()
  @shed_feathers(@now, 2)
  @camera.pull_back(@now + 300, 900)
  @miss(figures.portrait().moved(spot), 620)
}

// The duck has a yawn and a stretch, and nearly loses the wing.
fn Story.stretch_wing(edit self, spot: Point) {
  @stalk(spot + point(42, -4), point(20, -190))
  @duck.facing.jump(@now - 200, 1)
  @duck.face.set(@now - 200, :shut)
  @duck.wings.move(@now - 200, 450, 95)
  @duck.gape.pulse(@now - 200, 700, 40)
  @duck.tilt.pulse(@now - 200, 800, 14)
  @reach(520, spot + point(10, -130))
  @wind_up()
  @duck.wings.move(@now - 320, 100, 95)
  @shed_feathers(@now, 5)
  @miss(figures.wing().moved(spot), 520)
}

// The gouge stabs at the duck's feet, and takes out each footprint as it's left.
fn Story.dance(edit self, spot: Point) {
  steps = figures.footsteps(spot)
  @stalk(steps[0].0, point(90, -90))
  @wind_up()
  for number, (_, footprint) in steps {
    stroke = scribble(footprint, 30)
    next = steps.get(number + 1)?.0
    @strike(stroke, 230, next else @sidelines(stroke))
    if next is some(step) { @reach(170, step + point(70, -100), :slowing) }
  }

  @gloat()
}

// The duck ducks one swipe, jumps the next, and doesn't wait for the third.
fn Story.duck_swipes(edit self, spot: Point) {
  @stalk(spot, point(120, -120))
  @wind_up()
  for number, y in [-96.0, -22.0, -59.0] {
    (from, to) = (spot + point(72, y - 12), spot + point(-72, y + 8))
    slash = along(sliver(from, to, 7.5, 14), [from, to], 44)
    match number {
      0 => {
        @duck.face.set(@now, :shut)
        @duck.head.move(@now, 90, point(22, 40))
        @duck.squash(@now, 90, [0.6])
        @reach(100, from, :speeding)
        @carve(slash, 130)
        @shed_feathers(@now - 60, 1)
        @duck.face.set(@now + 300, :smug)
        @duck.head.move(@now + 280, 200, point(0, 0), :overshoot)
        @duck.squash(@now + 280, 200, [1.1, 1])
      }
      1 => {
        @duck.hop(@now - 40, 480, spot)
        @duck.lift.move(@now - 40, 200, 100, :slowing)
        @duck.lift.move(@now + 160, 280, 0, :speeding)
        @reach(100, from, :speeding)
        @carve(slash, 130)
      }
      else => @strike(slash, 130, @sidelines(slash))
    }

    @reach(160, to + point(-50, -10), :slowing)
    if number < 2 { @reach(380, spot + point(150, -70)) }
  }

  @gloat()
}

// A tap from behind gives the duck such a fright that it lays an egg, which gets cut in its place.
fn Story.lay_egg(edit self, spot: Point) {
  @stalk(spot, point(150, -130))
  @duck.facing.jump(@now - 200, -1)
  @duck.face.set(@now - 200, :happy)
  @reach(260, spot + point(78, -92))
  for tap in [62.0, 78.0, 62.0, 90.0] { @reach(80, spot + point(tap, -14 - tap)) }
  @duck.startle(@now - 80)
  @duck.squash(@now, 300, [0.7, 0.62, 0.7])
  @now += 300

  stroke = scribble(figures.egg().moved(spot), 34)
  var egg = Flying(:egg, spot - point(0, 26), @now)
  egg.spin.shake(@now, 700, 140, [16, -16])
  @duck.hop(@now, 520, @sidelines(stroke))
  @say("?", 650)
  @reach(520, spot + point(50, -110))
  @reach(120, stroke.route[0], :speeding)
  egg.toss(@now + 100, 800, 120, point(spot.x + 120, 720))
  egg.vanish(@now + 900)
  @scraps.push(egg)
  @carve(stroke, 460)
  @gloat()
}

// The duck weaves its neck between three jabs, each of which leaves a star.
fn Story.weave(edit self, spot: Point) {
  @stalk(spot, point(120, -140))
  @duck.facing.jump(@now - 100, 1)
  @wind_up()
  jabs: List<(Point, F64, Point)> = [
    (point(44, -86), 30, point(-66, 4)),
    (point(-44, -84), 27, point(34, 36)),
    (point(0, -38), 35, point(0, 0)),
  ]

  for number, (at, radius, dodge) in jabs {
    stroke = scribble(figures.star(spot + at, radius, between(edit @rng, 0, 72)), 36)
    @duck.head.move(@now, 110, dodge, :overshoot)
    if number == 2 {
      @strike(stroke, 200, @sidelines(stroke))
    } else {
      @reach(100, stroke.route[0], :speeding)
      @carve(stroke, 170)
      @reach(260, spot + at + point(60, -90), :slowing)
    }
  }

  @gloat()
}

// The gouge chases the duck round and round, until the duck is too giddy to stand up straight.
fn Story.run_in_circles(edit self, spot: Point) {
  route = geometry.curve(60, part => spot + figures.spiral(part))
  groove = along(shape.stroke(route, part => 2 + 4.6 * part * (1 - part.powi(12))), route, 20)
  @stalk(spot)
  @wind_up()
  @duck.lift.move(@now, 100, 16)
  @reach(120, route[0], :speeding)

  start = @now
  @carve(groove, 1300)
  for time in start - 60..@now - 50 by 50 {
    ahead = (@printmaker.tip(time + 50) - route[0]).normalize_or_zero().perpendicular()
    next = route[0] + point(0, 50) + ahead.times(point(105, 70))
    @duck.turn_to(time, next.x)
    @duck.ground.move(time, 50, next, :steady)
  }

  @duck.run(start, @now - start)
  @duck.flap(start, @now - start)
  @duck.hop(@now, 380, @sidelines(groove))
  @duck.face.set(@now, :dizzy)
  @duck.tilt.shake(@now + 380, 640, 160, [-18, 18])
  @fume()
  @reach(300, spot + point(150, -150))
  @now += 720
}

// The duck answers back. It speaks backward, like all else on the block, so its word prints well.
fn Story.talk_back(edit self, spot: Point) {
  side = if spot.x < 0 { 1.0 } else { -1.0 }
  mouth = spot + point(side * 66, -12)
  word = pick(edit @rng, ["quack", "nope!", "ha ha", "wak!"])
  (words, bubble) = effects.speech(word, 25, point(side * 66, -52))

  @stalk(@footing(mouth + point(side * 70, 84)), point(side * 30, -170))
  @duck.turn_to(@now - 100, spot.x)
  @duck.tilt.pulse(@now, 700, 12)
  @duck.gape.shake(@now, 640, 110, [42, 8])
  start = @now
  @now += 600
  @fume()
  @reach(260, spot + point(70, -150))

  stroke = scribble(bubble.minus(words).mirrored().moved(mouth), 36)
  @balloons.push(Balloon {
    words: words.mirrored(),
    bubble: bubble.mirrored(),
    mouth,
    start,
    end: @now + 160,
  })

  @duck.startle(@now)
  @strike(stroke, 520, @sidelines(stroke))
  @gloat()
}

// The printmaker goes to scoop up the flattened duck, which peels itself off just in time.
fn Story.scoop_splat(edit self, spot: Point) {
  @printmaker.temper.move(@now, 200, -1)
  @say("aha!", 800)
  @reach(600, spot + point(95, -130))
  @reinflate(@now - 300)
  @reach(340, spot + point(125, -175))
  @miss(figures.splat().moved(spot), 560)
  @shake_dry(@now - 100)
  @now += 280
}

fn Story.perform_gags(edit self) {
  acts = @cast.acts.filter(act => act.round == @round())
  if @duck.stance.at(@now) is :flattened and acts[0].gag is not :splat { @peel_off() }
  for Act { gag, spot, .. } in acts {
    match gag {
      :portrait => @sit_for_portrait(spot)
      :wing => @stretch_wing(spot)
      :feet => @dance(spot)
      :swipes => @duck_swipes(spot)
      :egg => @lay_egg(spot)
      :stars => @weave(spot)
      :spiral => @run_in_circles(spot)
      :quack => @talk_back(spot)
      :splat => @scoop_splat(spot)
    }
  }
}
