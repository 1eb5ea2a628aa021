// What becomes of the duck while the block is inked and pressed. The printmaker's side of each of
// these is planned first, so they take the time that the roller set off.
part of story

fn Story.spatter(edit self, time: Int, round: Int) {
  from = @duck.ground.at(time) - point(0, 45)
  for x in [-95.0, -60.0, -25.0, 35.0, 70.0, 100.0] {
    var drop = Flying(:drop(@design.colors.ink(round)), from, time)
    drop.toss(time, 480, between(edit @rng, 30, 90), from + point(x, 45))
    drop.vanish(time + 480)
    @scraps.push(drop)
  }
}

// Shakes off any ink, like a wet dog.
fn Story.shake_dry(edit self, start: Int) {
  round = @duck.ink.at(start) else return
  @duck.face.set(start, :shut)
  @duck.tilt.shake(start, 360, 45, [-13, 13])
  @duck.ink.set(start + 180, none)
  @spatter(start + 160, round)
  @duck.face.set(start + 360, :calm)
}

// The duck is too pleased with itself to look behind it.
fn Story.get_flattened(edit self, began: Int, rolled_at: Int, spot: Point) {
  hit_at = roller_arrives(rolled_at, spot.x + 25)
  @duck.hop(began, 450, spot)
  @duck.facing.jump(began + 450, -1)
  @duck.face.set(began + 450, :happy)
  @duck.facing.jump(hit_at - 330, 1)
  @duck.startle(hit_at - 300)
  @duck.stance.set(hit_at, :flattened)
  @duck.ink.set(hit_at, @round())
  @shed_feathers(hit_at, 6)
  @quack(hit_at + 200, "urk", spot - point(0, 110))
  @printmaker.temper.visit(hit_at, 1500, [-1, -1, -1, 0])
}

// Comes up off the block as thin as paper, and pops back into shape.
fn Story.reinflate(edit self, start: Int) {
  @duck.stance.set(start, :on_lino)
  @duck.face.set(start, :dizzy)
  @duck.width.jump(start, 0.12)
  @duck.tilt.visit(start, 420, [16, -12, 0])
  @duck.width.move(start + 420, 200, 1, :overshoot)
}

fn Story.peel_off(edit self) {
  @reinflate(@now)
  @shake_dry(@now + 680)
  @now += 1060
}

// Runs on top of the roller like a lumberjack, and hops off behind it.
fn Story.ride_roller(edit self, rolled_at: Int) {
  top = point(0, -304)
  off_at = roller_arrives(rolled_at, -300)
  @duck.face.set(rolled_at - 500, :alarmed)
  @duck.hop(rolled_at - 460, 460, roller_start + top, :elsewhere)
  @duck.facing.jump(rolled_at + 1, 1)
  @duck.ground.move(rolled_at, off_at - rolled_at, @printmaker.tip(off_at) + top, :steady)
  @duck.run(rolled_at, off_at - rolled_at)
  @duck.flap(rolled_at, off_at - rolled_at)
  @duck.tilt.shake(rolled_at, off_at - rolled_at, 160, [-20, 12])
  @duck.hop(off_at, 520, @landing())
  @duck.face.set(off_at + 520, :smug)
}

fn Story.flee_to_beret(edit self, rolled_at: Int) {
  sunk = 56.0
  @duck.turn_to(rolled_at - 520, roller_start.x)
  @duck.startle(rolled_at - 500)
  @duck.hop(rolled_at - 120, 520, printmaker.head + point(-4, sunk - 92), :elsewhere)
  @printmaker.sink.move(rolled_at + 330, 220, sunk, :overshoot)
  @duck.squash(rolled_at + 400, 260, [0.7, 0.88])
  @duck.face.set(rolled_at + 500, :smug)
  @printmaker.temper.move(rolled_at + 400, 900, 0.9)
  @quack(rolled_at + 1000, "quack", printmaker.head + point(-50, -70), point(-120, -20))
}

// Leaps clear of the block, and straight into the ink.
fn Story.fall_in_tin(edit self, rolled_at: Int) {
  round = @round()
  @duck.turn_to(rolled_at - 520, roller_start.x)
  @duck.startle(rolled_at - 500)
  @duck.hop(rolled_at - 120, 720, workshop.tin(round), :elsewhere)

  splash = rolled_at + 600
  @duck.width.move(splash, 90, 0.4)
  @duck.height.move(splash, 90, 0)
  @spatter(splash, round)
  @duck.ink.set(splash + 300, round)
  @duck.face.set(splash + 300, :smug)
  @duck.facing.jump(splash + 300, -1)
  @duck.squash(splash + 600, 420, [1.15, 1])
  @duck.blink(splash + 1300)
  @duck.blink(splash + 1600)
  @shake_dry(splash + 2700)
}

// Where the duck comes down after a roller has been by. In the end there's only the comma.
fn Story.landing(edit self) -> Point {
  if @coats.size == palette.rounds { return @design.perch }
  @footing(point(between(edit @rng, -120, 160), between(edit @rng, 280, 460)))
}

fn Story.return_to_block(edit self, start: Int) {
  @duck.face.set(start, :calm)
  @duck.hop(start, 640, @landing())
  @printmaker.sink.move(start, 300, 0, :overshoot)
  @printmaker.temper.move(start, 600, 0.2)
}

fn Story.sheet_covers_duck(self, time: Int) -> Bool {
  half_width = sign.sheet.right * @sheet.flip.at(time).abs()
  (@sheet.at.x.at(time) - @duck.spot().x).abs() < half_width
}

// The duck is a lump under the sheet, which the printmaker thumps at and misses.
fn Story.chase_lump(edit self) {
  var covered_at = @now
  while @sheet_covers_duck(covered_at - 10) { covered_at -= 10 }
  @duck.stance.set(covered_at, :unseen)
  @duck.stance.set(@now, :under_paper)

  home = @duck.spot()
  side = pick(edit @rng, [-1.0, 1.0])
  for next in [point(side * 240, 220), point(side * -200, 190), point(side * -240, 500), home] {
    target = @duck.spot() - point(0, 55)
    @reach(190, target + point(30, -110))
    @duck.turn_to(@now - 20, next.x)
    @duck.ground.move(@now - 20, 230, next)
    @reach(90, target, :speeding)
    @now += 110
  }

  @fume()
}

fn Story.uncover_duck(edit self, lifted_at: Int) {
  var time = lifted_at
  while @sheet_covers_duck(time) { time += 10 }
  @duck.stance.set(lifted_at, :unseen)
  @duck.stance.set(time, :on_lino)
  @duck.face.set(time, :smug)
}
