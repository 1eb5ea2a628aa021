// The comma, the leap, and the fall that brings the cartoon back to its beginning.
part of story

fn Story.teeter(edit self, start: Int, duration: Int) {
  @duck.face.set(start, :alarmed)
  @duck.tilt.shake(start, duration, 290, [24, -27])
  @duck.wings.shake(start, duration, 75, [135, 25])
  @duck.stride.shake(start, duration, 290, [-30, 42])
  @duck.head.x.shake(start, duration, 290, [-20, 18])
  @duck.gape.shake(start, duration, 290, [32, 12])
}

// Clears the pond from both ends, and then the island that's left around the comma.
fn Story.drain_pond(edit self) {
  center = @design.perch + point(0, 22)
  island = disc(center, 92)
  first = pick(edit @rng, [-1.0, 1.0])
  for side in [first, -first] {
    half = Rect.around([point(center.x - side * 2, 400), point(side * face.right, face.bottom)])
    @go(@footing(point(side * 270, 500)))
    @clear(@design.pond.within(rectangle(half)).minus(island), 2, :pond_drained(side < 0))
  }

  route = geometry.curve(24, part => center + polar(70 - 26 * part, -20 - 700 * part))
  @camera.frame(@now, 1000, center - point(0, 70), 1.9)
  @printmaker.reach(@now, 300, route[0])
  @go(@design.perch)
  @teeter(@now + 300, 1900)
  @carve(along(@design.pond.within(island.grown(2)), route, 56), 1100)
  @reach(300, center + point(170, -150), :slowing)
  @now += 800
  @camera.pull_back(@now - 200, 650)
}

// With nowhere left to go, the duck jumps into the duck-shaped gap in the sign. It fits perfectly.
fn Story.leap_into_sign(edit self) {
  perch = @design.perch
  @teeter(@now, 2900)
  @duck.facing.jump(@now, 1)
  @printmaker.temper.move(@now, 900, 1)
  @say("hold... still...", 1400)
  @poster = @now + 1000
  @camera.frame(@now + 1200, 900, perch + point(60, -70), 1.9)
  @reach(2200, perch + point(105, -95))
  @wind_up()
  @duck.squash(@now - 200, 200, [0.62])
  @duck.tilt.move(@now - 200, 200, 0)

  landing = sheet.hanging + block.mirror(@home())
  @duck.hop(@now, 1000, landing, :elsewhere)
  @duck.lift.visit(@now, 1000, [170, 0])
  @duck.tilt.move(@now + 150, 700, 360)
  @duck.tilt.jump(@now + 860, 0)
  @shed_feathers(@now, 5)
  @printmaker.reach(@now + 30, 110, perch + point(14, -16), :speeding)
  @printmaker.wrist.move(@now + 700, 900, printmaker.resting_wrist + point(-110, 60))
  @camera.frame(@now - 150, 950, sheet.hanging + point(0, 250), 1.25)
  @now += 1000

  @duck.stance.set(@now, :unseen)
  @guest.stance.set(@now, :elsewhere)
  @guest.squash(@now, 320, [0.75, 1.1, 1])
  @guest.blink(@now + 700)
  @guest.face.set(@now + 1100, :happy)
  @sheet.swing.visit(@now, 1300, [3, -1.8, 0.8, 0])
  @now += 1900

  @camera.pull_back(@now, 700)
  @printmaker.temper.move(@now + 300, 500, -1)
  @now += 600
  @say("oh! perfect!", 1200)
  @now += 1100
}

// The duck's weight is too much for the hook.
fn Story.drop_sign(edit self) {
  lean = block.mirror(@home()).x.sign()
  @guest.face.set(@now + 100, :alarmed)
  @sheet.swing.visit(@now, 700, [lean * 3, lean * 2, lean * 6, lean * 5])
  @printmaker.temper.move(@now + 200, 200, -0.2)
  @printmaker.wrist.move(@now + 500, 400, point(330, -330))
  @now += 700

  landed = point(sheet.hanging.x, 16)
  @sheet.at.move(@now, 260, landed, :speeding)
  @sheet.swing.move(@now, 260, 0, :speeding)
  @sheet.at.y.pulse(@now + 260, 240, -14)
  @now += 560

  @sheet.turn(@now, 900, sheet.on_block, -1, :speeding)
  var edge_on = @now
  while @sheet.flip.at(edge_on) > 0 { edge_on += 1 }
  @sheet.is_block.set(edge_on, true)
  @now += 900

  @camera.shift.y.visit(@now, 280, [12, -8, 5, -2, 0], :steady)
  @printmaker.sink.pulse(@now, 600, 50)
  for edit scrap in @scraps {
    if scrap.scrap is not :curl { continue }
    scrap.toss(@now, 640, between(edit @rng, 30, 170), point(scrap.at.x.at(@now) * 1.4, 720))
    scrap.vanish(@now + 640)
  }

  @now += 20
}

// The fallen sign hides the carved block exactly, so now everything can be put back unseen.
fn Story.renew(edit self) {
  @renewed_at = @now
  for edit coat in @coats {
    coat.edge.jump(@now, roller_start.x)
    coat.wetness.jump(@now, 1)
  }

  for edit ink in @sheet.inks { ink.jump(@now, 0) }
  @sheet.is_block.set(@now, false)
  @sheet.flip.jump(@now, 1)
  @sheet.at.jump(@now, sheet.hanging - point(0, 820))
  @guest.stance.set(@now, :unseen)
  @guest.face.set(@now, :calm)
  @printmaker.ink.set(@now, 0)
}

// The duck comes up through the back of the sign, and the printmaker hangs another sheet.
fn Story.begin_again(edit self) {
  @duck.ground.jump(@now, @home())
  @duck.facing.jump(@now, 1)
  @reinflate(@now + 650)
  @duck.face.set(@now + 1400, :calm)
  @printmaker.temper.move(@now, 1200, 0)
  @now += 500

  @fetch(:hand, 700)
  @reach(150, @sheet.at.at(@now) + sheet.clip)
  @sheet.at.move(@now, 620, sheet.hanging, :slowing)
  @reach(620, workshop.hook, :slowing)
  @sheet.swing.visit(@now, 700, [1.5, -0.8, 0])
  @fetch(:gouge, 600)
  @printmaker.wrist.move(@now, 420, printmaker.resting_wrist, :slowing)
  @now += 460
}
