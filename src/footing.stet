// Finding the duck somewhere to stand.
part of story

// Whether there's room for both feet here, even after the cut that's coming.
fn Story.is_firm(self, at: Point, coming: Outline) -> Bool {
  [point(0, 0), point(-5, 0), point(5, 0), point(0, 4)].all(offset => {
    @block.has_lino(at + offset, @now) and not coming.covers(at + offset)
  })
}

// The nearest lino to a point. The comma is never cut, so there's always some.
fn Story.footing(self, near: Point, coming: Outline = Outline([])) -> Point {
  var places: List<Point> = [@design.perch]
  for x in -310..=310 by 10 {
    for y in 130..=540 by 10 { places.push(point(F64(x), F64(y))) }
  }

  places.sort_by(place => (place - near).length_squared())
  places.first_where(place => @is_firm(place, coming)) else panic("the comma is never cut")
}

// Hops to a point, and waits for the landing.
fn Story.go(edit self, to: Point, onto: Stance = :on_lino) {
  duration = 280 + milliseconds((to - @duck.spot()).length() / 2.6)
  @duck.hop(@now, duration, to, onto)
  @now += duration
}

// Turns the duck's head to follow the tool, from `start` until now.
fn Story.watch(edit self, start: Int) {
  for time in start..@now by 130 { @duck.turn_to(time, @printmaker.tip(time).x) }
}

// Gets out of the way of a stroke that's about to start, if it has to, by running on ahead of it.
fn Story.retreat(edit self, stroke: Stroke, distance: F64) {
  spot = @duck.spot()
  if not stroke.outline.bounds.grown(12).holds(spot) { return }

  ahead = spot + point(distance, between(edit @rng, -40, 40))

  // At the edge of the block there's nowhere left to run, so it doubles back over the gouge.
  near = if ahead.x.abs() > 330 { point(spot.x - distance * 1.5, 480) } else { ahead }
  @duck.face.set(@now, :alarmed)
  @duck.hop(@now, 400, @footing(near, stroke.outline))
}
