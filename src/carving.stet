// Working the gouge.
part of story

// A cut that hasn't been made yet.
data Stroke { outline: Outline, route: List<Point>, width: F64 }

// The highest and lowest that an outline goes between two values of x.
fn vertical_extent(outline: Outline, left: F64, right: F64) -> Rect {
  var ends = List<Point>()
  for ring in outline.rings {
    for at, from in ring {
      to = ring[(at + 1) % ring.size]
      if min(from.x, to.x) <= right and max(from.x, to.x) >= left { ends.extend([from, to]) }
    }
  }

  Rect.around(ends)
}

// Scribbles up and down across a shape, leftward if `heading` is -1 and rightward if it's 1.
fn scribble(
  area: Shape,
  width: F64,
  heading: F64 = -1,
  spacing: F64 = trace.usual_spacing,
) -> Stroke {
  outline = trace.outline(area.within(rectangle(face)), spacing)
  bounds = outline.bounds
  var route = List<Point>()
  if not bounds.is_empty() {
    columns =
      (bounds.width() / (width * 0.8)).ceil().to_int(1, 1000) else panic("it's on the block")
    pitch = bounds.width() / F64(columns)
    for column in 0..columns {
      x = bounds.center().x + heading * (pitch * (F64(column) + 0.5) - bounds.width() / 2)
      extent = vertical_extent(outline, x - pitch / 2, x + pitch / 2)
      if extent.is_empty() { continue }

      inset = min(width, extent.height()) / 4
      ends = [point(x, extent.top + inset), point(x, extent.bottom - inset)]
      route.extend(if route.size % 4 == 0 { ends } else { [ends[1], ends[0]] })
    }
  }

  Stroke { outline, route, width }
}

fn along(area: Shape, route: [Point], width: F64) -> Stroke {
  Stroke { outline: trace.outline(area.within(rectangle(face))), route, width }
}

// Moves the tip of the tool, and waits for it to get there.
fn Story.reach(edit self, duration: Int, to: Point, ease: Ease = :smooth) {
  @printmaker.reach(@now, duration, to, ease)
  @now += duration
}

// Makes a cut. The gouge should already be at the start of its route.
fn Story.carve(edit self, stroke: Stroke, duration: Int) {
  Stroke { outline, route, width } = stroke
  @block.carve(Cut { outline, route, width, start: @now, end: @now + duration })
  @printmaker.wrist.follow(@now, duration, route.map(at => at - Tool.gouge.offset()))
  for part in [0.3, 0.8] { @throw_curl(@now + milliseconds(F64(duration) * part)) }
  @now += duration
}

// A curl of lino flies off the gouge, and joins the litter on the bench.
fn Story.throw_curl(edit self, time: Int) {
  tip = @printmaker.tip(time)
  landing = point(tip.x + between(edit @rng, -70, 150), between(edit @rng, 618, 654))
  var curl = Flying(:curl, tip, time)
  curl.toss(time, 620 + milliseconds(landing.y - tip.y) / 2, between(edit @rng, 40, 110), landing)
  @scraps.push(curl)
}

// Cuts away a large area a strip at a time, starting on the duck's side and driving it across.
fn Story.clear(
  edit self,
  area: Shape,
  strips: Int,
  done: Checkpoint,
  spacing: F64 = trace.usual_spacing,
) {
  bounds = area.bounds().overlap(face)
  heading = if @duck.spot().x > bounds.center().x { -1.0 } else { 1.0 }
  pitch = bounds.width() / F64(strips)
  for number in 0..strips {
    x = bounds.center().x + heading * (pitch * (F64(number) + 0.5) - bounds.width() / 2)
    strip = Rect { ..face, left: x - pitch / 2, right: x + pitch / 2 }.grown(2)
    stroke = scribble(area.within(rectangle(strip)), 66, heading, spacing)

    // A short name leaves some strips with nothing in them.
    if stroke.route.is_empty() { continue }

    @reach(if number == 0 { 260 } else { 60 }, stroke.route[0])
    @retreat(stroke, heading * pitch)
    @now += 30
    @carve(stroke, 110 + milliseconds(geometry.length(stroke.route) / 3.2))
  }

  // The name's and motto's shapes decide how many strips threw curls, and how often the duck ran.
  @keep_luck(done)
  @now = max(@now, @duck.lands_at())
  @duck.face.set(@now, :calm)
}

// Runs the gouge right around the block, just inside the frame.
fn Story.cut_keyline(edit self) {
  Rect { left, top, right, bottom } = design.picture.grown(1)
  corners = [point(right, top), point(left, top), point(left, bottom), point(right, bottom)]
  @reach(260, corners[0])
  @carve(along(@design.keyline, corners + [corners[0]], 12), 800)
  @watch(@now - 800)
}
