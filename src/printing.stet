// Inking the block and pressing the sheet onto it.
part of story

// The roller crosses the whole block from right to left.
const roller_start = point(400, 285)
const roller_end = point(-400, 285)
const rolling_time = 1100

// Puts the hand out of sight, where the tools are kept, and takes another.
fn Story.fetch(edit self, tool: Tool, x: F64) {
  @printmaker.wrist.move(@now, 280, point(x, -620), :speeding)
  @now += 280
  @printmaker.tool.set(@now, tool)
}

fn Story.round(self) -> Size { @block.impressions.size }

// Rolls ink over the block, and returns when the roller set off.
fn Story.roll(edit self) -> Int {
  @fetch(:roller, 520)
  @printmaker.ink.set(@now, @round())
  @reach(380, roller_start, :slowing)
  @now += 160

  start = @now
  var coat = Coat { edge: Track(roller_start.x), wetness: Track(1) }
  coat.edge.move(@now, rolling_time, roller_end.x, :steady)
  @coats.push(coat)
  @reach(rolling_time, roller_end, :steady)
  @fetch(:hand, -100)
  start
}

// When a roller that sets off at `start` gets to a point.
fn roller_arrives(start: Int, x: F64) -> Int {
  start + milliseconds(F64(rolling_time) * (x - roller_start.x) / (roller_end.x - roller_start.x))
}

// Turns the sheet over, with the hand on its clip.
fn Story.carry_sheet(edit self, to: Point, flip: F64) {
  @sheet.turn(@now, 560, to, flip)
  @reach(560, to + sheet.clip)
}

fn Story.rub(edit self) {
  for at in [point(230, 120), point(-230, 200), point(230, 340), point(-230, 460)] {
    @reach(210, at)
  }
}

// Takes an impression. A duck that's still standing on the block gets caught under the sheet.
fn Story.press(edit self) {
  round = @round()
  is_caught = @duck.stance.at(@now) is :on_lino
  @reach(340, workshop.hook)
  if is_caught { @duck.startle(@now + 60) }
  @carry_sheet(sheet.on_block, -1)

  laid_at = @now
  @block.press(laid_at)
  if is_caught { @chase_lump() } else { @rub() }
  @sheet.inks[round].move(laid_at, @now - laid_at, 1, :steady)
  @coats[round].wetness.jump(@now, 0.05)  // The paper takes all but a stain.

  @reach(200, sheet.on_block + sheet.clip)
  lifted_at = @now
  @carry_sheet(sheet.hanging, 1)
  if is_caught { @uncover_duck(lifted_at) }
  @sheet.swing.visit(@now, 1100, [-2.5, 1.5, -0.7, 0])
}

// Inks and prints one color, while the duck meets its fate.
fn Story.print(edit self) {
  fate = @cast.fates[@round()]
  began = @now
  rolled_at = @roll()
  match fate {
    :flattened(spot) => @get_flattened(began, rolled_at, spot)
    :rides_roller => @ride_roller(rolled_at)
    :sits_on_beret => @flee_to_beret(rolled_at)
    :falls_in_tin => @fall_in_tin(rolled_at)
  }

  @press()
  if @duck.stance.at(@now) is :elsewhere { @return_to_block(@now + 100) }
  @now += 350
  @fetch(:gouge, 600)
  @printmaker.wrist.move(@now, 320, printmaker.resting_wrist, :slowing)
  @now = max(@now + 320, @duck.lands_at())
}
