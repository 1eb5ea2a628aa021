// Inking the block and pressing the sheet onto it.
part of story

// The roller crosses the whole block from right to left.
const roller_start = point(400, 285)
const roller_end = point(-400, 285)
const rolling_time = 1100

// Puts the hand out of sight, where the tools are kept, and takes another.
fn Story.fetch(edit self, tool: Tool, x: F64) {
  @printmaker.wrist.move(@now, 280, point(x, -620), :speeding)
  @now += 280
  @printmaker.tool.set(@now, tool)
}

fn Story.round(self) -> Size { @block.impressions.size }

fn Story.roll(edit self) {
  @fetch(:roller, 520)
  @printmaker.ink.set(@now, @round())
  @reach(380, roller_start, :slowing)
  @now += 160

  var coat = Coat { edge: Track(roller_start.x), wetness: Track(1) }
  coat.edge.move(@now, rolling_time, roller_end.x, :steady)
  @coats.push(coat)
  @reach(rolling_time, roller_end, :steady)
  @fetch(:hand, -100)
}

// Turns the sheet over, with the hand on its clip.
fn Story.carry_sheet(edit self, to: Point, flip: F64) {
  @sheet.turn(@now, 560, to, flip)
  @reach(560, to + sheet.clip)
}

fn Story.rub(edit self) {
  for at in [point(230, 120), point(-230, 200), point(230, 340), point(-230, 460)] {
    @reach(210, at)
  }
}

fn Story.press(edit self) {
  round = @round()
  @reach(340, workshop.hook)
  @carry_sheet(sheet.on_block, -1)

  laid_at = @now
  @block.press(laid_at)
  @rub()
  @sheet.inks[round].move(laid_at, @now - laid_at, 1, :steady)
  @coats[round].wetness.jump(@now, 0.07)  // The paper takes all but a stain.

  @reach(200, sheet.on_block + sheet.clip)
  @carry_sheet(sheet.hanging, 1)
  @sheet.swing.visit(@now, 1100, [-2.5, 1.5, -0.7, 0])
  @now += 350
  @fetch(:gouge, 600)
  @printmaker.wrist.move(@now, 320, printmaker.resting_wrist, :slowing)
  @now += 320
}

// Starts again with a fresh block and a blank sheet.
fn Story.renew(edit self) {
  @renewed_at = @now
  for edit ink in @sheet.inks { ink.jump(@now, 0) }
  for edit coat in @coats {
    coat.edge.jump(@now, roller_start.x)
    coat.wetness.jump(@now, 1)
  }

  @printmaker.ink.set(@now, 0)
  @printmaker.temper.move(@now, 300, 0)
  for edit scrap in @scraps {
    if scrap.is_shown.at(@now) { scrap.vanish(@now) }
  }
}
