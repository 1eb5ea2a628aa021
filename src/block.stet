// The lino block, and the history of one printing: what was cut away, and when it was pressed.
//
// The origin is the middle of the block's top edge, so mirroring a point just negates its x.
// Times are in milliseconds from the start of the loop.
import ./geometry { Outline, Point, Rect, point }

pub const face = Rect { left: -360, top: 0, right: 360, bottom: 570 }

// Between `start` and `end`, the gouge follows `route` and takes out what's inside `outline`.
pub data Cut { outline: Outline, route: List<Point>, width: F64, start: Int, end: Int }
  where start < end

// An impression shows the block after the first `cut_count` cuts.
pub data Impression { time: Int, cut_count: Size }

pub type Block {
  pub readonly cuts: List<Cut> = [],
  pub readonly impressions: List<Impression> = [],
  pub readonly busy_until: Int = 0,
}
  claim every cut in @cuts { cut.end <= @busy_until }
  claim every impression in @impressions {
    impression.time <= @busy_until and impression.cut_count <= @cuts.size
  }
  // An impression has the cuts that were finished by then, and none of the others had begun.
  claim every impression in @impressions {
    every at in 0..@cuts.size {
      if at < impression.cut_count {
        @cuts[at].end <= impression.time
      } else {
        @cuts[at].start >= impression.time
      }
    }
  }
  claim every later in 0..@impressions.size {
    every earlier in 0..later {
      @impressions[earlier].cut_count <= @impressions[later].cut_count
    }
  }

pub fn Block.new() -> Block { Block {} }

pub fn Block.carve(edit self, take cut: Cut) {
  require cut.start >= @busy_until
  claim identical(@cuts, old @cuts + [old cut]) and @impressions == old @impressions

  @busy_until = cut.end
  @cuts.push(cut)
}

pub fn Block.press(edit self, time: Int) {
  require time >= @busy_until
  claim identical(@cuts, old @cuts)
  claim @impressions == old @impressions + [Impression { time, cut_count: @cuts.size }]

  @busy_until = time
  @impressions.push(Impression { time, cut_count: @cuts.size })
}

pub fn mirror(at: Point) -> Point { point(-at.x, at.y) }

// Lino counts as gone from the moment that the gouge starts on it.
pub fn Block.has_lino(self, at: Point, time: Int) -> Bool {
  face.holds(at) and not @cuts.any(cut => cut.start < time and cut.outline.covers(at))
}

// Whether an impression puts ink on this point of the sign.
pub fn Block.prints(self, number: Size, on_sign: Point) -> Bool {
  require number < @impressions.size

  at = mirror(on_sign)
  face.holds(at) and not @cuts[..@impressions[number].cut_count].any(cut => cut.outline.covers(at))
}

pub proof fn carved_lino_never_returns(block: Block, at: Point, earlier: Int, later: Int) {
  require earlier <= later
  claim if block.has_lino(at, later) { block.has_lino(at, earlier) }
}

pub proof fn an_impression_mirrors_the_block(block: Block, number: Size, on_sign: Point) {
  require number < block.impressions.size
  claim block.prints(number, on_sign)
    == block.has_lino(point(-on_sign.x, on_sign.y), block.impressions[number].time)
}

// The mark of a reduction print: a later ink never lands where an earlier one didn't.
pub proof fn inks_stack(block: Block, earlier: Size, later: Size, on_sign: Point) {
  require earlier < later < block.impressions.size
  claim if block.prints(later, on_sign) { block.prints(earlier, on_sign) }
}
