// Stages one printing, from the fresh block to the finished sign.
import random
import ./block { Block, Cut }
import ./design { Design }
import ./shape
import ./trace

pub data Story { design: Design, block: Block }

pub fn stage(name: Str, seed: u64) -> Story {
  var rng = random.new(seed), block = Block()
  plan = design.design(name, edit rng)
  rounds: List<List<shape.Shape>> = [
    [plan.keyline, plan.name_outline, plan.motto],
    [plan.field],
    [plan.sky],
    [plan.shade, plan.pond],
  ]

  for shapes in rounds {
    for area in shapes {
      start = block.busy_until
      block.carve(Cut { outline: trace.outline(area), route: [], width: 0, start, end: start + 1 })
    }

    block.press(block.busy_until)
  }

  Story { design: plan, block }
}
