// Draws the print. It has no artwork of its own: each ink is the block's face, less the very paths
// that are cut from the block on screen.
import ./block { Block, face }
import ./geometry { Point, point }
import ./palette { Colors }
import ./svg { group, rect }

pub const paper = "#fdf6e3"
pub const sheet = face.grown(26)

// A mask that lets through the block's face, apart from the black shapes in `cuts`.
pub fn lino_mask(id: Str, cuts: Str) -> Text {
  "<mask id='{id}'>{rect(face, "fill='#fff'")}{cuts}</mask>\n"
}

pub fn use_cut(number: Int) -> Text { "<use href='#cut{number}'/>" }

// One ink of the sign: the block's face in this color, less the cuts with these numbers, and
// mirrored. The sign is drawn from its layers alone.
pub data Layer { round: Size, color: Text, cuts: List<Size> }

// Whether a layer puts ink on a point of the sign. This is how a viewer reads what `Layer.mask` and
// `Layer.draw` write.
pub spec fn Layer.inks(self, block: Block, on_sign: Point) -> Bool {
  at = point(-on_sign.x, on_sign.y)
  face.holds(at)
    and not any number, cut in block.cuts { @cuts.has(number) and cut.outline.covers(at) }
}

fn layer_of(block: Block, colors: Colors, round: Size) -> Layer {
  require round < block.impressions.size
  claim result.round == round and result.color == colors.ink(round)
  claim every number: Size {
    result.cuts.has(number) == (number < block.impressions[round].cut_count)
  }

  claim every on_sign: Point { result.inks(block, on_sign) == block.prints(round, on_sign) }

  cuts: List<Size> = List.filled_by(block.impressions[round].cut_count, number => number)
  Layer { round, color: colors.ink(round), cuts }
}

// The layers, from the bottom up.
pub fn layers(block: Block, colors: Colors) -> List<Layer> {
  claim result.size == block.impressions.size
  claim every round, layer in result { layer.round == round and layer.color == colors.ink(round) }

  // Each inks just the mirror image of the lino that was left when its impression was pressed.
  claim every round, impression in block.impressions {
    every on_sign: Point {
      result[round].inks(block, on_sign)
        == block.has_lino(point(-on_sign.x, on_sign.y), impression.time)
    }
  }

  List.filled_by(block.impressions.size, round => layer_of(block, colors, round))
}

fn Layer.mask(self) -> Text {
  // It's the white face, and then each of the layer's cuts, and nothing else.
  claim result
    == "<mask id='impression{@round}'>{rect(face, "fill='#fff'")}".bytes
      + @cuts.flat_map(number => "<use href='#cut{number}'/>".bytes)
      + "</mask>\n".bytes

  var cuts = ""
  for number in @cuts { cuts += use_cut(number) }

  lino_mask("impression{@round}", cuts)
}

pub fn Layer.draw(self) -> Text {
  // It's the face, seen through the layer's own mask, in a mirror.
  claim result
    == "<g transform='scale(-1 1)'>{rect(face, "fill='{@color}' mask='url(#impression{@round})'")}</g>\n"

  ink = rect(face, "fill='{@color}' mask='url(#impression{@round})'")
  group("transform='scale(-1 1)'", ink)
}

pub fn definitions(block: Block, inks: [Layer]) -> Text {
  claim every ink in inks { result.contains(ink.mask()) }

  var source = ""
  for number, cut in block.cuts {
    source += "<path id='cut{number}' d='{svg.outline_data(cut.outline)}'/>\n"
  }

  for ink in inks { source += ink.mask() }
  source
}

// The finished sign, as a picture by itself.
pub fn picture(name: Str, block: Block, colors: Colors) -> Text {
  inks = layers(block, colors)
  printed = rect(sheet, "fill='{paper}'") + inks.map(ink => ink.draw()).join("")
  svg.document(name, sheet, "<defs>{definitions(block, inks)}</defs>{printed}")
}
