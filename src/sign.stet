// Draws the print. It has no artwork of its own: each ink is the block's face, less the very paths
// that are cut from the block on screen.
import ./block { Block, face }
import ./design { Palette }
import ./svg { group, rect }

pub const paper = "#fdf6e3"
pub const sheet = face.grown(26)

// A mask that lets through the block's face, apart from the black shapes in `cuts`.
pub fn lino_mask(id: Str, cuts: Str) -> Text {
  "<mask id='{id}'>{rect(face, "fill='#fff'")}{cuts}</mask>\n"
}

pub fn use_cut(number: Int) -> Text { "<use href='#cut{number}'/>" }

pub fn definitions(block: Block) -> Text {
  var source = ""
  for number, cut in block.cuts {
    source += "<path id='cut{number}' d='{svg.outline_data(cut.outline)}'/>\n"
  }

  for round, impression in block.impressions {
    cuts = List.filled_by(impression.cut_count, number => use_cut(number))
    source += lino_mask("impression{round}", cuts.join(""))
  }

  source
}

pub fn impression(round: Int, palette: Palette) -> Text {
  ink = rect(face, "fill='{palette.ink(round)}' mask='url(#impression{round})'")
  group("transform='scale(-1 1)'", ink)
}

// The finished sign, as a picture by itself.
pub fn picture(name: Str, block: Block, palette: Palette) -> Text {
  inks = List.filled_by(block.impressions.size, round => impression(round, palette)).join("")
  svg.document(
    name,
    sheet,
    "<defs>{definitions(block)}</defs>{rect(sheet, "fill='{paper}'")}{inks}",
  )
}
