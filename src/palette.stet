// The colors that a picture is printed in, and the rule for a shop's own ink.
import ./hex_color { HexColor }

// Each round of carving and printing adds one ink.
pub const rounds = 4

// The colors of one picture: the four inks in the order that they're printed, and the wall.
pub data Colors { yellow: Text, orange: Text, deep: Text, dark: Text, wall: Text }

pub fn Colors.ink(self, round: Int) -> Str {
  [@yellow[..], @orange[..], @deep[..], @dark[..]][round]
}

// The colors that a seed or a shop can pick. Each palette is named for its third ink.
pub table Palette | colors: Colors {
  teal            | Colors { yellow: "#f9cd3d", orange: "#f28a30", deep: "#1f8a8a", dark: "#1b2a41", wall: "#c9d8cb" }
  red             | Colors { yellow: "#fbd044", orange: "#f6953a", deep: "#cf3a2c", dark: "#35192b", wall: "#b9cdd0" }
  green           | Colors { yellow: "#f4cf45", orange: "#ee8f38", deep: "#3f8347", dark: "#1c2e27", wall: "#e3c9bb" }
  blue            | Colors { yellow: "#ffd042", orange: "#f5853f", deep: "#2f6db5", dark: "#171f3d", wall: "#dfd3b4" }
  plum            | Colors { yellow: "#fad34e", orange: "#f7913f", deep: "#b83a76", dark: "#2a1838", wall: "#c3d3c0" }
}

// The name would be hard to read in the chosen ink.
pub data TooLight {}

// An ink of this luminance is darker than every third ink, and has the contrast of 4.5 that WCAG
// asks for against the paper and the yellow.
const lightest_ink = 0.1

// A chosen ink takes the place of the dark one. It's used as it is, or else refused.
pub fn Palette.with_ink(self, chosen: HexColor?) -> Colors {
  // Only the ink's own lightness decides, so one that works with any palette works with them all.
  claim fails == (chosen is some(color) and color.luminance() > 0.1)

  ink = chosen else return @colors
  if ink.luminance() > lightest_ink { fail TooLight {} }
  Colors { ..@colors, dark: ink.code }
}
