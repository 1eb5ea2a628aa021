import codec
import colors
import ./sign

// Relative luminance and contrast are as WCAG 2 defines them.
fn luminance(color: Str) -> F64 {
  parsed = colors.parse(color) else panic("it's a color")
  light = [parsed.red(), parsed.green(), parsed.blue()].map(
    level => colors.srgb_to_linear(F64(level) / 255)
  )
  0.2126 * light[0] + 0.7152 * light[1] + 0.0722 * light[2]
}

fn contrast(lighter: Str, darker: Str) -> F64 {
  (luminance(lighter) + 0.05) / (luminance(darker) + 0.05)
}

expect contrast("#fff", "#000").is_near(21, 1e-6) and contrast("#fff", "#777").is_near(4.48, 0.01)

test "each ink is darker than the paper and the inks before it" {
  inks = each(Palette.all).colors
  levels = [luminance(sign.paper)] + List.filled_by(rounds, round => luminance(inks.ink(round)))
  expect every at in 1..levels.size { levels[at] < levels[at - 1] }
}

// WCAG asks for 4.5 behind ordinary text, and 3 for large or bold text.
test "the dark ink stands out from every color that can be next to the name" {
  inks = each(Palette.all).colors
  for background in [sign.paper, inks.yellow, inks.orange] {
    expect contrast(background, inks.dark) >= 4.5
  }

  expect contrast(inks.deep, inks.dark) >= 3  // This is only the letters' shading.
}

fn expect_used_only_if_dark(code: Str, palette: Palette) {
  ink = hex_color.parse(code) else panic("it's six hex digits")
  taken: Colors? = palette.with_ink(ink) catch TooLight(_) { none }
  expect (code, taken is none) == (code, luminance(code) > 0.1)

  inks = taken else return
  expect inks == Colors { ..palette.colors, dark: code }

  // Wherever the limit is, the name has to show in any ink that's taken.
  expect contrast(sign.paper, code) >= 4.5 and contrast(inks.yellow, code) >= 4.5
  expect luminance(code) < luminance(inks.deep)
}

test "with any palette, an ink is refused just when its luminance is over 0.1" {
  palette = each(Palette.all)

  // This takes in every gray, every pure red, green and blue, and a grid of the rest.
  for level in 0..256 {
    for channels in [0x010101, 0x010000, 0x000100, 0x000001] {
      expect_used_only_if_dark("#{(level * channels).hex(6)}", palette)
    }
  }

  for short in 0..0x1000 {
    expect_used_only_if_dark(
      "#" + short.hex(3).chars.map(digit => "{digit}{digit}").join(""),
      palette,
    )
  }
}

test "whatever ink a shop gives, a picture's inks go from light to dark" (
  levels: [u8; 3],
  palette: Palette,
) {
  ink = hex_color.parse(codec.hex(levels)) else panic("it's six hex digits")
  inks = palette.with_ink(ink) catch TooLight(_) { return }
  expect every round in 1..rounds { luminance(inks.ink(round)) < luminance(inks.ink(round - 1)) }
}
