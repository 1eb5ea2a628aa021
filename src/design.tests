import codec
import colors
import ./lettering { Unreadable }
import ./sign

// Relative luminance and contrast are as WCAG 2 defines them.
fn luminance(color: Str) -> F64 {
  parsed = colors.parse(color) else panic("it's a color")
  light = [parsed.red(), parsed.green(), parsed.blue()].map(
    level => colors.srgb_to_linear(F64(level) / 255)
  )
  0.2126 * light[0] + 0.7152 * light[1] + 0.0722 * light[2]
}

fn contrast(lighter: Str, darker: Str) -> F64 {
  (luminance(lighter) + 0.05) / (luminance(darker) + 0.05)
}

expect contrast("#fff", "#000").is_near(21, 1e-6) and contrast("#fff", "#777").is_near(4.48, 0.01)

test "each ink is darker than the paper and the inks before it" {
  palette = each(Scheme.all).palette()
  levels = [luminance(sign.paper)] + List.filled_by(rounds, round => luminance(palette.ink(round)))
  expect every at in 1..levels.size { levels[at] < levels[at - 1] }
}

// WCAG asks for 4.5 behind ordinary text, and 3 for large or bold text.
test "the dark ink stands out from every color that can be next to the name" {
  palette = each(Scheme.all).palette()
  for background in [sign.paper, palette.yellow, palette.orange] {
    expect contrast(background, palette.dark) >= 4.5
  }

  expect contrast(palette.deep, palette.dark) >= 3  // This is only the letters' shading.
}

fn expect_used_only_if_dark(code: Str, scheme: Scheme) {
  ink = hex_color.parse(code) else panic("it's six hex digits")
  mixed: Palette? = mix_palette(scheme, ink) catch TooLight(_) { none }
  expect (code, mixed is none) == (code, luminance(code) > 0.1)

  palette = mixed else return
  expect palette == Palette { ..scheme.palette(), dark: code }

  // Wherever the limit is, the name has to show in any ink that's taken.
  expect contrast(sign.paper, code) >= 4.5 and contrast(palette.yellow, code) >= 4.5
  expect luminance(code) < luminance(palette.deep)
}

test "with any palette, an ink is refused just when its luminance is over 0.1" {
  scheme = each(Scheme.all)

  // This takes in every gray, every pure red, green and blue, and a grid of the rest.
  for level in 0..256 {
    for channels in [0x010101, 0x010000, 0x000100, 0x000001] {
      expect_used_only_if_dark("#{(level * channels).hex(6)}", scheme)
    }
  }

  for short in 0..0x1000 {
    expect_used_only_if_dark(
      "#" + short.hex(3).chars.map(digit => "{digit}{digit}").join(""),
      scheme,
    )
  }
}

test "whatever ink a shop gives, a picture's inks go from light to dark" (
  levels: [u8; 3],
  scheme: Scheme,
) {
  ink = hex_color.parse(codec.hex(levels)) else panic("it's six hex digits")
  palette = mix_palette(scheme, ink) catch TooLight(_) { return }
  expect every round in 1..rounds {
    luminance(palette.ink(round)) < luminance(palette.ink(round - 1))
  }
}

fn is_accepted(name: Str, seed: u64) -> Bool {
  var rng = random.new(seed)
  _ = design(name, edit rng) catch Unreadable(:too_long) { return false }
  true
}

test "a name of about 120 characters is accepted, even by a seed that likes serifs" {
  name = "Crêperie et Pâtisserie Française de la Vallée Enchantée, Spécialités Régionales "
    + "à Emporter Depuis Très Longtemps Déjà"
  expect is_accepted(name, 2)
  expect is_accepted(name, 1)
}

test "the longest name that one seed accepts is the longest for every seed" {
  word = each("Quack ", "Café ", "Illicit ", "L'Y ", "Phở ", "W")
  var count = 1
  while is_accepted(word.repeat(count + 1), 1) { count += 1 }

  for seed in 2..=16 {
    expect is_accepted(word.repeat(count), u64(seed))
    expect not is_accepted(word.repeat(count + 1), u64(seed))
  }
}

fn planned(name: Str, seed: u64, choices: Choices) -> Design {
  var rng = random.new(seed)
  design(name, edit rng, choices)
}

const in_order = [Typeface.plain, :serif, :italic, :serif_italic]

type Copies = Int where 12 <= it <= 32

table Filler | text: Str {
  quack      | "Quack "
  accented   | "Café "
  narrow     | "Illicit "
  tucked     | "L'Y T "
  unbroken   | "WAVY"
}

test "chosen lettering is never swapped, and its refusal names the first that fits" (
  filler: Filler,
  copies: Copies,
  chosen: Typeface,
  seed: u64,
) {
  name = filler.text.repeat(copies)
  choices = Choices { typeface: chosen }
  fitting = in_order.filter(typeface => {
    _ = lettering.fit(name, typeface.style, name_area) catch _ { return false }
    true
  })

  if fitting.has(chosen) {
    expect planned(name, seed, choices).name
      == lettering.fit(name, chosen.style, name_area).placed(Placement { scale: point(-1, 1) })
  } else if fitting.first() is some(first) {
    expect planned(name, seed, choices) fails FitsInstead { typeface: first }
  } else {
    expect planned(name, seed, choices) fails Unreadable.too_long
  }
}

test "a motto changes only the pond, and takes ripples away without moving the others" (seed: u64) {
  own = planned("Bo", seed, Choices {})
  chosen = planned("Bo", seed, Choices { motto: "Family butchers since 1987" })
  expect Design {
    ..chosen,
    perch: own.perch,
    has_small_motto: own.has_small_motto,
    motto: own.motto,
    reflection: own.reflection,
    pond: own.pond,
  } == own

  :difference(:union(kept), _) = chosen.reflection else panic("it's the ripples, less the comma")
  :difference(:union(all_of_them), _) = own.reflection else panic("and so is this")
  expect kept.size < all_of_them.size and kept.all(ripple => all_of_them.has(ripple))
}
