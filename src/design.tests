import ./shops { creperie }

// A seed's design, and its generator as the chase gets it.
pub fn from_seed(name: Str, seed: u64, choices: Choices = Choices {}) -> (Design, Rng) {
  var rng = random.new(seed)
  plan = design(name, edit rng, choices)
  (plan, rng)
}

pub fn planned(name: Str, seed: u64, choices: Choices = Choices {}) -> Design {
  from_seed(name, seed, choices).0
}

fn is_accepted(name: Str, seed: u64) -> Bool {
  _ = planned(name, seed) catch Unreadable(:too_long) { return false }
  true
}

test "a name of about 120 characters is accepted, even by a seed that likes serifs" {
  expect is_accepted(creperie, 2)
  expect is_accepted(creperie, 1)
}

test "the longest name that one seed accepts is the longest for every seed" {
  word = each("Quack ", "Café ", "Illicit ", "L'Y ", "Phở ", "W")
  var count = 1
  while is_accepted(word.repeat(count + 1), 1) { count += 1 }

  for seed in 2..=16 {
    expect is_accepted(word.repeat(count), u64(seed))
    expect not is_accepted(word.repeat(count + 1), u64(seed))
  }
}

const in_order = [Typeface.plain, :serif, :italic, :serif_italic]

type Copies = Int where 12 <= it <= 32

table Filler | text: Str {
  quack      | "Quack "
  accented   | "Café "
  narrow     | "Illicit "
  tucked     | "L'Y T "
  unbroken   | "WAVY"
}

test "chosen lettering is never swapped, and its refusal names the first that fits" (
  filler: Filler,
  copies: Copies,
  chosen: Typeface,
  seed: u64,
) {
  name = filler.text.repeat(copies)
  choices = Choices { typeface: chosen }
  fitting = in_order.filter(typeface => {
    _ = lettering.fit(name, typeface.style, name_area) catch _ { return false }
    true
  })

  if fitting.has(chosen) {
    expect planned(name, seed, choices).name
      == lettering.fit(name, chosen.style, name_area).placed(Placement { scale: point(-1, 1) })
  } else if fitting.first() is some(first) {
    expect planned(name, seed, choices) fails FitsInstead { typeface: first }
  } else {
    expect planned(name, seed, choices) fails Unreadable.too_long
  }
}

test "a motto changes only the pond, and takes ripples away without moving the others" (seed: u64) {
  own = planned("Bo", seed)
  chosen = planned("Bo", seed, Choices { motto: "Family butchers since 1987" })
  expect Design {
    ..chosen,
    perch: own.perch,
    motto_spacing: own.motto_spacing,
    motto: own.motto,
    reflection: own.reflection,
    pond: own.pond,
  } == own

  :difference(:union(kept), _) = chosen.reflection else panic("it's the ripples, less the comma")
  :difference(:union(all_of_them), _) = own.reflection else panic("and so is this")
  expect kept.size < all_of_them.size and kept.all(ripple => all_of_them.has(ripple))
}
