import server/scenarios { CommandResult, read_file }
import ./main { View, refusal, run_on, with_tool }

const invisibles = "\u{ad}\u{200b}\u{200c}\u{200d}\u{200e}\u{200f}".char_list()
  + "\u{202a}\u{202b}\u{202c}\u{2060}\u{fe0e}\u{fe0f}\u{feff}".char_list()

test "no other character in Unicode is dropped" {
  characters = List.filled_by(0x110000, code => code).filter_map(code => Char.of(u32(code)))
  expect characters.filter(one => cleaned("{one}") != "{one}") == invisibles
}

test "a pasted name gives what the typed one does" with scenarios {
  with_tool(() => {
    expect run_on("\u{202a}Bake\u{ad}ry\u{200d}\u{202c}", "-o pasted.svg") == CommandResult {}
    expect read_file("pasted.svg") == run_on("Bakery").stdout
    expect run_on("\u{200b}\u{feff}") == refusal("the name needs at least one letter or digit")
    expect run_on("-\u{2060}5° Bar", "--") == run_on("-5° Bar")
  })
}

test "each invisible character changes nothing, even between a letter and its accent"
    with scenarios {
  with_tool(() => {
    typed = "Jo\u{301} 1º"
    expected = run_on(typed, "--sign")
    expect expected.exit_code == 0
    for invisible in invisibles {
      pasted = "{invisible}" + typed.chars.map(character => "{character}{invisible}").join("")
      expect run_on(pasted, "--sign") == expected
    }
  })
}

table Typed  | text: Str       | copies: Int = 1 | exit_code: Int = 0 {
  spaced     | " B&B  Cafe\u{301} "
  hyphenated | "Stratford-upon-Avon -5°"
  broken     | "Fish | & Chips"
  empty_line | "Fish| |Chips"  | _               | 2
  empty      | ""              | _               | 2
  uncarvable | "Ŋ\u{301} «Bo»" | _               | 2
  too_long   | "W"             | 200             | 2
}

test "invisible characters anywhere in a name change neither the output nor a refusal" (
  name: Typed,
  additions: [(Size, Size)],
  view: View,
  seed: u64,
) with scenarios {
  typed = name.text.repeat(name.copies)
  var pasted = typed.chars.map(character => "{character}")
  for (place, which) in additions {
    pasted.insert(place % (pasted.size + 1), "{invisibles[which % invisibles.size]}")
  }

  with_tool(() => {
    options = "--seed {seed} {view.option}"
    expected = run_on(typed, options)
    expect expected.exit_code == name.exit_code
    expect run_on(pasted.join(""), options) == expected
  })
}
