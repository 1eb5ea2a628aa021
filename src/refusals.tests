// These tests run main, and look at each of its refusals and at which comes first.
import shlex
import unicode
import server/scenarios { CommandResult, read_file, run_command }
import ./main { View, refusal, run_on, with_motto, with_tool }
import ./palette { Palette }
import ./pasted
import ./shops { creperie }
import ./sign

fn cant_carve(quoted: Str, codes: Str) -> CommandResult {
  refusal("can't carve \"{quoted}\" ({codes}): respell it or leave it out")
}

// The command line.

test "--sign and --at are refused together" with scenarios {
  with_tool(() => {
    refused = run_command("{each("Bo", "Bakery")} --sign --at 2s")
    expect refused.exit_code == 2 and refused.stdout == "" and refused.stderr.contains("together")
  })
}

test "an unknown color or style is refused with the known ones" with scenarios {
  with_tool(() => {
    (option, known) = each(
      ("--palette pink", "teal, red, green, blue, plum"),
      ("--lettering bold", "plain, serif, italic, serif-italic"),
    )

    refused = run_command("{each("Bo", "Bakery")} {option} -o duck.svg")
    expect refused.exit_code == 2 and refused.stdout == "" and read_file("duck.svg") is none
    expect refused.stderr.contains(known)
  })
}

// A name.

test "it refuses a name that it can't print readably" with scenarios {
  with_tool(() => {
    expect run_command("?!") == refusal("the name needs at least one letter or digit")
    expect run_command("鴨") == cant_carve("鴨", "U+9D28")
    expect run_command("W".repeat(200))
      == refusal("the name is too long to stay readable on the sign")
    expect run_command("Bo --seed -1").exit_code == 2
  })
}

test "an empty line is refused" with scenarios {
  with_tool(() => {
    for name in ["Fish| |Chips", "Fish||Chips", "|Fish", "Fish| ", "|", "Fish|\u{200b}|Chips"] {
      expect run_on(name, "-o duck.svg")
        == refusal("the name has an empty line: each | needs something on both sides")
    }

    expect read_file("duck.svg") is none
  })
}

test "a name that's too long in the chosen lettering is refused with one that fits" with scenarios {
  with_tool(() => {
    expect run_on(creperie, "--seed 2 --lettering serif")
      == refusal("the name is too long in this style, but fits with --lettering plain")
    expect run_on(creperie, "--seed 2 --lettering plain") == run_on(creperie, "--seed 2")
    expect run_on("W".repeat(200), "--lettering serif")
      == refusal("the name is too long to stay readable on the sign")
  })
}

// A character that can't be carved.

test "a refusal gives the code of the first character that can't be carved" with scenarios {
  with_tool(() => {
    expect run_on("Ŋ") == cant_carve("Ŋ", "U+014A")
    expect run_on("«Bar»") == cant_carve("«", "U+00AB")
    expect run_on("Ro\u{ad}sa\u{3164}") == cant_carve("\u{3164}", "U+3164")
    expect run_on("Joe™\u{fe0f} «Bar»") == cant_carve("™", "U+2122")
    expect run_on("Bo 🦆") == cant_carve("🦆", "U+1F986")
    expect run_on("1º\u{301}") == cant_carve("º\u{301}", "U+00BA U+0301")
    expect run_on("Bo\u{1b}") == cant_carve("\\x1b", "U+001B")
  })
}

test "it refuses a letter with two accents below it" with scenarios {
  with_tool(() => {
    expect run_on("\u{104}\u{327} Bar") == cant_carve("\u{104}\u{327}", "U+0104 U+0327")
    expect run_on("e\u{323}\u{327}") == cant_carve("e\u{323}\u{327}", "U+0065 U+0323 U+0327")
    expect run_on("Ệ Bar", "--sign").exit_code == 0
  })
}

test "№ is refused with an accent" with scenarios {
  with_tool(() => {
    expect run_on("Cafe №\u{301}1") == cant_carve("№\u{301}", "U+2116 U+0301")
    expect with_motto("Cafe", "№\u{301}1") == refusal(
      "can't carve \"№\u{301}\" (U+2116 U+0301) in the motto: respell it or leave it out"
    )
  })
}

// Spells out the codes in a refusal, without looking at what it quotes.
fn named_by(message: Str) -> Text? {
  codes = try message.cut_last('(').1
  var named = ""
  for code in (try codes.strip_suffix("): respell it or leave it out\n")).split(' ') {
    digits = try code.strip_prefix("U+")
    if digits.size < 4 or digits != digits.upper_ascii() { return none }
    named.push_char(try Char.of(u32(try digits.parse_digits(16))))
  }

  named
}

fn can_carve(name: Str) -> Bool {
  for word in unicode.words(name.replace("|", " ")) {
    _ = font.glyphs(word, font.Style {}) catch _ { return false }
  }

  true
}

type Base = Char where it != '\u{0}'  // No command line can hold that one.
type Accent = Char where it is '\u{300}'..='\u{36f}'
type Accents = List<Accent> where it.size <= 3
type Accented = List<(Base, Accents)> where it.size <= 6

test "any name can be mended from left to right, by the codes in its refusals" (pieces: Accented)
    with scenarios {
  with_tool(() => {
    typed = pieces.map(((base, accents)) => "{base}" + accents.map(one => "{one}").join(""))
    var name = pasted.cleaned(typed.join(""))
    while not can_carve(name) {
      refused = run_on(name, "--")
      expect refused.exit_code == 2 and refused.stdout == ""
      named = named_by(refused.stderr) else panic("the refusal gives codes")
      (before, some(after)) = name.cut_text(named) else panic("they're as they were typed")
      expect can_carve(before) and not can_carve(named)
      name = before + after
    }
  })
}

// A motto.

test "a motto's refusals say so, and save nothing" with scenarios {
  with_tool(() => {
    for (text, message) in [
      ("Fresh™, always", "can't carve \"™\" (U+2122) in the motto: respell it or leave it out"),
      ("Fish|chips", "can't carve \"|\" (U+007C) in the motto: respell it or leave it out"),
      ("", "the motto needs at least one letter or digit"),
      ("\u{200b}º, !", "the motto needs at least one letter or digit"),
    ] {
      expect with_motto("Bakery", text, "-o duck.svg") == refusal(message)
    }

    expect with_motto("Bakery", "Fresh bread, baked daily. ".repeat(6), "-o duck.svg")
      == refusal("the motto is too long to stay readable on the sign")
    expect read_file("duck.svg") is none
  })
}

// An ink.

test "an ink that isn't six hex digits is refused, and nothing is saved" with scenarios {
  with_tool(() => {
    expected = refusal("--ink needs six hex digits, such as 2e1503 or '#2E1503'")
    for typed in [
      "navy",
      "#123",
      "#2e1503ff",
      "#2g1503",
      "",
      "#",
      "2e150",
      "2e15030",
      "##2e1503",
      "2e1503#",
      " 2e1503",
      "2e1503\n",
      "0x2e15",
      "+2e150",
      "-2e150",
      "-e1503",
      "2e_503",
      "ééé",
      "2e15\u{200b}03",
      "'/><g ",
    ] {
      expect run_on("Bakery", "--ink {shlex.quote(typed)} -o duck.svg") == expected
      expect run_on("Bakery", "--ink={shlex.quote(typed)}") == expected
    }

    expect run_command("Bakery --ink") == expected
    expect run_command("Bakery -o duck.svg --ink") == expected
    expect run_command("Bakery --ink -o duck.svg") == expected
    expect read_file("duck.svg") is none
  })
}

test "an ink that would hide the name is refused, and nothing is saved" with scenarios {
  with_tool(() => {
    view = each(View.all).option
    blue = Palette.blue.colors
    for code in ["#ffffff", "#808080", sign.paper, blue.yellow, blue.orange, blue.deep] {
      expect run_on("Bakery", "{view} --ink '{code}' -o duck.svg")
        == refusal("--ink is too light for the name to stand out: choose a darker color")
    }

    expect read_file("duck.svg") is none
  })
}

test "5a5a5a is the darkest gray that's too light, with any palette" with scenarios {
  with_tool(() => {
    expect run_on("Bakery", "--ink 5a5a5a --palette {each(Palette.all).name}")
      == refusal("--ink is too light for the name to stand out: choose a darker color")
  })
}

// Which of several is reported.

test "a bad name is reported before a bad motto" with scenarios {
  with_tool(() => {
    name = each("Ŋ", "?!", "Fish||Chips", "W".repeat(200), creperie)
    expected = run_on(name, "--lettering serif")
    expect expected.exit_code == 2 and not expected.stderr.contains("motto")
    for text in ["™", "", "W".repeat(60)] {
      expect with_motto(name, text, "--lettering serif") == expected
    }
  })
}

test "a bad name or motto is reported after a mistyped ink, but before a light one" with scenarios {
  with_tool(() => {
    (name, text) = each(("Ŋ", "Open"), ("Bo", "™"))
    expect with_motto(name, text, "--ink ffffff") == with_motto(name, text)
    expect with_motto(name, text, "--ink white") == run_on("Bo", "--ink white")
  })
}

test "a bad name is reported before both a bad motto and a light ink" with scenarios {
  with_tool(() => {
    expect with_motto("Ŋ Bar", "Fresh™", "--ink ffffff") == cant_carve("Ŋ", "U+014A")
  })
}
