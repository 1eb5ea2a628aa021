// These tests run the real main on a simulated machine.
import codec
import sha256
import shlex
import unicode
import server/scenarios { CommandResult, read_file, run_command }
import ./shops { creperie }

fn with_tool(scene: fn()) { scenarios.run(main, autostart: false, scene) }

fn run_on(name: Str, options: Str = "") -> CommandResult {
  run_command("{options} {shlex.quote(name)}")
}

fn refusal(message: Str) -> CommandResult {
  CommandResult { exit_code: 2, stderr: "hold-still-duck: {message}\n" }
}

fn cant_carve(quoted: Str, codes: Str) -> CommandResult {
  refusal("can't carve \"{quoted}\" ({codes}): respell it or leave it out")
}

test "it saves the same picture that it prints" with scenarios {
  with_tool(() => {
    printed = run_command("B&B --seed 7").stdout
    expect printed.starts_with("<svg ") and printed.contains("<title>B&amp;B</title>")
    expect run_command("B&B --seed 7 -o duck.svg") == CommandResult {}
    expect read_file("duck.svg") == printed
  })
}

test "it refuses a name that it can't print readably" with scenarios {
  with_tool(() => {
    expect run_command("?!") == refusal("the name needs at least one letter or digit")
    expect run_command("鴨") == cant_carve("鴨", "U+9D28")
    expect run_command("W".repeat(200))
      == refusal("the name is too long to stay readable on the sign")
    expect run_command("Bo --seed -1").exit_code == 2
  })
}

test "a refusal gives the code of the first character that can't be carved" with scenarios {
  with_tool(() => {
    expect run_on("Ŋ") == cant_carve("Ŋ", "U+014A")
    expect run_on("«Bar»") == cant_carve("«", "U+00AB")
    expect run_on("Ro\u{ad}sa\u{3164}") == cant_carve("\u{3164}", "U+3164")
    expect run_on("Joe™\u{fe0f} «Bar»") == cant_carve("™", "U+2122")
    expect run_on("Bo 🦆") == cant_carve("🦆", "U+1F986")
    expect run_on("1º\u{301}") == cant_carve("º\u{301}", "U+00BA U+0301")
    expect run_on("Bo\u{1b}") == cant_carve("\\x1b", "U+001B")
  })
}

test "it refuses a letter with two accents below it" with scenarios {
  with_tool(() => {
    expect run_on("\u{104}\u{327} Bar") == cant_carve("\u{104}\u{327}", "U+0104 U+0327")
    expect run_on("e\u{323}\u{327}") == cant_carve("e\u{323}\u{327}", "U+0065 U+0323 U+0327")
    expect run_on("Ệ Bar", "--sign").exit_code == 0
  })
}

// Spells out the codes in a refusal, without looking at what it quotes.
fn named_by(message: Str) -> Text? {
  codes = try message.cut_last('(').1
  var named = ""
  for code in (try codes.strip_suffix("): respell it or leave it out\n")).split(' ') {
    digits = try code.strip_prefix("U+")
    if digits.size < 4 or digits != digits.upper_ascii() { return none }
    named.push_char(try Char.of(u32(try digits.parse_digits(16))))
  }

  named
}

fn can_carve(name: Str) -> Bool {
  for word in unicode.words(name.replace("|", " ")) {
    _ = font.glyphs(word, font.Style {}) catch _ { return false }
  }

  true
}

type Base = Char where it != '\u{0}'  // No command line can hold that one.
type Accent = Char where it is '\u{300}'..='\u{36f}'
type Accents = List<Accent> where it.size <= 3
type Accented = List<(Base, Accents)> where it.size <= 6

test "any name can be mended from left to right, by the codes in its refusals" (pieces: Accented)
    with scenarios {
  with_tool(() => {
    typed = pieces.map(((base, accents)) => "{base}" + accents.map(one => "{one}").join(""))
    var name = pasted.cleaned(typed.join(""))
    while not can_carve(name) {
      refused = run_on(name, "--")
      expect refused.exit_code == 2 and refused.stdout == ""
      named = named_by(refused.stderr) else panic("the refusal gives codes")
      (before, some(after)) = name.cut_text(named) else panic("they're as they were typed")
      expect can_carve(before) and not can_carve(named)
      name = before + after
    }
  })
}

test "a still and the sign have no animation" with scenarios {
  with_tool(() => {
    expect run_command("Bo").stdout.contains("<animate")
    for options in ["--sign", "--at 2s", "--at 100h"] {
      picture = run_command("Bo {options}").stdout
      expect picture.starts_with("<svg ") and not picture.contains("<animate")
    }
  })
}

test "--sign and --at are refused together" with scenarios {
  with_tool(() => {
    refused = run_command("{each("Bo", "Bakery")} --sign --at 2s")
    expect refused.exit_code == 2 and refused.stdout == "" and refused.stderr.contains("together")
  })
}

test "a picture that can't be saved gives exit code 1, and the reason" with scenarios {
  with_tool(() => {
    failed = run_command("Bakery -o missing/duck.svg")
    expect failed.exit_code == 1 and failed.stdout == "" and failed.stderr.contains("folder")
  })
}

fn frame_at(time: Int) -> Text { run_command("Bo --seed 4 --at {time}ms").stdout }

test "a time past the end of the loop is in a later time around" with scenarios {
  with_tool(() => {
    staged = story.stage("Bo", 4)
    for time in [0, 21_500, staged.length() - 1] {
      frame = frame_at(time)
      expect frame == cartoon.still("Bo", staged, time)
      expect frame_at(time + staged.length()) == frame
      expect frame_at(time + staged.length() * 100_000) == frame
    }

    expect frame_at(21_500) != frame_at(0)
  })
}

test "--sign draws the sign of the chase with that name and seed" with scenarios {
  with_tool(() => {
    staged = story.stage("Bo", 4)
    expect run_command("Bo --seed 4").stdout == cartoon.moving("Bo", staged)
    expect run_command("Bo --seed 4 --sign").stdout
      == sign.picture("Bo", staged.block, staged.design.colors)
  })
}

test "a pasted name gives what the typed one does" with scenarios {
  with_tool(() => {
    expect run_on("\u{202a}Bake\u{ad}ry\u{200d}\u{202c}", "-o pasted.svg") == CommandResult {}
    expect read_file("pasted.svg") == run_on("Bakery").stdout
    expect run_on("\u{200b}\u{feff}") == refusal("the name needs at least one letter or digit")
    expect run_on("-\u{2060}5° Bar", "--") == run_on("-5° Bar")
  })
}

const invisibles = "\u{ad}\u{200b}\u{200c}\u{200d}\u{200e}\u{200f}".char_list()
  + "\u{202a}\u{202b}\u{202c}\u{2060}\u{fe0e}\u{fe0f}\u{feff}".char_list()

test "each invisible character changes nothing, even between a letter and its accent"
    with scenarios {
  with_tool(() => {
    typed = "Jo\u{301} 1º"
    expected = run_on(typed, "--sign")
    expect expected.exit_code == 0
    for invisible in invisibles {
      pasted = "{invisible}" + typed.chars.map(character => "{character}{invisible}").join("")
      expect run_on(pasted, "--sign") == expected
    }
  })
}

table Typed  | text: Str       | copies: Int = 1 | exit_code: Int = 0 {
  spaced     | " B&B  Cafe\u{301} "
  hyphenated | "Stratford-upon-Avon -5°"
  broken     | "Fish | & Chips"
  empty_line | "Fish| |Chips"  | _               | 2
  empty      | ""              | _               | 2
  uncarvable | "Ŋ\u{301} «Bo»" | _               | 2
  too_long   | "W"             | 200             | 2
}

table View | option: Str {
  moving   | ""
  finished | "--sign"
  frame    | "--at 30s"
}

test "invisible characters anywhere in a name change neither the output nor a refusal" (
  name: Typed,
  additions: [(Size, Size)],
  view: View,
  seed: u64,
) with scenarios {
  typed = name.text.repeat(name.copies)
  var pasted = typed.chars.map(character => "{character}")
  for (place, which) in additions {
    pasted.insert(place % (pasted.size + 1), "{invisibles[which % invisibles.size]}")
  }

  with_tool(() => {
    options = "--seed {seed} {view.option}"
    expected = run_on(typed, options)
    expect expected.exit_code == name.exit_code
    expect run_on(pasted.join(""), options) == expected
  })
}

test "no other character in Unicode is dropped" {
  characters = List.filled_by(0x110000, code => code).filter_map(code => Char.of(u32(code)))
  expect characters.filter(one => pasted.cleaned("{one}") != "{one}") == invisibles
}

// Each command has the start of its picture's SHA-256 digest. Those with no choices have every
// stock motto and palette among their seeds, and those with a `|` depend on the rehearsal.
const recorded = [
  ("Bakery", "9391edad78e92704"),
  ("Bo --seed 2", "0d95243faa895ef6"),
  ("'Fish & Chips' --seed 3 --sign", "12ea18bdf8df67ef"),
  ("'Café Müller & Søn' --seed 4 --at 61s", "64704ce87dcd1e46"),
  ("' Stratford-upon-Avon  Boats ' --seed 6", "fd06e9edd3a43ad5"),
  ("'Padaria 1º de Maio' --seed 21", "4bbd9862a7db6bb4"),
  ("I --seed 23", "82bae3f76f174ae2"),
  ("--at 200s -- '-18° Ice Bar'", "7e42ec487f30ee69"),
  ("'Frozen|(-18°C) Foods' --seed 7 --sign", "1c9d217325c6fbe3"),
  (`'Ice Bar|"-18°" Berlin'`, "14b1ccfb08c60355"),
  (
    "'Meyer|Damen-/Herrenmode' --seed 7 --motto 'Seit 1921, täglich' --lettering plain",
    "a74401c0b3cd3d03",
  ),
  (
    "'Tea Books/Maps/Cards/Prints/Gifts/Pens Est. 1987' --ink 004225 --sign --motto 'Browsers welcome, ducks too, within reason'",
    "4a4a9f7c554cac29",
  ),
]

test "a command makes the picture that's on record" with scenarios {
  with_tool(() => {
    (command, digest) = each(recorded)
    expect codec.hex(sha256.sha256(run_command(command).stdout)[..8]) == digest
  })
}

test "--palette gives the seed's picture in other inks, and changes nothing else" with scenarios {
  with_tool(() => {
    view = each(View.all).option
    seeds_own = run_command("Bakery {view}").stdout
    for (color, third_ink) in [
      ("teal", "#1f8a8a"),
      ("red", "#cf3a2c"),
      ("green", "#3f8347"),
      ("blue", "#2f6db5"),
      ("plum", "#b83a76"),
    ] {
      palette =
        Palette.all.first_where(one => one.colors.deep == third_ink) else panic("it's an ink")
      (blue, chosen) = (Palette.blue.colors, palette.colors)
      var expected = seeds_own.replace(blue.wall, chosen.wall)
      for round in 0..4 {
        expected = expected.replace(blue.ink(round), chosen.ink(round))
      }

      expect run_command("Bakery {view} --palette {color}").stdout == expected
    }
  })
}

test "an unknown color or style is refused with the known ones" with scenarios {
  with_tool(() => {
    (option, known) = each(
      ("--palette pink", "teal, red, green, blue, plum"),
      ("--lettering bold", "plain, serif, italic, serif-italic"),
    )

    refused = run_command("{each("Bo", "Bakery")} {option} -o duck.svg")
    expect refused.exit_code == 2 and refused.stdout == "" and read_file("duck.svg") is none
    expect refused.stderr.contains(known)
  })
}

test "only the lettering that the seed has anyway gives the same bytes" with scenarios {
  with_tool(() => {
    (seed, own) = each((2, "plain"), (1, "serif"), (6, "italic"), (16, "serif-italic"))
    expected = run_command("Bo --seed {seed}")
    for style in ["plain", "serif", "italic", "serif-italic"] {
      chosen = run_command("Bo --seed {seed} --lettering {style}")
      expect chosen.exit_code == 0 and (chosen == expected) == (style == own)
    }
  })
}

test "a name that's too long in the chosen lettering is refused with one that fits" with scenarios {
  with_tool(() => {
    expect run_on(creperie, "--seed 2 --lettering serif")
      == refusal("the name is too long in this style, but fits with --lettering plain")
    expect run_on(creperie, "--seed 2 --lettering plain") == run_on(creperie, "--seed 2")
    expect run_on("W".repeat(200), "--lettering serif")
      == refusal("the name is too long to stay readable on the sign")
  })
}

test "each break is one space in the title, and the spaces beside it are ignored" with scenarios {
  with_tool(() => {
    view = each(View.all).option
    picture = run_on("The|Red  Lion|Inn", view).stdout
    expect picture.contains("<title>The Red  Lion Inn</title>")
    expect run_on("The \u{a0}| \u{200b}\tRed  Lion |Inn", view).stdout == picture
  })
}

test "an empty line is refused" with scenarios {
  with_tool(() => {
    for name in ["Fish| |Chips", "Fish||Chips", "|Fish", "Fish| ", "|", "Fish|\u{200b}|Chips"] {
      expect run_on(name, "-o duck.svg")
        == refusal("the name has an empty line: each | needs something on both sides")
    }

    expect read_file("duck.svg") is none
  })
}

fn with_motto(name: Str, text: Str, options: Str = "") -> CommandResult {
  run_on(name, "--motto={shlex.quote(text)} {options}")
}

test "choosing what the seed would have picked gives the same bytes" with scenarios {
  with_tool(() => {
    options = "--palette blue --lettering serif -o same.svg"
    expect with_motto("Bakery", "Come in, du\u{ad}ck", options) == CommandResult {}
    expect read_file("same.svg") == run_on("Bakery").stdout
  })
}

test "each stock motto is set as the seed sets it, however it's typed" with scenarios {
  with_tool(() => {
    (seed, text) = each(
      (6, "Open, mostly"),
      (21, "OPEN, SOMEHOW"),
      (1, " come\u{a0}in,\u{200b}  duck "),
      (3, "ﬁne, really"),
      (2, "Oops, welcome"),
      (4, "Yes, we’re open"),
    )

    expected = run_on("Bo", "--seed {seed}")
    expect with_motto("Bo", text, "--seed {seed}") == expected
    expect with_motto("Bo", "{text}!", "--seed {seed}").stdout != expected.stdout
  })
}

test "a motto's refusals say so, and save nothing" with scenarios {
  with_tool(() => {
    for (text, message) in [
      ("Fresh™, always", "can't carve \"™\" (U+2122) in the motto: respell it or leave it out"),
      ("Fish|chips", "can't carve \"|\" (U+007C) in the motto: respell it or leave it out"),
      ("", "the motto needs at least one letter or digit"),
      ("\u{200b}º, !", "the motto needs at least one letter or digit"),
    ] {
      expect with_motto("Bakery", text, "-o duck.svg") == refusal(message)
    }

    expect with_motto("Bakery", "Fresh bread, baked daily. ".repeat(6), "-o duck.svg")
      == refusal("the motto is too long to stay readable on the sign")
    expect read_file("duck.svg") is none
  })
}

test "a bad name is reported before a bad motto" with scenarios {
  with_tool(() => {
    name = each("Ŋ", "?!", "Fish||Chips", "W".repeat(200), creperie)
    expected = run_on(name, "--lettering serif")
    expect expected.exit_code == 2 and not expected.stderr.contains("motto")
    for text in ["™", "", "W".repeat(60)] {
      expect with_motto(name, text, "--lettering serif") == expected
    }
  })
}

test "a bad name is reported before both a bad motto and a light ink" with scenarios {
  with_tool(() => {
    expect with_motto("Ŋ Bar", "Fresh™", "--ink ffffff") == cant_carve("Ŋ", "U+014A")
  })
}

test "the choices work together, in the cartoon, the sign and a frame" with scenarios {
  with_tool(() => {
    (name, title) = ("Padaria|1º de Maio", "Padaria 1º de Maio")
    text = "Pão quente, todos os dias"
    staged = story.stage(name, 1, Choices { palette: :plum, typeface: :italic, motto: text })
    options = "--palette plum --lettering italic"
    expect with_motto(name, text, options).stdout == cartoon.moving(title, staged)
    expect with_motto(name, text, "{options} --at 30s").stdout
      == cartoon.still(title, staged, 30_000)
    expect with_motto(name, text, "{options} --sign").stdout
      == sign.picture(title, staged.block, Palette.plum.colors)
  })
}

test "an undertaker gets two lines of upright serifs, a green pond and an ornament" with scenarios {
  with_tool(() => {
    name = "J. H. Whitaker & Sons | Funeral Directors"
    options = "--seed 5 --palette green --lettering serif --sign -o whitaker.svg"
    expect with_motto(name, "Est. 1887", options) == CommandResult {}

    staged = story.stage(name, 5, Choices { palette: :green, typeface: :serif, motto: "Est. 1887" })
    expect read_file("whitaker.svg")
      == sign.picture("J. H. Whitaker & Sons Funeral Directors", staged.block, Palette.green.colors)
    expect staged.design.name.lines.size == 2 and staged.design.perch.x == 0
  })
}

test "a pub gets its own lines and motto" with scenarios {
  with_tool(() => {
    text = "1,000 ales, no ducks"
    expect with_motto("The|Red Lion", text, "--seed 8 --sign -o lion.svg") == CommandResult {}

    staged = story.stage("The|Red Lion", 8, Choices { motto: text })
    expect read_file("lion.svg") == sign.picture("The Red Lion", staged.block, staged.design.colors)
  })
}

test "a bakery gets its name in brown, however it types the color" with scenarios {
  with_tool(() => {
    own = run_on("Rosa's Bakery").stdout
    expect own.contains("#171f3d")
    for typed in ["'#2E1503'", "2e1503", "'#2e1503'", "2E1503"] {
      expect run_on("Rosa's Bakery", "--ink {typed} -o rosa.svg") == CommandResult {}
      expect read_file("rosa.svg") == own.replace("#171f3d", "#2e1503")
    }
  })
}

test "an ink works with every other choice, and comes after the palette's first three"
    with scenarios {
  with_tool(() => {
    (name, text) = ("The|Red Lion", "1,000 ales, no ducks")
    options = "--seed 8 --palette teal --lettering serif --sign"
    expect with_motto(name, text, "{options} --ink 5a0f1c -o lion.svg") == CommandResult {}

    lion = read_file("lion.svg") else panic("it's saved")
    inks = lion.split_text("' mask='url(#impression").map(piece => "{piece.last_bytes(7)}")
    expect inks[..inks.size - 1] == ["#f9cd3d", "#f28a30", "#1f8a8a", "#5a0f1c"]
    expect lion == with_motto(name, text, options).stdout.replace("#1b2a41", "#5a0f1c")
  })
}

test "a frame has the ink wherever it had the seed's own" with scenarios {
  with_tool(() => {
    own = run_on("The Red Lion", "--seed 8 --at 64s").stdout
    expect own.contains("#2a1838")
    expect run_on("The Red Lion", "--seed 8 --ink 000000 --at 64s -o frame.svg") == CommandResult {}
    expect read_file("frame.svg") == own.replace("#2a1838", "#000000")
  })
}

test "the ink that I'd have got anyway gives the same bytes" with scenarios {
  with_tool(() => {
    expect run_on("Bakery", "--ink '#171F3D' -o same.svg") == CommandResult {}
    expect read_file("same.svg") == run_on("Bakery").stdout
    for palette in Palette.all {
      options = "--palette {palette.name} --sign"
      expect run_on("Bo", "{options} --ink '{palette.colors.dark}'") == run_on("Bo", options)
    }
  })
}

test "an ink leaves the title alone, even if the name is the old ink's code" with scenarios {
  with_tool(() => {
    expect run_on("#171f3d", "--ink 2e1503 --sign").stdout.contains("<title>#171f3d</title>")
  })
}

// Any such color is dark enough.
type Level = u8 where it <= 0x59

table Others | options: Str {
  nothing    | ""
  palette    | "--palette green"
  shapes     | "--lettering italic --motto 'Est. 1887'"
}

test "an ink replaces the fourth ink everywhere, and changes nothing else" (
  levels: [Level; 3],
  seed: u64,
  view: View,
  others: Others,
  is_broken: Bool,
) with scenarios {
  set_time_limit(120s)
  with_tool(() => {
    (name, options) =
      (if is_broken { "B|o" } else { "Bo" }, "--seed {seed} {view.option} {others.options}")
    own = run_on(name, options).stdout
    [palette] =
      Palette.all.filter(one => own.contains(one.colors.dark)) else panic("it has one fourth ink")
    digits = codec.hex(levels)
    expect run_on(name, "{options} --ink {digits}")
      == CommandResult { stdout: own.replace(palette.colors.dark, "#{digits}") }
  })
}

test "an ink that isn't six hex digits is refused, and nothing is saved" with scenarios {
  with_tool(() => {
    expected = refusal("--ink needs six hex digits, such as 2e1503 or '#2E1503'")
    for typed in [
      "navy",
      "#123",
      "#2e1503ff",
      "#2g1503",
      "",
      "#",
      "2e150",
      "2e15030",
      "##2e1503",
      "2e1503#",
      " 2e1503",
      "2e1503\n",
      "0x2e15",
      "+2e150",
      "-2e150",
      "-e1503",
      "2e_503",
      "ééé",
      "2e15\u{200b}03",
      "'/><g ",
    ] {
      expect run_on("Bakery", "--ink {shlex.quote(typed)} -o duck.svg") == expected
      expect run_on("Bakery", "--ink={shlex.quote(typed)}") == expected
    }

    expect run_command("Bakery --ink") == expected
    expect run_command("Bakery -o duck.svg --ink") == expected
    expect run_command("Bakery --ink -o duck.svg") == expected
    expect read_file("duck.svg") is none
  })
}

test "an ink that would hide the name is refused, and nothing is saved" with scenarios {
  with_tool(() => {
    view = each(View.all).option
    blue = Palette.blue.colors
    for code in ["#ffffff", "#808080", sign.paper, blue.yellow, blue.orange, blue.deep] {
      expect run_on("Bakery", "{view} --ink '{code}' -o duck.svg")
        == refusal("--ink is too light for the name to stand out: choose a darker color")
    }

    expect read_file("duck.svg") is none
  })
}

test "burgundy, racing green and navy are dark enough, whatever the seed" with scenarios {
  with_tool(() => {
    digits = each("800020", "004225", "003366", "5a0f1c")
    expect run_command("Bakery --ink {digits} -o burgundy.svg") == CommandResult {}
    expect read_file("burgundy.svg") == run_on("Bakery").stdout.replace("#171f3d", "#{digits}")
    expect run_command("Bakery --ink {digits} --seed 2").exit_code == 0
  })
}

test "the lightest gray that's taken is 595959, with any palette" with scenarios {
  with_tool(() => {
    palette = each(Palette.all)
    options = "--palette {palette.name} --sign"
    expect run_on("Bakery", "--ink 595959 {options} -o gray.svg") == CommandResult {}
    expect read_file("gray.svg")
      == run_on("Bakery", options).stdout.replace(palette.colors.dark, "#595959")
    expect run_on("Bakery", "--ink 5a5a5a --palette {palette.name}")
      == refusal("--ink is too light for the name to stand out: choose a darker color")
  })
}

test "a bad name or motto is reported after a mistyped ink, but before a light one" with scenarios {
  with_tool(() => {
    (name, text) = each(("Ŋ", "Open"), ("Bo", "™"))
    expect with_motto(name, text, "--ink ffffff") == with_motto(name, text)
    expect with_motto(name, text, "--ink white") == run_on("Bo", "--ink white")
  })
}

test "№ is carved as Nº in a name and a motto, and stays in the title" with scenarios {
  with_tool(() => {
    view = each(View.all).option
    expect with_motto("Cafe №1", "№1, mostly", "{view} -o numero.svg") == CommandResult {}
    expect read_file("numero.svg") == with_motto("Cafe Nº1", "Nº1, mostly", view).stdout
      .replace("<title>Cafe Nº1", "<title>Cafe №1")
  })
}

test "№ is refused with an accent" with scenarios {
  with_tool(() => {
    expect run_on("Cafe №\u{301}1") == cant_carve("№\u{301}", "U+2116 U+0301")
    expect with_motto("Cafe", "№\u{301}1") == refusal(
      "can't carve \"№\u{301}\" (U+2116 U+0301) in the motto: respell it or leave it out"
    )
  })
}
