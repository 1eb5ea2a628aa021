// These tests run main with a shop's choices, and look at what each one changes.
import codec
import server/scenarios { CommandResult, read_file, run_command }
import ./cartoon
import ./design { Choices }
import ./main { View, run_on, with_motto, with_tool }
import ./palette { Palette }
import ./sign
import ./story

// Choosing what the seed would have picked.

test "choosing what the seed would have picked gives the same bytes" with scenarios {
  with_tool(() => {
    options = "--palette blue --lettering serif -o same.svg"
    expect with_motto("Bakery", "Come in, du\u{ad}ck", options) == CommandResult {}
    expect read_file("same.svg") == run_on("Bakery").stdout
  })
}

test "each stock motto is set as the seed sets it, however it's typed" with scenarios {
  with_tool(() => {
    (seed, text) = each(
      (6, "Open, mostly"),
      (21, "OPEN, SOMEHOW"),
      (1, " come\u{a0}in,\u{200b}  duck "),
      (3, "ﬁne, really"),
      (2, "Oops, welcome"),
      (4, "Yes, we’re open"),
    )

    expected = run_on("Bo", "--seed {seed}")
    expect with_motto("Bo", text, "--seed {seed}") == expected
    expect with_motto("Bo", "{text}!", "--seed {seed}").stdout != expected.stdout
  })
}

test "only the lettering that the seed has anyway gives the same bytes" with scenarios {
  with_tool(() => {
    (seed, own) = each((2, "plain"), (1, "serif"), (6, "italic"), (16, "serif-italic"))
    expected = run_command("Bo --seed {seed}")
    for style in ["plain", "serif", "italic", "serif-italic"] {
      chosen = run_command("Bo --seed {seed} --lettering {style}")
      expect chosen.exit_code == 0 and (chosen == expected) == (style == own)
    }
  })
}

test "the ink that I'd have got anyway gives the same bytes" with scenarios {
  with_tool(() => {
    expect run_on("Bakery", "--ink '#171F3D' -o same.svg") == CommandResult {}
    expect read_file("same.svg") == run_on("Bakery").stdout
    for palette in Palette.all {
      options = "--palette {palette.name} --sign"
      expect run_on("Bo", "{options} --ink '{palette.colors.dark}'") == run_on("Bo", options)
    }
  })
}

// Lines and mottos.

test "each break is one space in the title, and the spaces beside it are ignored" with scenarios {
  with_tool(() => {
    view = each(View.all).option
    picture = run_on("The|Red  Lion|Inn", view).stdout
    expect picture.contains("<title>The Red  Lion Inn</title>")
    expect run_on("The \u{a0}| \u{200b}\tRed  Lion |Inn", view).stdout == picture
  })
}

test "a pub gets its own lines and motto" with scenarios {
  with_tool(() => {
    text = "1,000 ales, no ducks"
    expect with_motto("The|Red Lion", text, "--seed 8 --sign -o lion.svg") == CommandResult {}

    staged = story.stage("The|Red Lion", 8, Choices { motto: text })
    expect read_file("lion.svg") == sign.picture("The Red Lion", staged.block, staged.design.colors)
  })
}

// Palettes.

test "--palette gives the seed's picture in other inks, and changes nothing else" with scenarios {
  with_tool(() => {
    view = each(View.all).option
    seeds_own = run_command("Bakery {view}").stdout
    for (color, third_ink) in [
      ("teal", "#1f8a8a"),
      ("red", "#cf3a2c"),
      ("green", "#3f8347"),
      ("blue", "#2f6db5"),
      ("plum", "#b83a76"),
    ] {
      palette =
        Palette.all.first_where(one => one.colors.deep == third_ink) else panic("it's an ink")
      (blue, chosen) = (Palette.blue.colors, palette.colors)
      var expected = seeds_own.replace(blue.wall, chosen.wall)
      for round in 0..4 {
        expected = expected.replace(blue.ink(round), chosen.ink(round))
      }

      expect run_command("Bakery {view} --palette {color}").stdout == expected
    }
  })
}

// Inks.

// Adds `--ink typed` to a command whose fourth ink is `own`, and expects just that color to change.
// Returns the picture.
fn expect_ink_swapped(command: Str, own: Str, typed: Str) -> Text {
  without = run_command(command).stdout
  expect without.contains(own)

  expect run_command("{command} --ink '{typed}' -o inked.svg") == CommandResult {}
  inked = read_file("inked.svg") else panic("it's saved")
  expect inked == without.replace(own, "#" + typed.trim_prefix("#").lower_ascii())
  inked
}

test "a bakery gets its name in brown, however it types the color" with scenarios {
  with_tool(() => {
    typed = each("#2E1503", "2e1503", "#2e1503", "2E1503")
    _ = expect_ink_swapped(`"Rosa's Bakery"`, "#171f3d", typed)
  })
}

test "a frame has the ink wherever it had the seed's own" with scenarios {
  with_tool(() => {
    _ = expect_ink_swapped("'The Red Lion' --seed 8 --at 64s", "#2a1838", "000000")
  })
}

test "burgundy, racing green and navy are dark enough, whatever the seed" with scenarios {
  with_tool(() => {
    digits = each("800020", "004225", "003366", "5a0f1c")
    _ = expect_ink_swapped("Bakery", "#171f3d", digits)
    expect run_command("Bakery --ink {digits} --seed 2").exit_code == 0
  })
}

test "a gray as light as 595959 is taken, with any palette" with scenarios {
  with_tool(() => {
    palette = each(Palette.all)
    _ = expect_ink_swapped("Bakery --palette {palette.name} --sign", palette.colors.dark, "595959")
  })
}

test "an ink works with every other choice, and comes after the palette's first three"
    with scenarios {
  with_tool(() => {
    red_lion = "'The|Red Lion' --motto='1,000 ales, no ducks' --seed 8 --sign"
    lion = expect_ink_swapped("{red_lion} --palette teal --lettering serif", "#1b2a41", "5a0f1c")
    inks = lion.split_text("' mask='url(#impression").map(piece => "{piece.last_bytes(7)}")
    expect inks[..inks.size - 1] == ["#f9cd3d", "#f28a30", "#1f8a8a", "#5a0f1c"]
  })
}

test "an ink leaves the title alone, even if the name is the old ink's code" with scenarios {
  with_tool(() => {
    expect run_on("#171f3d", "--ink 2e1503 --sign").stdout.contains("<title>#171f3d</title>")
  })
}

// Any such color is dark enough.
type Level = u8 where it <= 0x59

table Others | options: Str {
  nothing    | ""
  palette    | "--palette green"
  shapes     | "--lettering italic --motto 'Est. 1887'"
}

test "an ink replaces the fourth ink everywhere, and changes nothing else" (
  levels: [Level; 3],
  seed: u64,
  view: View,
  others: Others,
  is_broken: Bool,
) with scenarios {
  set_time_limit(120s)
  with_tool(() => {
    (name, options) =
      (if is_broken { "B|o" } else { "Bo" }, "--seed {seed} {view.option} {others.options}")
    own = run_on(name, options).stdout
    [palette] =
      Palette.all.filter(one => own.contains(one.colors.dark)) else panic("it has one fourth ink")
    digits = codec.hex(levels)
    expect run_on(name, "{options} --ink {digits}")
      == CommandResult { stdout: own.replace(palette.colors.dark, "#{digits}") }
  })
}

// Several choices together.

test "the choices work together, in the cartoon, the sign and a frame" with scenarios {
  with_tool(() => {
    (name, title) = ("Padaria|1º de Maio", "Padaria 1º de Maio")
    text = "Pão quente, todos os dias"
    staged = story.stage(name, 1, Choices { palette: :plum, typeface: :italic, motto: text })
    options = "--palette plum --lettering italic"
    expect with_motto(name, text, options).stdout == cartoon.moving(title, staged)
    expect with_motto(name, text, "{options} --at 30s").stdout
      == cartoon.still(title, staged, 30_000)
    expect with_motto(name, text, "{options} --sign").stdout
      == sign.picture(title, staged.block, Palette.plum.colors)
  })
}

test "an undertaker gets two lines of upright serifs, a green pond and an ornament" with scenarios {
  with_tool(() => {
    name = "J. H. Whitaker & Sons | Funeral Directors"
    options = "--seed 5 --palette green --lettering serif --sign -o whitaker.svg"
    expect with_motto(name, "Est. 1887", options) == CommandResult {}

    staged = story.stage(name, 5, Choices { palette: :green, typeface: :serif, motto: "Est. 1887" })
    expect read_file("whitaker.svg")
      == sign.picture("J. H. Whitaker & Sons Funeral Directors", staged.block, Palette.green.colors)
    expect staged.design.name.lines.size == 2 and staged.design.perch.x == 0
  })
}
