// These tests run the real main on a simulated machine, and look at what it prints and saves. Those
// in choices.tests, refusals.tests and pasted.tests run it too, with the helpers here.
import codec
import sha256
import shlex
import server/scenarios { CommandResult, read_file, run_command }

pub fn with_tool(scene: fn()) { scenarios.run(main, autostart: false, scene) }

pub fn run_on(name: Str, options: Str = "") -> CommandResult {
  run_command("{options} {shlex.quote(name)}")
}

pub fn with_motto(name: Str, text: Str, options: Str = "") -> CommandResult {
  run_on(name, "--motto={shlex.quote(text)} {options}")
}

pub fn refusal(message: Str) -> CommandResult {
  CommandResult { exit_code: 2, stderr: "hold-still-duck: {message}\n" }
}

pub table View | option: Str {
  moving       | ""
  finished     | "--sign"
  frame        | "--at 30s"
}

test "it saves the same picture that it prints" with scenarios {
  with_tool(() => {
    printed = run_command("B&B --seed 7").stdout
    expect printed.starts_with("<svg ") and printed.contains("<title>B&amp;B</title>")
    expect run_command("B&B --seed 7 -o duck.svg") == CommandResult {}
    expect read_file("duck.svg") == printed
  })
}

test "a picture that can't be saved gives exit code 1, and the reason" with scenarios {
  with_tool(() => {
    failed = run_command("Bakery -o missing/duck.svg")
    expect failed.exit_code == 1 and failed.stdout == "" and failed.stderr.contains("folder")
  })
}

test "a still and the sign have no animation" with scenarios {
  with_tool(() => {
    expect run_command("Bo").stdout.contains("<animate")
    for options in ["--sign", "--at 2s", "--at 100h"] {
      picture = run_command("Bo {options}").stdout
      expect picture.starts_with("<svg ") and not picture.contains("<animate")
    }
  })
}

test "--sign draws the sign of the chase with that name and seed" with scenarios {
  with_tool(() => {
    staged = story.stage("Bo", 4)
    expect run_command("Bo --seed 4").stdout == cartoon.moving("Bo", staged)
    expect run_command("Bo --seed 4 --sign").stdout
      == sign.picture("Bo", staged.block, staged.design.colors)
  })
}

fn frame_at(time: Int) -> Text { run_command("Bo --seed 4 --at {time}ms").stdout }

test "a time past the end of the loop is in a later time around" with scenarios {
  with_tool(() => {
    staged = story.stage("Bo", 4)
    for time in [0, 21_500, staged.length() - 1] {
      frame = frame_at(time)
      expect frame == cartoon.still("Bo", staged, time)
      expect frame_at(time + staged.length()) == frame
      expect frame_at(time + staged.length() * 100_000) == frame
    }

    expect frame_at(21_500) != frame_at(0)
  })
}

test "№ is carved as Nº in a name and a motto, and stays in the title" with scenarios {
  with_tool(() => {
    view = each(View.all).option
    expect with_motto("Cafe №1", "№1, mostly", "{view} -o numero.svg") == CommandResult {}
    expect read_file("numero.svg") == with_motto("Cafe Nº1", "Nº1, mostly", view).stdout
      .replace("<title>Cafe Nº1", "<title>Cafe №1")
  })
}

// Each command has the start of its picture's SHA-256 digest. Those with no choices have every
// stock motto and palette among their seeds, and those with a `|` depend on the rehearsal.
const recorded = [
  ("Bakery", "9391edad78e92704"),
  ("Bo --seed 2", "0d95243faa895ef6"),
  ("'Fish & Chips' --seed 3 --sign", "12ea18bdf8df67ef"),
  ("'Café Müller & Søn' --seed 4 --at 61s", "64704ce87dcd1e46"),
  ("' Stratford-upon-Avon  Boats ' --seed 6", "fd06e9edd3a43ad5"),
  ("'Padaria 1º de Maio' --seed 21", "4bbd9862a7db6bb4"),
  ("I --seed 23", "82bae3f76f174ae2"),
  ("--at 200s -- '-18° Ice Bar'", "7e42ec487f30ee69"),
  ("'Frozen|(-18°C) Foods' --seed 7 --sign", "1c9d217325c6fbe3"),
  (`'Ice Bar|"-18°" Berlin'`, "14b1ccfb08c60355"),
  (
    "'Meyer|Damen-/Herrenmode' --seed 7 --motto 'Seit 1921, täglich' --lettering plain",
    "a74401c0b3cd3d03",
  ),
  (
    "'Tea Books/Maps/Cards/Prints/Gifts/Pens Est. 1987' --ink 004225 --sign --motto 'Browsers welcome, ducks too, within reason'",
    "4a4a9f7c554cac29",
  ),
]

test "a command makes the picture that's on record" with scenarios {
  with_tool(() => {
    (command, digest) = each(recorded)
    expect codec.hex(sha256.sha256(run_command(command).stdout)[..8]) == digest
  })
}
