// hold-still-duck NAME [--seed N] [--motto TEXT] [--palette COLOR] [--ink COLOR]
// [--lettering STYLE] [-o FILE] [--sign | --at TIME]
import cli
import io
import system
import ./cartoon
import ./design { Choices }
import ./font { Typeface }
import ./hex_color { HexColor }
import ./lettering
import ./palette { Palette }
import ./pasted
import ./refusals
import ./sign
import ./story

// Makes a looping SVG cartoon of someone trying to print a shop's sign from a block with a live
// duck on it. For example, with the name in brown:
//   hold-still-duck Bakery --ink 2e1503 -o duck.svg
data Options {
  name: Text,            // the shop's name, in which each | starts a new line
  seed: u64 = 1,         // which chase to stage
  motto: Text?,          // the words under the name
  palette: Palette?,     // the color of the pond
  ink: HexColor?,        // a dark color for the name, as six hex digits, with or without a #
  lettering: Typeface?,  // the style of the name
  out: cli.File?,        // save the SVG here instead of printing it
  sign: Bool,            // draw only the finished sign
  at: Duration?,         // draw only the frame at this time, such as 12.5s
} where not (sign and at is not none), "--sign and --at can't be used together"

Options is cli.Cli {
  name as "NAME",
  seed as "-s --seed",
  motto as "--motto TEXT",
  palette as "--palette COLOR",
  ink as "--ink COLOR",
  lettering as "--lettering STYLE",
  out as "-o --out"
}

fn draw(options: Options) -> Text {
  name = pasted.cleaned(options.name)
  choices = Choices {
    palette: options.palette,
    ink: options.ink,
    typeface: options.lettering,
    motto: options.motto.map(text => pasted.cleaned(text)),
  }

  staged = story.stage(name, options.seed, choices)
  title = lettering.unbroken(name)
  if options.sign {
    return sign.picture(title, staged.block, staged.design.colors)
  }

  if options.at is some(time) { return cartoon.still(title, staged, time.ms()) }
  cartoon.moving(title, staged)
}

fn report(exit_code: u8, message: Str) -> u8 {
  io.report(exit_code, "hold-still-duck: {system.unquoted_line(message)}")
}

fn main() -> u8 {
  options = cli.read<Options>("hold-still-duck") catch e {
    message = refusals.for_option(e.name) else return cli.report(e)
    return report(2, message)
  }

  picture = refusals.explained(() => draw(options)) catch e { return report(2, e.message) }
  io.save_or_print(options.out?.path(), add => add(picture)) catch e { return report(1, "{e}") }

  0
}
