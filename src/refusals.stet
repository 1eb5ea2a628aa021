// The words of every refusal, apart from those that std/cli has for a bad command line.
import ./design { FitsInstead }
import ./font { NoGlyph }
import ./lettering { Unreadable }
import ./motto { BadMotto }
import ./palette { TooLight }

pub data Refusal { message: Text }

// What to say in place of std/cli's words, for any mistake in an option. Its errors tell one option
// from another only by name, so these have to be spelled as in main's Options.
pub table for_option(option: Str) -> Str? {
  // The value can be missing too, since a shell takes an unquoted # for the start of a comment.
  "--ink" => "--ink needs six hex digits, such as 2e1503 or '#2E1503'"
  else    => none
}

fn describe(missing: NoGlyph, place: Str) -> Text {
  "can't carve \"{missing.text}\" ({missing.codes()}){place}: respell it or leave it out"
}

// Returns the picture, or fails with a Refusal that says why it can't be drawn.
pub fn explained(
  draw: fn() -> Text fails NoGlyph | Unreadable | FitsInstead | BadMotto | TooLight,
) -> Text {
  draw() catch e {
    message: Text = match e {
      NoGlyph(missing) => describe(missing, "")
      Unreadable(:no_letters) => "the name needs at least one letter or digit"
      Unreadable(:empty_line) => "the name has an empty line: each | needs something on both sides"
      Unreadable(:too_long) => "the name is too long to stay readable on the sign"
      FitsInstead(other) => "the name is too long in this style, but fits with --lettering {other.typeface.name.replace("_", "-")}"
      BadMotto(:no_glyph(missing)) => describe(missing, " in the motto")
      BadMotto(:no_letters) => "the motto needs at least one letter or digit"
      BadMotto(:too_long) => "the motto is too long to stay readable on the sign"
      TooLight(_) => "--ink is too light for the name to stand out: choose a darker color"
    }

    fail Refusal { message }
  }
}
