// A color that a shop types. It goes into the SVG as it is, so nothing else can get through here.
import colors

// `code` is how the SVG has it, such as "#2e1503".
pub type HexColor { pub readonly code: Text }

spec fn is_six_hex_digits(text: [u8]) -> Bool {
  text.size == 6 and every byte in text { byte is '0'..='9' | 'a'..='f' | 'A'..='F' }
}

pub fn parse(typed: Str) -> HexColor? {
  // It takes six hex digits, with or without a # before them, and nothing else.
  claim (result is not none)
    == (is_six_hex_digits(typed)
      or (typed.size == 7 and typed[0] == '#' and is_six_hex_digits(typed.bytes[1..])))

  // The code is a #, and then those same digits in lowercase.
  claim if result is some(color) {
    color.code.size == 7 and color.code[0] == '#' and every at in 0..6 {
      color.code[1 + at] == typed[typed.size - 6 + at].lower_ascii()
    }
  }

  digits = typed.strip_prefix("#") else typed
  if digits.size != 6 or digits.bytes.any(byte => byte.to_digit(16) is none) { return none }
  HexColor { code: "#" + digits.lower_ascii() }
}

pub HexColor is Shown {
  fn text(self) -> Text { @code }
}

pub HexColor is FromText {
  fn read(text: Str) -> HexColor? { parse(text) }
}

fn light(level: u8) -> F64 { colors.srgb_to_linear(F64(level) / 255) }

// This is relative luminance, as WCAG 2 defines it.
pub fn HexColor.luminance(self) -> F64 {
  color = colors.parse(@code) else panic("it's six hex digits")
  0.2126 * light(color.red()) + 0.7152 * light(color.green()) + 0.0722 * light(color.blue())
}
