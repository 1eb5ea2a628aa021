// These tests look at where the lines of a set name end.
import random
import ./design

// The name on the sign, with a "|" between its lines and no spaces.
fn on_the_sign(name: Str) -> Text {
  var rng = random.new(1)
  lines = design.design(name, edit rng).name.lines
  lines.map(line => line.map(glyph => glyph.text).join("")).join("|")
}

test "a minus sign stays with its number after a bracket or a quote" {
  expect on_the_sign("Frozen (-18°C) Foods").contains("(-18°C)")
  expect on_the_sign("Ice Bar \"-18°\" Berlin").contains("\"-18°\"")
  expect on_the_sign("Outlet (-70%) Store").contains("(-70%)")
}
