// Reads an SVG and plays its animations, for tests. It follows SVG's rules, and shares no code with
// what writes the cartoon. It panics at anything that it doesn't know how to play.
import ./geometry { Point, point }

pub data Element {
  tag: Text,
  attributes: Map<Text, Text>,
  children: List<Element> = [],
  animations: List<Animation> = [],
  lines: List<List<Point>>? = none,  // if it's a path with only straight sides
}

// `times` and `duration` are in milliseconds. `transform` is a kind of transform, such as "scale".
pub data Animation {
  attribute: Text,
  transform: Text?,
  is_discrete: Bool,
  duration: F64,
  times: List<F64>,
  values: List<Text>,
}

pub fn Element.get(self, name: Str) -> Str {
  @attributes.get(name) else panic("the element has this attribute")
}

pub fn to_number(text: Str) -> F64 { text.to_float() else panic("it's a number") }

const straight = ascii_set("MZ-.0123456789 ")

fn parse_lines(data_text: Str) -> List<List<Point>>? {
  if data_text.skip(0, straight) < data_text.size { return none }

  data_text.split('M').filter(piece => not piece.is_empty()).map(piece => {
    numbers = piece.trim_suffix("Z").replace("-", " -").words().map(word => to_number(word))
    line = List.filled_by(numbers.size / 2, at => point(numbers[2 * at], numbers[2 * at + 1]))
    if piece.ends_with("Z") { line + [line[0]] } else { line }
  })
}

fn parse_tag(source: Str) -> Element {
  var (tag, rest) = source.cut(' '), attributes = Map<Text, Text>()
  while rest is some(left) and left.cut_text("='") is (name, some(quoted)) {
    if attributes.has(name.trim()) { panic("XML has each attribute once") }
    (value, after) = quoted.cut('\'')
    attributes[name.trim()] = value
    rest = after
  }

  lines = if attributes.get("d") is some(text) { parse_lines(text) } else { none }
  Element { tag, attributes, lines }
}

fn Animation.of(element: Element) -> Animation {
  require element.get("repeatCount") == "indefinite" and not element.attributes.has("begin")

  duration = to_number(element.get("dur").trim_suffix("ms"))
  Animation {
    attribute: element.get("attributeName"),
    transform: element.attributes.get("type"),
    is_discrete: element.attributes.get("calcMode") == "discrete",
    duration,
    times: element.get("keyTimes").split(';').map(time => to_number(time) * duration),
    values: element.get("values").split(';').map(value => "{value}"),
  }
}

// Returns the outermost element. Text between tags is left out.
pub fn parse(source: Str) -> Element {
  var open: List<Element> = [Element { tag: "", attributes: Map() }]
  for piece in source.split('<') {
    (inside, some(_)) = piece.cut('>') else continue
    if not inside.starts_with("/") { open.push(parse_tag(inside.trim_suffix("/"))) }
    if not inside.starts_with("/") and not inside.ends_with("/") { continue }

    done = open.pop() else panic("an element is open")
    if inside.starts_with("/") and inside != "/{done.tag}" { panic("tags close in order") }
    edit parent = open[open.size - 1]
    if done.tag.starts_with("animate") {
      parent.animations.push(Animation.of(done))
    } else {
      parent.children.push(done)
    }
  }

  if open.size != 1 or open[0].children.size != 1 { panic("one element holds all the others") }
  open[0].children.remove(0)
}

// A value such as "M18-52L4 2.5" as its numbers, and the text that comes before each one.
pub data Value { words: List<Text>, numbers: List<F64> }

const digits = ascii_set("0123456789.")
const number_starts = ascii_set("-0123456789.")

pub fn Value.of(text: Str) -> Value {
  var words = List<Text>(), numbers = List<F64>(), rest = text
  while rest.find_in(number_starts) is some(start) {
    end = rest.skip(start + 1, digits)
    words.push(rest[..start].trim())
    numbers.push(to_number(rest[start..end]))
    rest = rest[end..]
  }

  Value { words, numbers }
}

fn blend(from: Str, to: Str, part: F64) -> Text {
  (first, second) = (Value.of(from), Value.of(to))
  if first.words != second.words { panic("only values of the same form can be blended") }

  var blended = ""
  for at, number in first.numbers {
    blended += " {first.words[at]}{(number + (second.numbers[at] - number) * part).to_fixed(5)}"
  }

  blended.trim()
}

pub fn Animation.at(self, time: F64) -> Text {
  now = time - (time / @duration).floor() * @duration
  next = @times.partition_point(key => key <= now)
  value: Text = if @is_discrete or @values[next - 1] == @values[next] {
    @values[next - 1]
  } else {
    part = (now - @times[next - 1]) / (@times[next] - @times[next - 1])
    blend(@values[next - 1], @values[next], part)
  }

  if @transform is some(kind) { "{kind}({value})" } else { value }
}

// An attribute as a viewer shows it at this time.
pub fn Element.at(self, name: Str, time: F64) -> Text? {
  for animation in @animations {
    if animation.attribute == name { return animation.at(time) }
  }

  @attributes.get(name)
}

// This element and all that are inside it, in order.
pub fn Element.flattened(self) -> List<Element> {
  [Element { tag: @tag, attributes: @attributes, animations: @animations }]
    + @children.flat_map(child => child.flattened())
}

// A key's time is written to a millionth of the loop. These are sure to be on each side of it.
pub fn just_before(time: Int) -> F64 { F64(time) - 0.1 }
pub fn just_after(time: Int) -> F64 { F64(time) + 0.1 }

test "the player blends, jumps, steps and repeats" {
  timing = "dur='100ms' repeatCount='indefinite'"
  picture = parse("""
    <g x='7'><animate attributeName='d' {timing} keyTimes='0;.5;.5;1' values='M0-2;M8 2;M1 1;M1 1'/>
    <animate attributeName='display' calcMode='discrete' {timing} keyTimes='0;.5' values='none;inline'/>
    <animateTransform attributeName='transform' type='scale' {timing} keyTimes='0;1' values='0;4'/></g>
    """)

  expect picture.at("d", 25) == "M4.00000 0.00000" and picture.at("d", 250) == "M1 1"
  expect picture.at("display", 25) == "none" and picture.at("display", 250) == "inline"
  expect picture.at("transform", 250) == "scale(2.00000)" and picture.at("x", 250) == "7"
}
