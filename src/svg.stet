// Pieces of SVG source. They're Text and not Html, since Html refuses data in an animation's
// values. The only outside text is the title, which `document` escapes, and a shop's ink, which is
// safe as it is, since a HexColor has only a # and six hex digits.
import markup
import ./geometry { Outline, Point, Rect }

pub fn number(value: F64, places: Int = 1) -> Text {
  "{value.round_to(places) + 0}"  // Adding 0 turns -0 into 0.
}

pub fn pair(at: Point) -> Text { "{number(at.x)} {number(at.y)}" }

pub fn line_data(points: [Point]) -> Text { "M" + points.map(at => pair(at)).join(" ") }

pub fn outline_data(outline: Outline) -> Text {
  outline.rings.map(ring => line_data(ring) + "Z").join("")
}

pub fn rect(area: Rect, attributes: Str) -> Text {
  corner = "x='{number(area.left)}' y='{number(area.top)}'"
  "<rect {corner} width='{number(area.width())}' height='{number(area.height())}' {attributes}/>"
}

pub fn group(attributes: Str, content: Str) -> Text { "<g {attributes}>{content}</g>\n" }

pub fn document(title: Str, view: Rect, content: Str) -> Text {
  heading: Html = "<title>{title}</title>"
  box = "{number(view.left)} {number(view.top)} {number(view.width())} {number(view.height())}"
  """
    <svg xmlns='http://www.w3.org/2000/svg' viewBox='{box}' fill-rule='evenodd' clip-rule='evenodd' stroke-linecap='round' stroke-linejoin='round'>
    {heading.xml()}
    {content}</svg>

    """
}
