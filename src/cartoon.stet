// Puts the whole picture together, from back to front.
import ./lino
import ./reel { Reel }
import ./sign
import ./story { Story }
import ./svg
import ./workshop

fn draw(name: Str, story: Story, reel: Reel) -> Text {
  colors = story.design.colors
  inks = sign.layers(story.block, colors)
  layers = [
    workshop.wall(colors),
    story.printmaker.draw_body(reel, colors.deep),
    workshop.furniture(colors),
    lino.draw(reel, story.block, story.coats, colors, story.renewed_at),
    svg.group("id='flattened'", story.duck.draw_flattened(reel, colors)),
    story.sheet.draw(reel, inks, svg.group("id='guest'", story.guest.draw(reel, colors))),
    svg.group("id='lump'", story.duck.draw_lump(reel)),
    story.printmaker.draw_arm(reel, colors),
    svg.group("id='duck'", story.duck.draw(reel, colors)),
    svg.group("id='scraps'", story.scraps.map(scrap => scrap.draw(reel)).join("")),
    svg.group("id='balloons'", story.balloons.map(balloon => balloon.draw(reel)).join("")),
  ]

  definitions = "<defs>{sign.definitions(story.block, inks)}{lino.definitions(story.design, story.home())}</defs>\n"
  svg.document(name, workshop.view, definitions + story.camera.film(reel, layers.join("")))
}

pub fn moving(name: Str, story: Story) -> Text {
  draw(name, story, Reel { length: story.length(), poster: story.poster, is_still: false })
}

// One frame. A time past the end of the loop is in a later time around.
pub fn still(name: Str, story: Story, time: Int) -> Text {
  length = story.length()
  draw(name, story, Reel { length, poster: time.floor_mod(length), is_still: true })
}
