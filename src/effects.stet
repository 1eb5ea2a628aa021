// Speech balloons, flying scraps and the camera.
import ./geometry { Point, Rect, point }
import ./lettering
import ./reel { Reel }
import ./shape { Shape, oval, polygon }
import ./svg { group, outline_data, pair }
import ./trace
import ./track { Cues, Motion, Track, during }
import ./workshop { line_color, outlined, view }

// `words` and `bubble` are drawn about the speaker's mouth.
pub data Balloon { words: Shape, bubble: Shape, mouth: Point, start: Int, end: Int }

// Returns a balloon's words and its bubble, whose middle is `offset` from the mouth.
pub fn speech(text: Str, size: F64, offset: Point) -> (Shape, Shape) {
  words = lettering.caption(text, size).shape()
  side = offset.perpendicular().normalize_or_zero() * size * 0.8
  tail = polygon([point(0, 0), offset + side, offset - side])
  (
    words.moved(offset),
    oval(offset, words.bounds().width() / 2 + size * 1.05, size * 1.45).plus(tail),
  )
}

pub fn Balloon.draw(self, reel: Reel) -> Text {
  var size = Track(0)
  size.move(@start, 160, 1, :overshoot)
  size.move(@end - 80, 80, 0, :steady)
  drawing = """
    <path d='{outline_data(trace.outline(@bubble))}' fill='#fff' {outlined}/>
    <path d='{outline_data(trace.outline(@words))}' fill='{line_color}'/>
    """

  placed = group("transform='translate({pair(@mouth)})'", reel.scaled(size, size, drawing))
  reel.shown(during(@start, @end), placed)
}

pub type Scrap = curl | feather | egg | drop(color: Text)

fn Scrap.drawing(self) -> Text {
  match self {
    :curl => "<path d='M-13 6Q-14-12 2-11Q14-8 9 3Q4 9-2 3Q4 2 3-3Q-5-8-5 8Z' fill='#767d81'/>"
    :feather => "<path d='M-17 5Q-6-13 17-6Q8 11-17 5ZM-22 8 6-3' fill='#fffdf7'/>"
    :egg => "<path d='M0-30Q22-28 24 6Q23 27 0 27Q-23 27-24 6Q-22-28 0-30Z' fill='#fffdf7' stroke-width='3.5'/>"
    :drop(color) => "<path d='M0-12Q15 8 0 9Q-15 8 0-12Z' fill='{color}'/>"
  }
}

pub data Flying { scrap: Scrap, at: Motion, spin: Track = Track(0), is_shown: Cues<Bool> }

pub fn Flying.new(scrap: Scrap, at: Point, start: Int) -> Flying {
  var is_shown = Cues(false)
  is_shown.set(start, true)
  Flying { scrap, at: Motion(at), is_shown }
}

// Rises by `height`, and then falls to a point.
pub fn Flying.toss(edit self, start: Int, duration: Int, height: F64, to: Point) {
  from = @at.at(start)
  @at.x.move(start, duration, to.x, :steady)
  @at.y.move(start, duration / 3, from.y - height, :slowing)
  @at.y.move(start + duration / 3, duration - duration / 3, to.y, :speeding)
  @spin.move(start, duration, @spin.at(start) + (to.x - from.x) * 5, :steady)
}

// Vanishes, and goes back to where it'll be needed next time around.
pub fn Flying.vanish(edit self, time: Int) {
  @is_shown.set(time, false)
  @at.jump(time + 2, @at.at(0))
  @spin.jump(time + 2, 0)
}

pub fn Flying.draw(self, reel: Reel) -> Text {
  drawing = group("stroke='{line_color}' stroke-width='2'", @scrap.drawing())
  reel.shown(@is_shown, reel.moved(@at, reel.turned(@spin, point(0, 0), drawing)))
}

pub data Camera { zoom: Track = Track(1), shift: Motion = Motion(point(0, 0)) }

// Moves in on a point, or as near to it as it can without seeing past the edge of the room.
pub fn Camera.frame(edit self, start: Int, duration: Int, subject: Point, zoom: F64) {
  half = point(view.width(), view.height()) / (2 * zoom)
  center = subject.max(point(view.left, view.top) + half).min(point(view.right, view.bottom) - half)
  @zoom.move(start, duration, zoom)
  @shift.move(start, duration, view.center() - center * zoom)
}

pub fn Camera.pull_back(edit self, start: Int, duration: Int) {
  @frame(start, duration, view.center(), 1)
}

pub fn Camera.film(self, reel: Reel, scene: Str) -> Text {
  "<clipPath id='view'>{svg.rect(view, "")}</clipPath>" + group(
    "id='camera' clip-path='url(#view)'",
    reel.moved(@shift, reel.scaled(@zoom, @zoom, scene)),
  )
}
