// Writes tracks as SVG's own animation, which plays even in an <img>, with no script.
//
// Every animation goes through here and lasts for the whole loop, so they can't drift apart. Each
// is checked to end as it began, so that the loop has no join.
import ./geometry { Point }
import ./svg { number, pair }
import ./track { Cues, Key, Motion, Track }

// A viewer that can't animate shows the moment `poster`. A still has only that moment.
pub data Reel { length: Int, poster: Int, is_still: Bool }

// An attribute at the poster's moment, and the child element that animates it.
pub data Animated { attribute: Text, animation: Text }

fn Reel.animation(self, opening: Str, frames: [(Int, Text)]) -> Text {
  require frames[0].1 == frames[frames.size - 1].1, "an animation ends as it began"
  require frames[frames.size - 1].0 <= @length, "an animation ends inside the loop"

  if @is_still or frames.all(frame => frame.1 == frames[0].1) { return "" }

  times = frames.map(frame => number(F64(frame.0) / F64(@length), 6)).join(";")
  values = frames.map(frame => frame.1).join(";")
  "<{opening} dur='{@length}ms' repeatCount='indefinite' keyTimes='{times}' values='{values}'/>"
}

fn Reel.frames(self, keys: [Key], value: fn(Int) -> Text) -> List<(Int, Text)> {
  times = track.times_of(keys + [Key { time: @length, value: 0 }])
  values = times.map(time => value(time))
  var frames = List<(Int, Text)>()
  for at, time in times {
    is_between = 0 < at < times.size - 1
    if is_between and values[at - 1] == values[at] and values[at] == values[at + 1] { continue }

    // Both sides of a jump get the same time, so that no frame can catch it halfway.
    is_jump = is_between and times[at + 1] == time + 1
    frames.push((if is_jump { time + 1 } else { time }, values[at]))
  }

  frames
}

// Animates an attribute whose value changes between the times of `keys`. The numbers in it have to
// go straight from each key to the next, or a still won't match. `Track.sampled` makes them do so.
pub fn Reel.smooth(self, name: Str, keys: [Key], value: fn(Int) -> Text) -> Animated {
  Animated {
    attribute: "{name}='{value(@poster)}'",
    animation: @animation("animate attributeName='{name}'", @frames(keys, value)),
  }
}

pub fn Reel.tracked(self, name: Str, track: Track, places: Int = 1) -> Animated {
  @smooth(name, track.keys, time => number(track.at(time), places))
}

pub fn Reel.stepped<T: Copy>(self, name: Str, cues: Cues<T>, value: fn(T) -> Text) -> Animated {
  var frames = cues.changes.map(change => (change.0, value(change.1)))
  frames.dedup_by(frame => frame.1)
  Animated {
    attribute: "{name}='{value(cues.at(@poster))}'",
    animation: @animation("animate attributeName='{name}' calcMode='discrete'", frames),
  }
}

pub fn Animated.element(self, tag: Str, attributes: Str) -> Text {
  "<{tag} {attributes} {@attribute}>{@animation}</{tag}>\n"
}

pub fn Animated.around(self, content: Str) -> Text { svg.group(@attribute, @animation + content) }

pub fn Reel.transform(self, kind: Str, keys: [Key], value: fn(Int) -> Text) -> Animated {
  opening = "animateTransform attributeName='transform' type='{kind}'"
  Animated {
    attribute: "transform='{kind}({value(@poster)})'",
    animation: @animation(opening, @frames(keys, value)),
  }
}

pub fn Reel.moved(self, motion: Motion, content: Str) -> Text {
  @transform("translate", motion.keys(), time => pair(motion.at(time))).around(content)
}

pub fn Reel.turned(self, degrees: Track, pivot: Point, content: Str) -> Text {
  @transform("rotate", degrees.keys, time => "{number(degrees.at(time))} {pair(pivot)}")
    .around(content)
}

pub fn Reel.scaled(self, x: Track, y: Track, content: Str) -> Text {
  @transform("scale", x.keys + y.keys, time => "{number(x.at(time), 3)} {number(y.at(time), 3)}")
    .around(content)
}

pub fn Reel.faded(self, opacity: Track, content: Str) -> Text {
  @tracked("opacity", opacity, 2).around(content)
}

pub fn Reel.shown_if<T: Copy>(self, cues: Cues<T>, is_shown: fn(T) -> Bool, content: Str) -> Text {
  @stepped("display", cues, value => if is_shown(value) { "inline" } else { "none" })
    .around(content)
}

pub fn Reel.shown(self, cues: Cues<Bool>, content: Str) -> Text {
  @shown_if(cues, is_on => is_on, content)
}
