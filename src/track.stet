// Values that change over the loop. Times are in milliseconds from its start.
import ./geometry { Point, mix, point }

pub data Key { time: Int, value: F64 }

// In order, and each only once.
pub fn times_of(keys: [Key]) -> List<Int> {
  var times = keys.map(key => key.time)
  times.sort()
  times.dedup()
  times
}

pub type Ease = steady | speeding | slowing | smooth | overshoot

fn Ease.of(self, part: F64) -> F64 {
  left = 1 - part
  match self {
    :steady => part
    :speeding => part * part
    :slowing => 1 - left * left
    :smooth => part * part * (3 - 2 * part)
    :overshoot => 1 - left * left * (3.2 * left - 2.2)
  }
}

// A curve is stored as straight pieces of about this many milliseconds.
const piece = 40

// A number that goes in a straight line from each key to the next, and then stays put.
pub type Track { pub readonly keys: List<Key> }

pub fn Track.new(value: F64) -> Track { Track { keys: [Key { time: 0, value }] } }

// Has `value` at the time of each of `keys`, and goes straight from each to the next, as an SVG
// animation does.
pub fn Track.sampled(keys: [Key], value: fn(Int) -> F64) -> Track {
  Track { keys: times_of(keys).map(time => Key { time, value: value(time) }) }
}

pub fn Track.at(self, time: Int) -> F64 {
  require time >= 0

  next = @keys.partition_point(key => key.time <= time)
  before = @keys[next - 1]
  after = @keys.get(next) else return before.value
  mix(before.value, after.value, F64(time - before.time) / F64(after.time - before.time))
}

// Moves from wherever it is at `start`. This replaces anything that was planned for later.
pub fn Track.move(edit self, start: Int, duration: Int, to: F64, ease: Ease = :smooth) {
  require start >= 0 and duration >= 1

  from = @at(start)
  @keys.truncate(@keys.partition_point(key => key.time < start))
  @keys.push(Key { time: start, value: from })

  steps = if ease is :steady or from == to { 1 } else { duration.ceil_div(piece) }
  for step in 1..steps {
    value = mix(from, to, ease.of(F64(step) / F64(steps)))
    @keys.push(Key { time: start + duration * step / steps, value })
  }

  @keys.push(Key { time: start + duration, value: to })
}

// Has the new value at `time`, with nothing in between.
pub fn Track.jump(edit self, time: Int, to: F64) { @move(time - 1, 1, to) }

// Goes to `peak` and back.
pub fn Track.pulse(edit self, start: Int, duration: Int, peak: F64) {
  rest = @at(start)
  @move(start, duration / 2, peak, :slowing)
  @move(start + duration / 2, duration - duration / 2, rest, :speeding)
}

// Visits each of `values` in turn, in equal shares of the time.
pub fn Track.visit(edit self, start: Int, duration: Int, values: [F64], ease: Ease = :smooth) {
  for at, value in values {
    from = duration * at / values.size
    @move(start + from, duration * (at + 1) / values.size - from, value, ease)
  }
}

// Swings between two values, about once each `beat`, and ends at `rest`.
pub fn Track.shake(edit self, start: Int, duration: Int, beat: Int, ends: [F64; 2], rest: F64 = 0) {
  swings = List.filled_by(duration / beat, number => ends[number % 2])
  @visit(start, duration, swings + [rest], if beat > 110 { :smooth } else { :steady })
}

// A point that moves.
pub data Motion { x: Track, y: Track }

pub fn Motion.new(at: Point) -> Motion { Motion { x: Track(at.x), y: Track(at.y) } }
pub fn Motion.at(self, time: Int) -> Point { point(@x.at(time), @y.at(time)) }
pub fn Motion.keys(self) -> List<Key> { @x.keys + @y.keys }

pub fn Motion.move(edit self, start: Int, duration: Int, to: Point, ease: Ease = :smooth) {
  @x.move(start, duration, to.x, ease)
  @y.move(start, duration, to.y, ease)
}

pub fn Motion.jump(edit self, time: Int, to: Point) { @move(time - 1, 1, to) }

// Goes along a line at a steady speed, from its first point, where it should already be.
pub fn Motion.follow(edit self, start: Int, duration: Int, route: [Point]) {
  total = geometry.length(route)
  var reached = start
  for count in 2..=route.size {
    part = geometry.length(route[..count]) / total
    due = start + (F64(duration) * part).round().to_int_clamped(0, duration)
    if due > reached { @move(reached, due - reached, route[count - 1], :steady) }
    reached = due
  }
}

// A choice that changes at once, such as a duck's expression.
pub type Cues<T> { pub readonly changes: List<(Int, T)> }

pub fn Cues.new<T>(take first: T) -> Cues<T> { Cues { changes: [(0, first)] } }

pub fn Cues.at<T: Copy>(self, time: Int) -> T {
  require time >= 0

  @changes[@changes.partition_point(change => change.0 <= time) - 1].1
}

// This replaces anything that was planned for later.
pub fn Cues.set<T>(edit self, time: Int, take value: T) {
  @changes.truncate(@changes.partition_point(change => change.0 < time))
  @changes.push((time, value))
}

// True from `start` until `end`.
pub fn during(start: Int, end: Int) -> Cues<Bool> {
  claim every time: Int {
    if time >= 0 { result.at(time) == (start <= time < end) }
  }

  var cues = Cues(false)
  cues.set(start, true)
  cues.set(end, false)
  cues
}
