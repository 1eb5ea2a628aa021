type Time = Int where 0 <= it <= 2000
data Move { start: Time, duration: Time, to: i8, ease: Ease }

test "a move starts where the track was, arrives on time and leaves the past alone" (
  moves: List<Move>,
) {
  var track = Track(0)
  for Move { start, duration, to, ease } in moves {
    before = copy track
    track.move(start, duration + 1, F64(to), ease)
    expect [0, start / 2, start].all(time => track.at(time).is_near(before.at(time), 1e-6))
    expect track.at(start + duration + 1) == F64(to) and track.at(9999) == F64(to)
    expect every at in 1..track.keys.size { track.keys[at - 1].time < track.keys[at].time }
  }
}

test "a route is followed at a steady speed" {
  var motion = Motion(point(0, 0))
  motion.follow(100, 400, [point(0, 0), point(30, 0), point(30, 10)])
  expect [100, 250, 400, 500].map(time => motion.at(time))
    == [point(0, 0), point(15, 0), point(30, 0), point(30, 10)]
}

expect [9, 10, 19, 20].map(time => during(10, 20).at(time)) == [false, true, true, false]
