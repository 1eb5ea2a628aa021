import sim
import tasks

const moving = Reel { length: 1000, poster: 150, is_still: false }

fn rise_and_snap_back() -> Track {
  var track = Track(0)
  track.move(100, 100, 8, :steady)
  track.jump(500, 0)
  track
}

test "an animation covers the whole loop, and a jump takes no time" {
  animated = moving.tracked("x", rise_and_snap_back())
  expect animated.attribute == "x='4'"
  expect animated.animation
    == "<animate attributeName='x' dur='1000ms' repeatCount='indefinite' keyTimes='0;0.1;0.2;0.5;0.5;1' values='0;0;8;8;0;0'/>"
}

test "a still has the poster's values and no animation" {
  still = Reel { ..moving, is_still: true }
  expect still.tracked("x", rise_and_snap_back()) == Animated { attribute: "x='4'", animation: "" }
  expect still.shown(track.during(100, 200), "") == "<g display='inline'></g>\n"
}

test "an animation that would jump at the join is refused" {
  sim.allow_panics(1)
  var stray = Track(0)
  stray.move(100, 100, 8)
  expect tasks.isolated(() => moving.tracked("x", stray)) fails _
}
