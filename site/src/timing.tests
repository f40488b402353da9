import ./samples { AnyGait, gait_of, stances }
import ./stretch { Motion }

// The left hind's frames in a stride that lies between two others.
fn stride_between(before: Gait, motion: Motion, gait: Gait, after: Gait) -> Text {
  now = Stretch { part: 0, motion, gait }
  (last, next) = (Stretch { ..now, gait: before }, Stretch { ..now, gait: after })
  stances(List.filled_by(gait.frames, at => is_down(last, now, next, :left_hind, at)))
}

fn clip(start: Int, planted: Int) -> Gait { gait_of(10, [start; 4], [planted; 4]) }

// A stride of one gait, and then one of another.
fn seam(first: Gait, second: Gait) -> Text {
  earlier = stride_between(first, :steady, first, second)
  "{earlier}|{stride_between(first, :changing, second, second)}"
}

fn alone(motion: Motion, gait: Gait) -> Text { stride_between(gait, motion, gait, gait) }

test "each stride keeps its own clip where the two meet cleanly" {
  expect seam(clip(6, 6), clip(7, 6)) == "##....####|###....###"
  expect seam(clip(6, 6), clip(3, 6)) == "##....####|...######."
}

test "a hoof doesn't stutter as a clip's end, or its start, goes off the end of the loop" {
  expect seam(clip(3, 6), clip(5, 6)) == "...######.|.....#####"
  expect seam(clip(9, 6), clip(1, 6)) == "#####.....|.######..."
}

test "no step is missed as a clip comes back round the loop" {
  expect seam(clip(1, 6), clip(9, 6)) == ".######...|#####....#"
  expect seam(clip(1, 2), clip(7, 2)) == ".##.......|##.....##."
  expect seam(clip(2, 9), clip(0, 9)) == "#.#######.|#########."
  expect seam(clip(1, 9), clip(9, 9)) == ".########.|########.#"
}

test "a stance of one frame stays down for two, and a swing of one lifts a frame sooner" {
  expect seam(clip(9, 4), clip(5, 4)) == "###......#|#....####."
  expect seam(clip(4, 5), clip(0, 5)) == "....####..|#####....."
  expect seam(clip(4, 6), clip(1, 6)) == "....#####.|.######..."
  expect seam(clip(3, 7), clip(9, 4)) == "...#####..|###......#"
}

test "a clip that's itself down or up for one frame is followed where two strides meet" {
  expect seam(clip(9, 1), clip(5, 4)) == ".........#|.....####."
  expect seam(clip(1, 9), clip(1, 6)) == ".#########|.######..."
}

test "a swing that a stand cuts short is taken only if half of it is left" {
  expect alone(:starting, clip(2, 6)) == "..######.."
    and alone(:starting, clip(1, 6)) == "#######..."
  expect alone(:stopping, clip(2, 6)) == "..######.."
    and alone(:stopping, clip(3, 6)) == "...#######"
}

test "starting and stopping lift each hoof, and only when its clip does" (
  sample: AnyGait,
  leg: Leg,
) {
  gait = sample.gait()
  for motion in [Motion.starting, Motion.stopping] {
    now = Stretch { part: 0, motion, gait }
    up = List.filled_by(gait.frames, at => at).filter(at => not is_down(now, now, now, leg, at))
    expect not up.is_empty() and not up.any(at => gait.is_planted(leg, at))
  }
}
