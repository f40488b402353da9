import ./naming { name_of }
import ./presets { Preset }
import ./samples { AnyGait, gait_of }

const walk = Preset.walk.gait()

test "a clip that runs past the end of the cycle goes on at its beginning" {
  gait = gait_of(8, [6, 0, 0, 0], [4, 1, 1, 2])
  expect List.filled_by(8, frame => Leg.all.count(leg => gait.is_planted(leg, frame)))
    == [4, 2, 0, 0, 0, 0, 1, 1]
  expect gait.is_planted(:left_hind, -1) and not gait.is_planted(:left_hind, 10)
}

test "a clip moves round the loop either way" {
  expect walk.with_clip_moved(:left_hind, -3).clips.left_hind == Clip { start: 29, planted: 21 }
  expect walk.with_clip_moved(:right_fore, 42).clips.right_fore == Clip { start: 2, planted: 21 }
  expect walk.shifted(10) == gait_of(32, [10, 18, 26, 2], [21; 4], stride: 1500)
}

test "either end of a clip moves alone, and stops a frame short of the other" {
  expect walk.with_lift_moved(:left_fore, 2).clips.left_fore == Clip { start: 8, planted: 23 }
  expect walk.with_lift_moved(:left_fore, 99).clips.left_fore == Clip { start: 8, planted: 31 }
  expect walk.with_lift_moved(:left_fore, -99).clips.left_fore == Clip { start: 8, planted: 1 }
  expect walk.with_landing_moved(:left_fore, 2).clips.left_fore == Clip { start: 10, planted: 19 }
  expect walk.with_landing_moved(:left_fore, 99).clips.left_fore == Clip { start: 28, planted: 1 }
  expect walk.with_landing_moved(:left_fore, -99).clips.left_fore == Clip { start: 30, planted: 31 }
}

expect walk.shifted(4).retimed(16) == gait_of(16, [2, 6, 10, 14], [11; 4], stride: 1500)

test "any gait can be retimed, and its own length changes nothing" (
  sample: AnyGait,
  frames: Frames,
) {
  gait = sample.gait()
  expect gait.retimed(frames).frames == frames
  expect gait.retimed(gait.frames) == gait
}

test "a shift makes no difference to the rhythm that retiming gives" (
  sample: AnyGait,
  amount: i8,
  frames: Frames,
) {
  gait = sample.gait()
  expect gait.shifted(amount).retimed(frames).rhythm() == gait.retimed(frames).rhythm()
}

test "each preset has the same limps in a cycle of any length" {
  gait = each(Preset.all).gait()
  for frames in min_frames..=max_frames {
    expect name_of(gait.retimed(frames)).limps() == name_of(gait).limps()
  }
}
