import ./presets { Preset }
import ./samples { AnyGait, gait_of }

test "a blend runs from the first gait to the target" (first: AnyGait, second: AnyGait) {
  (from, to) = (first.gait(), second.gait())
  expect blend(from, to, 0) == from
  whole = blend(from, to, 100)
  expect whole == to.shifted(whole.start(:left_hind) - to.start(:left_hind))
}

test "a gait that's blended with a shifted copy doesn't change" (
  sample: AnyGait,
  shift: i8,
  percent: Percent,
) {
  expect blend(sample.gait(), sample.gait().shifted(shift), percent) == sample.gait()
}

test "a clip goes the shorter way round the loop" {
  from = gait_of(20, [0, 18, 10, 8], [12; 4], stride: 1000)
  to = gait_of(40, [0, 12, 20, 32], [16; 4], stride: 2000)
  expect blend(from, to, 50) == gait_of(30, [0, 3, 15, 18], [15; 4], stride: 1500)
}

test "the fore legs keep alternating when each has half the loop to go" {
  uneven_trot = gait_of(18, [0, 8, 9, 1], [8; 4])
  halfway = blend(uneven_trot, Preset.pace.gait(), 50)
  expect halfway.lag(:left_fore, :right_fore) == 10
}

test "a blend is shifted as far as it's asked, or as near as its first gait's frames allow" (
  first: AnyGait,
  second: AnyGait,
  percent: Percent,
  frames: i8,
) {
  (from, to) = (first.gait(), second.gait())
  before = blend(from, to, percent)
  after = blend(shifted_under(from, before, frames), to, percent)
  miss = shorter_way(after.start(:left_hind) - before.start(:left_hind) - frames, before.frames)
  expect after == before.shifted(frames + miss)
  if from.frames >= before.frames { expect miss == 0 }
  expect miss.abs() * from.frames < before.frames
  if frames is -1 | 1 { expect miss * frames >= 0 }
}

test "a sound cow whose steps aren't quite even doesn't go lame on her way to a trot" {
  from = gait_of(32, [0, 8, 16, 24], [20, 21, 21, 21])
  expect name_of(from).soundness() == "with no limp"
  expect name_of(blend(from, Preset.trot.gait(), 84)).soundness() == "with no limp"
}
