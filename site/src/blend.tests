import ./presets { Preset }
import ./samples { AnyGait, gait_of }

test "a blend runs from the first gait to the target" (first: AnyGait, second: AnyGait) {
  (from, to) = (first.gait(), second.gait())
  expect blend(from, to, 0) == from
  whole = blend(from, to, 100)
  expect whole == to.shifted(whole.start(:left_hind) - to.start(:left_hind))
}

test "a gait that's blended with a shifted copy doesn't change" (
  sample: AnyGait,
  shift: i8,
  percent: Percent,
) {
  expect blend(sample.gait(), sample.gait().shifted(shift), percent) == sample.gait()
}

test "a clip goes the shorter way round the loop" {
  from = gait_of(20, [0, 18, 10, 8], [12; 4], stride: 1000)
  to = gait_of(40, [0, 12, 20, 32], [16; 4], stride: 2000)
  expect blend(from, to, 50) == gait_of(30, [0, 3, 15, 18], [15; 4], stride: 1500)
}

test "where both ways are as short, a clip moves earlier" {
  (pace, trot) = (Preset.pace.gait(), Preset.trot.gait())
  expect name_of(blend(pace, trot, 50)).title() == "Diagonal amble"
  expect name_of(blend(trot, pace, 50)).title() == "Amble"
}

test "the fore legs keep alternating when each has half the loop to go" {
  uneven_trot = gait_of(18, [0, 8, 9, 1], [8; 4])
  halfway = blend(uneven_trot, Preset.pace.gait(), 50)
  expect halfway.lag(:left_fore, :right_fore) == 10
}

test "a blend is shifted as far as it's asked, or as near as its first gait's frames allow" (
  first: AnyGait,
  second: AnyGait,
  percent: Percent,
  frames: i8,
) {
  (from, to) = (first.gait(), second.gait())
  before = blend(from, to, percent)
  after = blend(shifted_under(from, before, frames), to, percent)
  miss = shorter_way(after.start(:left_hind) - before.start(:left_hind) - frames, before.frames)
  expect after == before.shifted(frames + miss)
  if from.frames >= before.frames { expect miss == 0 }
  expect miss.abs() * from.frames < before.frames
  if frames is -1 | 1 { expect miss * frames >= 0 }
}

test "a sound cow whose steps aren't quite even doesn't go lame on her way to a trot" {
  from = gait_of(32, [0, 8, 16, 24], [20, 21, 21, 21])
  expect name_of(from).soundness() == "with no limp"
  expect name_of(blend(from, Preset.trot.gait(), 84)).soundness() == "with no limp"
}

test "a limp fades once on the way to any sound preset, and doesn't come back" {
  from = each(Preset.hind_limp, Preset.fore_limp).gait()
  to = each(Preset.all.filter(preset => name_of(preset.gait()).limps().is_empty())).gait()

  // Each preset's limp is 11.1% of its cycle, and 5% is left of that 55% of the way along.
  for percent in 0..=100 {
    expect name_of(blend(from, to, percent)).limps()
      == if percent <= 55 { name_of(from).limps() } else { [] }
  }
}

test "a blend's clips are as long as its two gaits call for, to within two frames" (
  first: AnyGait,
  second: AnyGait,
  percent: Percent,
  leg: Leg,
) {
  (from, to) = (first.gait(), second.gait())
  mixed = blend(from, to, percent)
  share = (
    F64((100 - percent) * from.planted(leg)) / F64(from.frames)
      + F64(percent * to.planted(leg)) / F64(to.frames)
  ) / 100.0
  expect F64(mixed.planted(leg)).is_near(share * F64(mixed.frames), 2.0)
}
