import ./samples { AnyGait, gait_of }

// The body moves 100 mm a frame. The left hind is down on frames 8, 9, 0, 1, 2, 3 and 4.
const steady = Walk.steady(gait_of(10, [8, 0, 3, 5], [7; 4], stride: 1000))

test "a hoof stands under its hip at mid stance, and swings a stride forward" {
  hooves = List.filled_by(10, frame => steady.hoof(:left_hind, frame))
  expect hooves.map(hoof => hoof.x) == [-460, -460, -460, -460, -460, -304, 40, 383, 540, 540]
  expect hooves.map(hoof => hoof.height) == [0, 0, 0, 0, 0, 48, 65, 48, 0, 0]
  expect steady.pose(1).body == 100 and steady.pose(-25).body == -2500
}

test "a print appears as its hoof lands, and no sooner" {
  expect steady.prints(7, -1500).filter(print => print.leg == :left_hind).map(print => print.x)
    == [-460, -1460]
  expect steady.prints(8, -1400).filter(print => print.leg == :left_hind).map(print => print.x)
    == [540, -460]
}

test "each cycle repeats the last a stride farther on" (sample: AnyGait, leg: Leg, frame: i16) {
  gait = sample.gait()
  walk = Walk.steady(gait)
  hoof = walk.hoof(leg, frame)
  expect walk.hoof(leg, frame + gait.frames) == Hoof { ..hoof, x: hoof.x + gait.stride }
  expect walk.pose(frame + gait.frames).body == walk.pose(frame).body + gait.stride
}

test "no hoof goes backward or underground" (sample: AnyGait, leg: Leg, frame: i16) {
  walk = Walk.steady(sample.gait())
  expect walk.hoof(leg, frame).x <= walk.hoof(leg, Int(frame) + 1).x
  expect walk.hoof(leg, frame).height >= 0
}

test "the support doesn't cross itself when a hind hoof is ahead of its fore" {
  walk = Walk.steady(gait_of(10, [0, 2, 5, 7], [9; 4], stride: 2000))
  expect walk.pose(0).support() == [:left_fore, :left_hind, :right_fore, :right_hind]
}
