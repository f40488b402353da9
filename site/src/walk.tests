import ./presets { Preset }
import ./samples { AnyGait, gait_of }

// The body moves 100 mm a frame. The left hind is down on frames 8, 9, 0, 1, 2, 3 and 4.
const steady = Walk.steady(gait_of(10, [8, 0, 3, 5], [7; 4], stride: 1000))

test "a hoof stands under its hip at mid stance, and swings a stride forward" {
  hooves = List.filled_by(10, frame => steady.hoof(:left_hind, frame))
  expect hooves.map(hoof => hoof.x) == [-460, -460, -460, -460, -460, -304, 40, 383, 540, 540]
  expect hooves.map(hoof => hoof.height) == [0, 0, 0, 0, 0, 48, 65, 48, 0, 0]
  expect steady.pose(1).body == 100 and steady.pose(-25).body == -2500
}

test "a print appears as its hoof lands, and no sooner" {
  expect steady.prints(7, -1500).filter(print => print.leg == :left_hind).map(print => print.x)
    == [-460, -1460]
  expect steady.prints(8, -1400).filter(print => print.leg == :left_hind).map(print => print.x)
    == [540, -460]
}

test "each cycle repeats the last a stride farther on" (sample: AnyGait, leg: Leg, frame: i16) {
  gait = sample.gait()
  walk = Walk.steady(gait)
  hoof = walk.hoof(leg, frame)
  expect walk.hoof(leg, frame + gait.frames) == Hoof { ..hoof, x: hoof.x + gait.stride }
  expect walk.pose(frame + gait.frames).body == walk.pose(frame).body + gait.stride
}

test "no hoof goes backward or underground" (sample: AnyGait, leg: Leg, frame: i16) {
  walk = Walk.steady(sample.gait())
  expect walk.hoof(leg, frame).x <= walk.hoof(leg, Int(frame) + 1).x
  expect walk.hoof(leg, frame).height >= 0
}

test "the support doesn't cross itself when a hind hoof is ahead of its fore" {
  walk = Walk.steady(gait_of(10, [0, 2, 5, 7], [9; 4], stride: 2000))
  expect walk.pose(0).support() == [:left_fore, :left_hind, :right_fore, :right_hind]
}

test "a transition from a gait to itself is the steady walk" (sample: AnyGait, frame: i16) {
  gait = sample.gait()
  expect Walk.transition(gait, gait).pose(frame) == Walk.steady(gait).pose(frame)
}

test "in a transition, a leg takes one step for each cycle and keeps up" (
  from: AnyGait,
  to: AnyGait,
  leg: Leg,
) {
  walk = Walk.transition(from.gait(), to.gait())
  var landings = 0
  for frame in 0..walk.route.frames {
    (before, hoof) = (walk.hoof(leg, frame - 1), walk.hoof(leg, frame))
    if hoof.is_planted() and not before.is_planted() { landings += 1 }
    expect before.x <= hoof.x
    expect (hoof.x - leg.ahead - walk.route.body_at(frame)).abs() <= max(from.stride, to.stride)
  }

  expect landings == transition_percents.size
}

test "in a transition, the body covers each stride evenly and never jumps" (
  from: AnyGait,
  to: AnyGait,
  cycle: i8,
) {
  route = Walk.transition(from.gait(), to.gait()).route
  (gait, first) = (route.gait_in(cycle), route.first_frame(cycle))
  for frame in 0..=gait.frames {
    expect route.body_at(first + frame) - route.body_at(first) == frame * gait.stride / gait.frames
  }
}

// This is what lets an exported transition be cut between the two gaits' exported loops.
test "a transition begins in one gait's pose and arrives in the other's" (
  first: AnyGait,
  to: Preset,
) {
  from = first.gait()
  walk = Walk.transition(from, to.gait())
  expect walk.pose(0) == Walk.steady(from).pose(0)
  arrival = walk.pose(walk.route.first_frame(one_way_cycles))
  expect arrival.moved_to(0) == Walk.steady(blend(from, to.gait(), 100)).pose(0)
}
