import ./presets { Preset }
import ./samples { AnyGait, gait_of }
import ./walk { Walk }

// A time in a transition, counted in cycles: `part / whole` of them since frame 0.
data Time { part: Int, whole: Int }

fn Time.is_after(self, other: Time) -> Bool { @part * other.whole > other.part * @whole }

// A plain model of one lap. Each stride's clip is laid down as nearly as it can be a cycle after
// the last one, and the hoof is down on each frame whose middle is inside a clip.
fn frames_down(gaits: [Gait], leg: Leg) -> List<Bool> {
  var middles = List<Time>()
  for cycle in -4..gaits.size + 5 {
    frames = gaits[cycle.floor_mod(gaits.size)].frames
    for frame in 0..frames {
      middles.push(Time { part: 2 * (cycle * frames + frame) + 1, whole: 2 * frames })
    }
  }

  var is_down = List.filled(middles.size, false)
  var last_landing = -3.0 + F64(gaits[0].start(leg)) / F64(gaits[0].frames)
  for stride in -2..gaits.size + 2 {
    gait = gaits[stride.floor_mod(gaits.size)]
    phase = F64(gait.start(leg)) / F64(gait.frames)
    cycle = (last_landing + 1.0 - phase).round()
    last_landing = cycle + phase
    start = Time {
      part: cycle.to_int_clamped() * gait.frames + gait.start(leg),
      whole: gait.frames,
    }

    end = Time { ..start, part: start.part + gait.planted(leg) }
    lands = middles.partition_point(middle => not middle.is_after(start))
    lifts = middles.partition_point(middle => not middle.is_after(end))
    for frame in lands..lifts { is_down[frame] = true }

    // However short a clip or the gap before it, the hoof is seen to land.
    is_down[lands - 1] = false
    is_down[lands] = true
  }

  first = middles.count(middle => middle.part < 0)
  is_down[first..first + gaits.sum(gait => gait.frames)]
}

fn follows_the_model(walk: Walk, leg: Leg) -> Bool {
  List.filled_by(walk.route.frames, frame => walk.hoof(leg, frame).is_planted())
    == frames_down(walk.route.gaits, leg)
}

test "in a transition, a hoof is down just when a stride's clip covers the frame" (
  from: AnyGait,
  to: AnyGait,
) {
  walk = Walk.transition(from.gait(), to.gait())
  for leg in Leg.all { expect follows_the_model(walk, leg) }
}

test "a transition follows its clips between any presets, and with the most extreme clips" {
  extremes = [gait_of(8, [7, 0, 4, 3], [1, 7, 7, 1]), gait_of(64, [0, 63, 31, 1], [1, 63, 63, 1])]
  gaits = Preset.all.map(preset => preset.gait()) + extremes
  walk = Walk.transition(each(gaits), each(gaits))
  for leg in Leg.all { expect follows_the_model(walk, leg) }
}

// On how many frames of a cycle the hoof is down or up against that stride's own clip.
fn frames_off(walk: Walk, leg: Leg, cycle: Int) -> Int {
  gait = walk.route.gait_in(cycle)
  first = walk.route.first_frame(cycle)
  var count = 0
  for frame in 0..gait.frames {
    if walk.hoof(leg, first + frame).is_planted() != gait.is_planted(leg, frame) { count += 1 }
  }

  count
}

fn frames_off_by_leg_and_cycle(from: Preset, to: Preset) -> List<Int> {
  walk = Walk.transition(from.gait(), to.gait())
  Leg.all.flat_map(leg => List.filled_by(16, cycle => frames_off(walk, leg, cycle)))
}

test "hooves stray from their stride's clips as far as README.md says" {
  walk_to_trot = frames_off_by_leg_and_cycle(:walk, :trot)
  expect (walk_to_trot.sum(), walk_to_trot.max()) == (14, some(2))
  all = Preset.all.flat_map(
    from => Preset.all.flat_map(to => frames_off_by_leg_and_cycle(from, to))
  )
  expect all.max() == 7
}

test "no hoof strays from its clip once she has settled" (from: AnyGait, to: AnyGait, leg: Leg) {
  walk = Walk.transition(from.gait(), to.gait())
  for cycle in [0, 8, 15] { expect frames_off(walk, leg, cycle) == 0 }
}

// Whether the hoof is under its hip or shoulder halfway through each of its times on the ground.
fn steps_are_centered(walk: Walk, leg: Leg) -> Bool {
  for lands in 0..walk.route.frames {
    if walk.hoof(leg, lands - 1).is_planted() or not walk.hoof(leg, lands).is_planted() { continue }
    var last = lands
    while walk.hoof(leg, last + 1).is_planted() { last += 1 }

    middle = (walk.pose(lands).body + walk.pose(last).body).floor_div(2)
    if walk.hoof(leg, lands).x != middle + leg.ahead { return false }
  }

  true
}

test "a transition's steps are centered" (from: AnyGait, to: AnyGait, leg: Leg) {
  expect steps_are_centered(Walk.transition(from.gait(), to.gait()), leg)
}

test "a step that's cut short to leave a frame in the air is still centered" {
  from = gait_of(8, [0; 4], [1, 7, 1, 1], stride: 400)
  to = gait_of(15, [0, 2, 0, 0], [1, 13, 1, 1], stride: 400)
  expect steps_are_centered(Walk.transition(from, to), :left_fore)
}
