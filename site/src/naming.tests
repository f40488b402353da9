import ./gait { Frames }
import ./presets { Preset }
import ./samples { AnyGait, gait_of }

fn title(starts: [Int], planted: Int) -> Text { name_of(gait_of(50, starts, [planted; 4])).title() }

fn soundness(planted: [Int]) -> Text { name_of(gait_of(50, [0, 12, 25, 37], planted)).soundness() }

test "each preset is what its label says" {
  names = Preset.all.map(preset => name_of(preset.gait()))
  expect names.map(name => "{name.title()} {name.soundness()}") == [
    "Walk with no limp",
    "Walk with a slight limp on the left hind",
    "Walk with a slight limp on the right fore",
    "Amble with no limp",
    "Trot with no limp",
    "Pace with no limp",
    "Canter, right lead with no limp",
    "Transverse gallop, right lead with no limp",
    "Bound with no limp",
  ]
}

test "each pattern that has no preset is given its name" {
  expect title([0, 37, 25, 12], 30) == "Diagonal walk"
  expect title([0, 37, 25, 12], 20) == "Diagonal amble"
  expect title([12, 24, 0, 12], 18) == "Canter, left lead"
  expect title([7, 28, 0, 18], 14) == "Transverse gallop, left lead"
  expect title([0, 30, 7, 23], 12) == "Rotary gallop, left lead"
  expect title([0, 20, 1, 28], 12) == "Half bound, right lead"
  expect title([0, 49, 1, 2], 20) == "Pronk"
  expect title([0, 12, 10, 37], 33) == "Irregular"
  expect title([0, 25, 10, 25], 12) == "Irregular"
  expect title([0, 49, 25, 30], 33) == "Irregular"
}

test "a gait's name changes at each border between two patterns" {
  expect title([0, 21, 25, 46], 30) == "Trot" and title([0, 20, 25, 45], 30) == "Walk"
  expect title([0, 46, 25, 21], 30) == "Pace" and title([0, 45, 25, 20], 30) == "Diagonal walk"
  expect title([0, 12, 25, 37], 25) == "Walk" and title([0, 12, 25, 37], 24) == "Amble"
  expect title([0, 12, 18, 37], 33) == "Walk" and title([0, 12, 17, 37], 33) == "Irregular"
}

fn pattern_of(frames: Frames, starts: [Int], planted: [Int]) -> Pattern {
  name_of(gait_of(frames, starts, planted)).pattern
}

// Each border is followed by the nearest that any cycle comes to it on its other side.
test pattern_of {
  25, [0, 10, 12, 23], [15; 4]          => :trot  // The diagonals are 8% apart.
  62, [0, 26, 31, 57], [40; 4]          => :walk  // 8.06%
  25, [0, 6, 9, 19], [16; 4]            => :walk  // The hinds are 36% apart.
  64, [0, 16, 23, 48], [40; 4]          => :irregular  // 35.94%
  64, [0, 16, 32, 39], [40; 4]          => :irregular  // The fores are that close.
  25, [0, 1, 1, 2], [9; 4]              => :pronk  // The first and the last to land are 8% apart.
  62, [0, 2, 2, 5], [20; 4]             => :bound  // 8.06%
  64, [0, 16, 32, 48], [32; 4]          => :walk  // The hooves are down for 50% of the time.
  64, [0, 16, 32, 48], [32, 32, 32, 31] => :amble  // 49.61%
}

fn severity_if_spared(spared: Int, frames: Frames) -> Severity? {
  name_of(gait_of(frames, [0, 2, 4, 6], [3, 3, 3 + spared, 3])).hind_limp?.severity
}

// No cycle comes nearer than these to each border, on either side.
test severity_if_spared {
  3, 61  => none     // 4.92%
  3, 60  => :slight  // 5%
  7, 54  => :slight  // 12.96%
  3, 23  => :marked  // 13.04%
  9, 41  => :marked  // 21.95%
  11, 50 => :severe  // 22%
}

test "a limp is graded by how much sooner the hoof comes up" {
  expect soundness([31, 33, 33, 33]) == "with no limp"
  expect soundness([40, 30, 40, 30]) == "with no limp"
  expect soundness([30, 33, 33, 33]) == "with a slight limp on the left hind"
  expect soundness([33, 33, 26, 33]) == "with a marked limp on the right hind"
  expect soundness([27, 22, 33, 33])
    == "with a slight limp on the left hind and a severe limp on the left fore"
}

test "a gait's mirror image has the same limps on the other side" (sample: AnyGait) {
  gait = sample.gait()
  across = [Leg.right_hind, Leg.right_fore, Leg.left_hind, Leg.left_fore]
  mirrored =
    gait_of(gait.frames, across.map(leg => gait.start(leg)), across.map(leg => gait.planted(leg)))
  expect name_of(mirrored).limps()
    == name_of(gait).limps().map(limp => Limp { ..limp, leg: across[Int(limp.leg)] })
}

expect beats_of(Preset.canter.gait().shifted(13))
  == [[:left_hind], [:left_fore, :right_hind], [:right_fore]]
