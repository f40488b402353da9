// Gaits to start from, and to blend toward.
import ./gait { Clip, Frames, Gait, Stride }
import ./legs { each_leg }

// `starts` and `planted` list the left hind, left fore, right hind and right fore.
pub table Preset | label: Str | frames: Frames | stride: Stride | starts: [Int; 4]
    | planted: [Int; 4] {
  walk      | "Walk"      | 32 | 1500 | [0, 8, 16, 24] | [21, 21, 21, 21]
  hind_limp | "Hind limp" | 36 | 1300 | [0, 9, 17, 27] | [22, 25, 26, 25]
  fore_limp | "Fore limp" | 36 | 1300 | [0, 8, 18, 28] | [25, 26, 25, 22]
  amble     | "Amble"     | 20 | 1800 | [0, 5, 10, 15] | [9, 9, 9, 9]
  trot      | "Trot"      | 18 | 2100 | [0, 9, 9, 0]   | [8, 8, 8, 8]
  pace      | "Pace"      | 18 | 2100 | [0, 0, 9, 9]   | [8, 8, 8, 8]
  canter    | "Canter"    | 16 | 2600 | [0, 4, 4, 8]   | [6, 6, 6, 6]
  gallop    | "Gallop"    | 14 | 3200 | [0, 5, 2, 8]   | [4, 4, 4, 4]
  bound     | "Bound"     | 16 | 2600 | [0, 8, 0, 8]   | [6, 6, 6, 6]
}

pub fn Preset.gait(self) -> Gait {
  clips = each_leg(leg => Clip { start: @starts[Int(leg)], planted: @planted[Int(leg)] })
  Gait { frames: @frames, stride: @stride, clips }
}
