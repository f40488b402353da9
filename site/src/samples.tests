// Ways for tests to make gaits and shots.
import ./gait { Clip, Frames, Gait, Stride }
import ./legs { Legs, each_leg }
import ./shot { Action, ChangeStrides, Part, Shot }

// The lists give the left hind, left fore, right hind and right fore.
pub fn gait_of(frames: Frames, starts: [Int], planted: [Int], stride: Stride = 1600) -> Gait {
  clips = each_leg(leg => Clip { start: starts[Int(leg)], planted: planted[Int(leg)] })
  Gait { frames, stride, clips }
}

// Few generated clips would fit their cycle, so a test takes one of these, which can give any gait.
pub data AnyGait { frames: Frames, stride: Stride, clips: Legs<(u8, u8)> }

pub fn AnyGait.gait(self) -> Gait {
  clips = each_leg(leg => {
    (start, planted) = @clips.at(leg)
    Clip { start: Int(start) % @frames, planted: 1 + Int(planted) % (@frames - 1) }
  })

  Gait { frames: @frames, stride: @stride, clips }
}

pub fn shot_of(actions: [Action], changes: [ChangeStrides] = []) -> Shot {
  Shot {
    parts: List.filled_by(
      actions.size,
      id => Part { id, action: actions[id], change: changes.get(id) else 3 },
    ),
  }
}
