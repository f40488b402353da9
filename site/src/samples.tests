// Ways for tests to make gaits and shots.
import ./blend { Percent }
import ./film { Film, Role }
import ./gait { Clip, Frames, Gait, Stride }
import ./legs { Legs, each_leg }
import ./schedule { Schedule }
import ./shot { Action, ChangeStrides, Part, Shot }

// The lists give the left hind, left fore, right hind and right fore.
pub fn gait_of(frames: Frames, starts: [Int], planted: [Int], stride: Stride = 1600) -> Gait {
  clips = each_leg(leg => Clip { start: starts[Int(leg)], planted: planted[Int(leg)] })
  Gait { frames, stride, clips }
}

// Few generated clips would fit their cycle, so a test takes one of these, which can give any gait.
pub data AnyGait { frames: Frames, stride: Stride, clips: Legs<(u8, u8)> }

pub fn AnyGait.gait(self) -> Gait {
  clips = each_leg(leg => {
    (start, planted) = @clips.at(leg)
    Clip { start: Int(start) % @frames, planted: 1 + Int(planted) % (@frames - 1) }
  })

  Gait { frames: @frames, stride: @stride, clips }
}

pub fn shot_of(actions: [Action], changes: [ChangeStrides] = []) -> Shot {
  Shot {
    parts: List.filled_by(actions.size, id => Part {
      id,
      action: actions[id],
      change: changes.get(id) else 3,
    }),
  }
}

// The ticket's shot: she walks, goes lame and stops.
pub const going_lame = shot_of([:strides(:cow(:daisy), 4), :strides(:cow(:clover), 5), :stand(48)])

// Daisy's schedule, with the cows as they first are. `changes` has a number for each part.
pub fn schedule_of(actions: [Action], changes: [ChangeStrides] = []) -> Schedule {
  Schedule(Film().with_shot(:daisy, shot_of(actions, changes)), :daisy)
}

// Any three gaits, one of them blended, and any shot of them for Daisy.
pub data AnyFilm {
  daisy: AnyGait,
  clover: AnyGait,
  bess: AnyGait,
  percent: Percent,
  first: Action,
  later: List<(Action, ChangeStrides)>,
}

pub fn AnyFilm.film(self) -> Film {
  later = @later[..min(@later.size, 9)]
  Film {
    frame_rate: 24,
    daisy: Role { own: @daisy.gait(), target: :preset(:trot) },
    clover: Role { own: @clover.gait(), target: :cow(:daisy), percent: @percent },
    bess: Role { own: @bess.gait(), target: :preset(:gallop) },
    daisy_shot: shot_of([@first] + later.map(it => it.0), [3] + later.map(it => it.1)),
  }
}

// A hoof's frames, with # for down, such as "##...##".
pub fn stances(is_down: [Bool]) -> Text {
  is_down.map(it => if it { "#" } else { "." }).join("")
}

// Whether it's ever down or up for one frame alone, other than at either end.
pub fn stutters(drawn: Str) -> Bool { drawn.contains(".#.") or drawn.contains("#.#") }
