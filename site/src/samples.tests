// Ways for tests to make gaits and shots, and to describe what comes of them.
import codec
import sha256
import ./blend { Percent }
import ./film { Cow, Film, Role }
import ./footage { Footage }
import ./gait { Clip, Frames, Gait, Stride }
import ./legs { Legs, each_leg }
import ./presets { Preset }
import ./schedule { Schedule }
import ./shot { Action, ChangeStrides, Part, PartStrides, Shot }

// The lists give the left hind, left fore, right hind and right fore.
pub fn gait_of(frames: Frames, starts: [Int], planted: [Int], stride: Stride = 1600) -> Gait {
  clips = each_leg(leg => Clip { start: starts[Int(leg)], planted: planted[Int(leg)] })
  Gait { frames, stride, clips }
}

// Few generated clips would fit their cycle, so a test takes one of these, which can give any gait.
pub data AnyGait { frames: Frames, stride: Stride, clips: Legs<(u8, u8)> }

pub fn AnyGait.gait(self) -> Gait {
  clips = each_leg(leg => {
    (start, planted) = @clips.at(leg)
    Clip { start: Int(start) % @frames, planted: 1 + Int(planted) % (@frames - 1) }
  })

  Gait { frames: @frames, stride: @stride, clips }
}

pub fn shot_of(actions: [Action], changes: [ChangeStrides] = []) -> Shot {
  Shot {
    parts: List.filled_by(actions.size, id => Part {
      id,
      action: actions[id],
      change: changes.get(id) else 3,
    }),
  }
}

// The cows as they first are, except for Daisy's shot, and her gait if that's given. `changes` has
// a number for each part.
pub fn film_of(
  actions: [Action],
  changes: [ChangeStrides] = [],
  gait: Gait = Film().gait(:daisy),
) -> Film {
  Film().with_gait(:daisy, gait).with_shot(:daisy, shot_of(actions, changes))
}

// Daisy walks, takes on Clover's limp and stops.
pub const going_lame = film_of([:strides(:cow(:daisy), 4), :strides(:cow(:clover), 5), :stand(48)])

// It has the most parts, strides, changes and frames that there can be.
pub const longest_shot = film_of(
  List.filled(10, :strides(:cow(:daisy), 20)),
  List.filled(10, 8),
  gait: Preset.walk.gait().retimed(64),
)

// Daisy takes some strides of a gait, and changes into as many of a preset.
pub fn changing(from: Gait, to: Preset, strides: PartStrides, change: ChangeStrides) -> Film {
  film_of(
    [:strides(:cow(:daisy), strides), :strides(:preset(to), strides)],
    [3, change],
    gait: from,
  )
}

// The film after a cow's bottom lane is dragged.
pub fn shifted(film: Film, cow: Cow, frames: Int) -> Film {
  film.with_grip_moved(cow, film.gait(cow), :all_four, frames)
}

pub fn footage_of(film: Film, cow: Cow = :daisy) -> Footage { Footage(Schedule(film, cow)) }

// Any three gaits, one of them blended, and any shot of them for Daisy.
pub data AnyFilm {
  daisy: AnyGait,
  clover: AnyGait,
  bess: AnyGait,
  percent: Percent,
  first: Action,
  later: List<(Action, ChangeStrides)>,
}

pub fn AnyFilm.film(self) -> Film {
  later = @later[..min(@later.size, 9)]
  Film {
    frame_rate: 24,
    daisy: Role { own: @daisy.gait(), target: :preset(:trot) },
    clover: Role { own: @clover.gait(), target: :cow(:daisy), percent: @percent },
    bess: Role { own: @bess.gait(), target: :preset(:gallop) },
    daisy_shot: shot_of([@first] + later.map(it => it.0), [3] + later.map(it => it.1)),
  }
}

// A hoof's frames, with # for down, such as "##...##".
pub fn stances(is_down: [Bool]) -> Text {
  is_down.map(it => if it { "#" } else { "." }).join("")
}

// Whether it's ever down or up for one frame alone, other than at either end.
pub fn stutters(drawn: Str) -> Bool { drawn.contains(".#.") or drawn.contains("#.#") }

// A short hash, which pins an answer that's too long to write out.
pub fn fingerprint(text: Str) -> Text { codec.hex(sha256.sha256(text))[..16] }
