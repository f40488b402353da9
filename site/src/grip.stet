// What a press on the timeline takes hold of, and what moving that does to the gait.
import ./chart { Chart }
import ./gait { Gait }
import ./legs { Leg }

pub type Grip = clip(Leg) | landing(Leg) | lift(Leg) | all_four

// The width of the handle at each end of a clip, which lanes.css draws to match.
const handle_pixels = 14.0

// The grip that's `x` pixels along a lane. Anywhere but a handle moves the whole clip, so that even
// one of a single frame is easy to catch.
pub fn grip_at(chart: Chart, leg: Leg, x: F64, lane_width: F64) -> Grip {
  frame_width = lane_width / F64(chart.frames)
  for clip in chart.clips.at(leg) {
    clip_width = F64(clip.planted) * frame_width
    into_clip = x - F64(clip.start) * frame_width
    handle = min(handle_pixels, clip_width / 3.0)
    if 0.0 <= into_clip < handle { return :landing(leg) }
    if clip_width - handle <= into_clip <= clip_width { return :lift(leg) }
  }

  :clip(leg)
}

pub fn Grip.move(self, gait: Gait, frames: Int) -> Gait {
  match self {
    :clip(leg) => gait.with_clip_moved(leg, frames)
    :landing(leg) => gait.with_landing_moved(leg, frames)
    :lift(leg) => gait.with_lift_moved(leg, frames)
    :all_four => gait.shifted(frames)
  }
}
