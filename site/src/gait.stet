// A gait is a looping cycle of frames, a clip for each hoof, and the ground that one cycle covers.
import ./legs { Leg, Legs, each_leg, partner_of }
import ./limp { lameness, planted_frames }

pub const min_frames = 8
pub const max_frames = 64
pub const min_stride = 400
pub const max_stride = 3600

pub type Frames = Int where min_frames <= it <= max_frames

// Every distance is in whole millimeters, so that "the same place" is exact.
pub type Stride = Int where min_stride <= it <= max_stride

// A hoof lands on the frame `start`, and is down for `planted` frames. Those may run past the end
// of the cycle and round to its beginning.
pub data Clip { start: Int, planted: Int }

// Every hoof lands and lifts once in a cycle. One that never lifted would have to slide.
pub fn Clip.fits(self, frames: Int) -> Bool { 0 <= @start < frames and 1 <= @planted < frames }

pub data Gait { frames: Frames, stride: Stride, clips: Legs<Clip> }
  where clips.left_hind.fits(frames)
    and clips.left_fore.fits(frames)
    and clips.right_hind.fits(frames)
    and clips.right_fore.fits(frames)

pub fn Gait.start(self, leg: Leg) -> Int { @clips.at(leg).start }

pub fn Gait.planted(self, leg: Leg) -> Int { @clips.at(leg).planted }

pub fn Gait.swinging(self, leg: Leg) -> Int {
  claim result >= 1 and @planted(leg) >= 1 and @planted(leg) + result == @frames

  @frames - @planted(leg)
}

// How many frames it takes to get from one frame of the cycle to another, going forward.
pub fn Gait.gap(self, from: Int, to: Int) -> Int {
  if to >= from { to - from } else { to - from + @frames }
}

// How many frames after one hoof another one lands.
pub fn Gait.lag(self, from: Leg, to: Leg) -> Int { @gap(@start(from), @start(to)) }

pub fn Gait.is_planted(self, leg: Leg, frame: Int) -> Bool {
  (frame - @start(leg)).floor_mod(@frames) < @planted(leg)
}

// Counting the frames one by one gives the clip's length, and the rest of the cycle.
pub proof fn planted_and_swinging_add_up(gait: Gait, leg: Leg) {
  spec down = range_list(0, gait.frames).count(frame => gait.is_planted(leg, frame))
  spec up = range_list(0, gait.frames).count(frame => not gait.is_planted(leg, frame))
  claim down == gait.planted(leg) and up == gait.swinging(leg) and down + up == gait.frames

  counts_before(gait, leg, gait.frames)
}

// The planted frames before `end` are those from the clip's start, and those that wrapped round.
proof fn counts_before(gait: Gait, leg: Leg, end: Int) {
  require 0 <= end <= gait.frames

  spec lift = gait.start(leg) + gait.planted(leg)
  spec down = max(0, min(end, lift) - gait.start(leg)) + max(0, min(end, lift - gait.frames))
  claim range_list(0, end).count(frame => gait.is_planted(leg, frame)) == down
  claim range_list(0, end).count(frame => not gait.is_planted(leg, frame)) == end - down

  if end > 0 { counts_before(gait, leg, end - 1) }
}

// The leg's clip, moved round the loop by any number of frames.
fn Gait.later_clip(self, leg: Leg, amount: Int) -> Clip {
  start = @start(leg) + amount.floor_mod(@frames)
  Clip { start: if start < @frames { start } else { start - @frames }, planted: @planted(leg) }
}

fn Gait.with_clip(self, leg: Leg, clip: Clip) -> Gait {
  proved require clip.fits(@frames)

  Gait { ..self, clips: each_leg(other => if other == leg { clip } else { @clips.at(other) }) }
}

// Moves all four clips by the same amount.
pub fn Gait.shifted(self, amount: Int) -> Gait {
  claim result.frames == @frames and result.stride == @stride
  claim every leg: Leg { result.planted(leg) == @planted(leg) }
  claim every leg: Leg {
    @gap(@start(leg), result.start(leg)) == amount.floor_mod(@frames)
  }

  Gait { ..self, clips: each_leg(leg => @later_clip(leg, amount)) }
}

// The gait with its loop turned to begin as the left hind lands.
pub fn Gait.rhythm(self) -> Gait { @shifted(@gap(@start(:left_hind), 0)) }

pub proof fn shifting_keeps_the_rhythm(gait: Gait, amount: Int) {
  claim gait.shifted(amount).rhythm() == gait.rhythm()
}

pub fn Gait.with_clip_moved(self, leg: Leg, amount: Int) -> Gait {
  claim result.planted(leg) == @planted(leg)
  claim @gap(@start(leg), result.start(leg)) == amount.floor_mod(@frames)
  claim every other: Leg { other == leg or result.clips.at(other) == @clips.at(other) }

  @with_clip(leg, @later_clip(leg, amount))
}

// Moves the end of a clip, as far as leaves one frame on the ground and one in the air.
pub fn Gait.with_lift_moved(self, leg: Leg, amount: Int) -> Gait {
  planted = (@planted(leg) + amount).clamp(1, @frames - 1)
  @with_clip(leg, Clip { start: @start(leg), planted })
}

// Moves the beginning of a clip within the same limits, and leaves its end where it is.
pub fn Gait.with_landing_moved(self, leg: Leg, amount: Int) -> Gait {
  planted = (@planted(leg) - amount).clamp(1, @frames - 1)
  @with_clip(leg, Clip { ..@later_clip(leg, @planted(leg) - planted), planted })
}

// The same pattern in a longer or shorter cycle, as nearly as whole frames allow.
pub fn Gait.retimed(self, frames: Frames) -> Gait {
  claim every leg: Leg { lameness(result, leg) <= lameness(self, leg) }

  // Rounding the gaps between landings, and not the landings themselves, gives the same rhythm
  // wherever in the loop the clips happen to lie.
  clips = each_leg(leg => Clip {
    start: rounded_div(@lag(:left_hind, leg) * frames, @frames).floor_mod(frames),
    planted: planted_frames(@planted(leg), @planted(partner_of(leg)), @frames, frames),
  })

  Gait { frames, stride: @stride, clips }.shifted(rounded_div(@start(:left_hind) * frames, @frames))
}

// Divides to the nearest whole number, and rounds a half up.
pub fn rounded_div(dividend: Int, divisor: Int) -> Int {
  require divisor > 0

  (2 * dividend + divisor).floor_div(2 * divisor)
}
