// The figures that an animator or a herdsman would check a gait by.
import ./gait { Gait, Stride, max_stride, min_stride, rounded_div }
import ./legs { Leg }
import ./steps { steady_spot, steady_step }

pub const frame_rates = [12, 24, 25, 30]
pub type FrameRate = Int where frame_rates.has(it)

// How far the body can pass over a planted hoof before the leg runs out of length.
const max_sweep = 1250

pub fn meters(millimeters: Int) -> Text { "{(F64(millimeters) / 1000.0).to_fixed(2)} m" }

// Such as "7.50 m", or "25.034 m" if that's needed to be exact.
pub fn exact_meters(millimeters: Int) -> Text {
  "{(F64(millimeters) / 1000.0).to_fixed(if millimeters % 10 == 0 { 2 } else { 3 })} m"
}

// The longest stride that all four legs can reach with these clips, in whole centimeters.
pub fn longest_stride(gait: Gait) -> Stride {
  longest_clip = Leg.all.map(leg => gait.planted(leg)).max() else panic("there are four legs")
  if longest_clip == 1 { return max_stride }
  min(max_stride, max_sweep * gait.frames / (longest_clip - 1) / 10 * 10)
}

pub fn cycle_seconds(gait: Gait, rate: FrameRate) -> F64 { F64(gait.frames) / F64(rate) }

pub fn meters_a_second(gait: Gait, rate: FrameRate) -> F64 {
  F64(gait.stride * rate) / F64(1000 * gait.frames)
}

// Where a hind hoof lands, measured from the fore hoof's print. A sound cow "tracks up", which is
// to step in that print, and a lame one falls short of it.
pub fn tracking(gait: Gait, hind: Leg, fore: Leg) -> Text {
  centimeters = rounded_div(overstep(gait, hind, fore).abs(), 10)
  if falls_short(gait, hind, fore) { return "{max(centimeters, 3)} cm short of the fore print" }
  if centimeters <= 2 { "in the fore print" } else { "{centimeters} cm past the fore print" }
}

// Prints lie on whole millimeters, so a slightly shorter stride can land a millimeter nearer. That
// mustn't take her back over the border, so this tries the next centimeter of strides too.
fn falls_short(gait: Gait, hind: Leg, fore: Leg) -> Bool {
  claim result == any stride in gait.stride..=min(gait.stride + 9, max_stride) {
    past_at(gait, stride, hind, fore) <= -25
  }

  for stride in gait.stride..=min(gait.stride + 9, max_stride) {
    if overstep(Gait { ..gait, stride }, hind, fore) <= -25 { return true }
  }

  false
}

// How far a hind hoof lands past the print of the fore hoof's last landing. That was in the cycle
// before, unless the fore's clip begins on an earlier frame.
fn overstep(gait: Gait, hind: Leg, fore: Leg) -> Int {
  claim result == past_at(gait, gait.stride, hind, fore)

  back = if gait.start(fore) < gait.start(hind) { 0 } else { gait.stride }
  steady_step(gait, hind).from - (steady_step(gait, fore).from - back)
}

// With the same clips, a hoof that falls short does so at every shorter stride.
pub proof fn a_shorter_stride_still_falls_short(gait: Gait, stride: Stride, hind: Leg, fore: Leg) {
  require stride <= gait.stride and fore.is_fore() and not hind.is_fore()
  claim if falls_short(gait, hind, fore) { falls_short(Gait { ..gait, stride }, hind, fore) }

  prove every longer in stride + 10..=max_stride {
    if past_at(gait, longer, hind, fore) <= -25 { past_at(gait, stride, hind, fore) <= -25 }
  } by {
    rounding_is_worth_under_a_centimeter(gait, stride, longer, hind, fore)
  }
}

spec fn past_at(gait: Gait, stride: Int, hind: Leg, fore: Leg) -> Int {
  steady_spot(gait, stride, hind)
    - steady_spot(gait, stride, fore)
    + if gait.start(fore) < gait.start(hind) { 0 } else { stride }
}

proof fn rounding_is_worth_under_a_centimeter(
  gait: Gait,
  shorter: Stride,
  longer: Stride,
  hind: Leg,
  fore: Leg,
) {
  require shorter + 10 <= longer and fore.is_fore() and not hind.is_fore()
  claim if past_at(gait, longer, hind, fore) <= -25 { past_at(gait, shorter, hind, fore) <= -25 }

  // Half frames from the middle of the fore hoof's stance to the middle of the hind's.
  spec apart = 2 * (gait.start(hind) - gait.start(fore))
    + gait.planted(hind)
    - gait.planted(fore)
    + if gait.start(fore) < gait.start(hind) { 0 } else { 2 * gait.frames }
  prove 2 * gait.frames * (past_at(gait, shorter, hind, fore) + 1120)
    < apart * shorter + 3 * gait.frames
  prove 2 * gait.frames * (past_at(gait, longer, hind, fore) + 1120)
    > apart * longer - 3 * gait.frames
}
