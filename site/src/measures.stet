// The figures that an animator or a herdsman would check a gait by.
import ./gait { Gait, Stride, max_stride, min_stride, rounded_div }
import ./legs { Leg }
import ./steps { steady_step }

pub const frame_rates = [12, 24, 25, 30]
pub type FrameRate = Int where frame_rates.has(it)

// How far the body can pass over a planted hoof before the leg runs out of length.
const max_sweep = 1250

pub fn meters(millimeters: Int) -> Text { "{(F64(millimeters) / 1000.0).to_fixed(2)} m" }

// Such as "7.50 m", or "25.034 m" if that's needed to be exact.
pub fn exact_meters(millimeters: Int) -> Text {
  "{(F64(millimeters) / 1000.0).to_fixed(if millimeters % 10 == 0 { 2 } else { 3 })} m"
}

// The longest stride that all four legs can reach with these clips, in whole centimeters.
pub fn longest_stride(gait: Gait) -> Stride {
  longest_clip = Leg.all.map(leg => gait.planted(leg)).max() else panic("there are four legs")
  if longest_clip == 1 { return max_stride }
  min(max_stride, max_sweep * gait.frames / (longest_clip - 1) / 10 * 10)
}

pub fn cycle_seconds(gait: Gait, rate: FrameRate) -> F64 { F64(gait.frames) / F64(rate) }

pub fn meters_a_second(gait: Gait, rate: FrameRate) -> F64 {
  F64(gait.stride * rate) / F64(1000 * gait.frames)
}

// Where a hind hoof lands, measured from the fore hoof's print. A sound cow "tracks up", which is
// to step in that print, and a lame one falls short of it.
pub fn tracking(gait: Gait, hind: Leg, fore: Leg) -> Text {
  centimeters = rounded_div(overstep(gait, hind, fore).abs(), 10)
  if centimeters <= 2 { return "in the fore print" }
  "{centimeters} cm {if overstep(gait, hind, fore) > 0 { "past" } else { "short of" }} the fore print"
}

// How far a hind hoof lands past the print of the fore hoof's last landing. That was in the cycle
// before, unless the fore's clip begins on an earlier frame.
fn overstep(gait: Gait, hind: Leg, fore: Leg) -> Int {
  back = if gait.start(fore) < gait.start(hind) { 0 } else { gait.stride }
  steady_step(gait, hind).from - (steady_step(gait, fore).from - back)
}
