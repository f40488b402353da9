// The figures that an animator or a herdsman would check a gait by.
import ./gait { Gait, rounded_div }
import ./legs { Leg }
import ./walk { landing_spot }

pub type FrameRate = Int where 12 <= it <= 60

pub fn cycle_seconds(gait: Gait, rate: FrameRate) -> F64 { F64(gait.frames) / F64(rate) }

pub fn meters_a_second(gait: Gait, rate: FrameRate) -> F64 {
  F64(gait.stride * rate) / F64(1000 * gait.frames)
}

// Where a hind hoof lands, measured from the nearest print of a fore hoof. A sound cow "tracks up",
// which is to step in that print, and a lame one falls short of it.
pub fn tracking(gait: Gait, hind: Leg, fore: Leg) -> Text {
  past = (landing_spot(gait, hind) - landing_spot(gait, fore)).floor_mod(gait.stride)
  short = gait.stride - past
  centimeters = rounded_div(min(past, short), 10)
  if centimeters <= 2 { return "in the fore print" }
  "{centimeters} cm {if past < short { "past" } else { "short of" }} the fore print"
}
