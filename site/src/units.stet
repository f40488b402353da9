// Turns the code's millimeters and frames into the meters and seconds that the page shows.
import ./gait { Gait }
import ./rates { FrameRate }

pub fn meters(millimeters: Int) -> Text { "{(F64(millimeters) / 1000.0).to_fixed(2)} m" }

// Such as "7.50 m", or "25.034 m" if that's needed to be exact.
pub fn exact_meters(millimeters: Int) -> Text {
  "{(F64(millimeters) / 1000.0).to_fixed(if millimeters % 10 == 0 { 2 } else { 3 })} m"
}

pub fn seconds(frames: Int, rate: FrameRate) -> F64 { F64(frames) / F64(rate) }

pub fn meters_a_second(gait: Gait, rate: FrameRate) -> F64 {
  F64(gait.stride * rate) / F64(1000 * gait.frames)
}
