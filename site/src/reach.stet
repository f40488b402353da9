// How long a stride her legs can take without being stretched.
import ./gait { Gait, Stride, max_stride }
import ./legs { Leg }

// How far the body can pass over a planted hoof before the leg runs out of length.
const max_sweep = 1250

// The longest stride that all four legs can reach with these clips, in whole centimeters.
pub fn longest_stride(gait: Gait) -> Stride {
  longest_clip = Leg.all.map(leg => gait.planted(leg)).max() else panic("there are four legs")
  if longest_clip == 1 { return max_stride }
  min(max_stride, max_sweep * gait.frames / (longest_clip - 1) / 10 * 10)
}
