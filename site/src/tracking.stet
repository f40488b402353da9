// Where a hind hoof lands, measured from the fore hoof's print. A sound cow "tracks up", which is
// to step in that print, and a lame one falls short of it.
import ./gait { Gait, Stride, max_stride, rounded_div }
import ./legs { Leg }
import ./steps { steady_spot, steady_step }

// A hind hoof that lands this many millimeters from the fore print, or more, isn't in it.
const print_border = 25

pub fn tracking(gait: Gait, hind: Leg, fore: Leg) -> Text {
  distance = overstep(gait, hind, fore).abs()
  if falls_short(gait, hind, fore) {
    // A hoof that's just inside the border can count as short, and is then said to be on it.
    return "{centimeters(max(distance, print_border))} cm short of the fore print"
  }

  if distance < print_border { return "in the fore print" }
  "{centimeters(distance)} cm past the fore print"
}

fn centimeters(millimeters: Int) -> Int { rounded_div(millimeters, 10) }

// Prints lie on whole millimeters, so a slightly shorter stride can land a millimeter nearer. That
// mustn't take her back over the border, so this tries the next centimeter of strides too.
fn falls_short(gait: Gait, hind: Leg, fore: Leg) -> Bool {
  claim result == any stride in gait.stride..=min(gait.stride + 9, max_stride) {
    past_at(gait, stride, hind, fore) <= -25
  }

  for stride in gait.stride..=min(gait.stride + 9, max_stride) {
    if overstep(Gait { ..gait, stride }, hind, fore) <= -print_border { return true }
  }

  false
}

// How far a hind hoof lands past the print of the fore hoof's last landing. That was in the cycle
// before, unless the fore's clip begins on an earlier frame.
fn overstep(gait: Gait, hind: Leg, fore: Leg) -> Int {
  claim result == past_at(gait, gait.stride, hind, fore)

  back = if gait.start(fore) < gait.start(hind) { 0 } else { gait.stride }
  steady_step(gait, hind).from - (steady_step(gait, fore).from - back)
}

// The rest of this file is for the claims. They write the border out as 25, so that the code's
// can't move alone.

// With the same clips, a hoof that falls short does so at every shorter stride.
pub proof fn a_shorter_stride_still_falls_short(gait: Gait, stride: Stride, hind: Leg, fore: Leg) {
  require stride <= gait.stride and fore.is_fore() and not hind.is_fore()
  claim if falls_short(gait, hind, fore) { falls_short(Gait { ..gait, stride }, hind, fore) }

  prove every longer in stride + 10..=max_stride {
    if past_at(gait, longer, hind, fore) <= -25 { past_at(gait, stride, hind, fore) <= -25 }
  } by {
    rounding_is_worth_under_a_centimeter(gait, stride, longer, hind, fore)
  }
}

spec fn past_at(gait: Gait, stride: Int, hind: Leg, fore: Leg) -> Int {
  steady_spot(gait, stride, hind)
    - steady_spot(gait, stride, fore)
    + if gait.start(fore) < gait.start(hind) { 0 } else { stride }
}

proof fn rounding_is_worth_under_a_centimeter(
  gait: Gait,
  shorter: Stride,
  longer: Stride,
  hind: Leg,
  fore: Leg,
) {
  require shorter + 10 <= longer and fore.is_fore() and not hind.is_fore()
  claim if past_at(gait, longer, hind, fore) <= -25 { past_at(gait, shorter, hind, fore) <= -25 }

  // Half frames from the middle of the fore hoof's stance to the middle of the hind's.
  spec apart = 2 * (gait.start(hind) - gait.start(fore))
    + gait.planted(hind)
    - gait.planted(fore)
    + if gait.start(fore) < gait.start(hind) { 0 } else { 2 * gait.frames }
  prove 2 * gait.frames * (past_at(gait, shorter, hind, fore) + 1120)
    < apart * shorter + 3 * gait.frames
  prove 2 * gait.frames * (past_at(gait, longer, hind, fore) + 1120)
    > apart * longer - 3 * gait.frames
}
