// How lame a leg is, and how to round a pair of clips to whole frames without making it lamer.
import ./gait { Frames, Gait, rounded_div }
import ./legs { Leg, partner_of }

pub type Severity = slight | marked | severe

pub table severity_of(percent_of_cycle: Int) -> Severity? {
  0..=4   => none
  5..=12  => :slight
  13..=21 => :marked
  else    => :severe
}

// How many frames a leg is down for, if that's `own / whole` of a cycle and its partner's share is
// `partner / whole`. One frame can be the difference between sound and lame, so the shorter clip is
// measured back from the longer, and isn't rounded alone.
pub fn planted_frames(own: Int, partner: Int, whole: Int, frames: Frames) -> Int {
  require whole > 0

  longer = rounded_div(max(own, partner) * frames, whole).clamp(1, frames - 1)
  if own >= partner { longer } else { max(1, longer - spared_frames(partner - own, whole, frames)) }
}

// Rounds whichever way keeps the limp's grade, or down if the cycle is too short for either to.
fn spared_frames(spared: Int, whole: Int, frames: Frames) -> Int {
  require spared > 0 and whole > 0
  claim result >= 0 and lameness_of(result, frames) <= lameness_of(spared, whole)

  severity = severity_of(100 * spared / whole)
  fewer = spared * frames / whole
  choices = [rounded_div(spared * frames, whole), fewer, fewer + 1]
  choices.first_where(count => severity_of(100 * count / frames) == severity) else fewer
}

// This is 0 for a sound leg, and 1, 2 or 3 for a slight, marked or severe limp.
pub spec fn lameness(gait: Gait, leg: Leg) -> Int {
  lameness_of(gait.planted(partner_of(leg)) - gait.planted(leg), gait.frames)
}

// The same, for a leg that's down for `spared / whole` of a cycle less than its partner.
pub spec fn lameness_of(spared: Int, whole: Int) -> Int {
  if 100 * spared >= 22 * whole { return 3 }
  if 100 * spared >= 13 * whole { return 2 }
  if 100 * spared >= 5 * whole { 1 } else { 0 }
}
