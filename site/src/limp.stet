// How lame a leg is.
import ./gait { Gait }
import ./legs { Leg, partner_of }

// This is 0 for a sound leg, and 1, 2 or 3 for a slight, marked or severe limp.
pub spec fn lameness(gait: Gait, leg: Leg) -> Int {
  lameness_of(gait.planted(partner_of(leg)) - gait.planted(leg), gait.frames)
}

// The same, for a leg that's down for `spared / whole` of a cycle less than its partner.
pub spec fn lameness_of(spared: Int, whole: Int) -> Int {
  if 100 * spared >= 22 * whole { return 3 }
  if 100 * spared >= 13 * whole { return 2 }
  if 100 * spared >= 5 * whole { 1 } else { 0 }
}
