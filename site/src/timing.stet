// Decides on which frames of a shot each hoof is down. A stride needs only its two neighbors for
// that, so however many changes a shot has, no leg drifts away from its clips.
import ./gait { Gait }
import ./legs { Leg }
import ./steps { seam_crossing }
import ./stretch { Stretch }

// Whether a hoof is down `at` frames into the stretch `now`.
pub fn is_down(before: Stretch, now: Stretch, after: Stretch, leg: Leg, at: Int) -> Bool {
  gait = now.gait
  lands = gait.start(leg)
  lifts = lands + gait.planted(leg)

  // A stand can cut a swing short. If less than half of it is left, the hoof stays down instead.
  match now.motion {
    :standing(_) => true
    :starting => gait.is_planted(leg, at) or (at < lands and 2 * lands < gait.swinging(leg))
    :stopping =>
      gait.is_planted(leg, at) or (at >= lifts and 2 * (gait.frames - lifts) < gait.swinging(leg))
    :steady | :changing => is_down_between(before.gait, gait, after.gait, leg, at)
  }
}

// A stride follows its own clip, unless meeting a neighbor's would double a step or miss one.
fn is_down_between(before: Gait, gait: Gait, after: Gait, leg: Leg, at: Int) -> Bool {
  if at < gait.start(leg) { return at < frames_carried_in(before, gait, leg) }

  // A clip that goes off the end of the loop lands just into the next stride, and not in both.
  crossing = seam_crossing(gait, after, leg)
  if crossing == 1 { return false }

  // A hoof that lands on the next stride's first frame has to be in the air on this one's last.
  if at == gait.frames - 1 and (crossing == -1 or after.start(leg) == 0) { return false }
  at < gait.start(leg) + gait.planted(leg)
}

// For how many frames a hoof is down as a stride begins, before that stride's own landing.
fn frames_carried_in(before: Gait, gait: Gait, leg: Leg) -> Int {
  match seam_crossing(before, gait, leg) {
    // A hoof that has already lifted isn't put down again.
    0 => if overhang(before, leg) >= 0 { overhang(gait, leg) } else { 0 }

    // The clip has come back round the loop, so its landing fell between the two strides.
    -1 => max(1, overhang(gait, leg))
    else => 0
  }
}

// How many frames a clip runs past the end of its cycle.
fn overhang(gait: Gait, leg: Leg) -> Int { gait.start(leg) + gait.planted(leg) - gait.frames }
