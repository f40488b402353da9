// Decides on which frames of a shot each hoof is down. A stride needs only its two neighbors for
// that, so however many changes a shot has, no leg drifts away from its clips.
import ./gait { Gait }
import ./legs { Leg }
import ./steps { seam_crossing }
import ./stretch { Stretch }

// Whether a hoof is down `at` frames into the stretch `now`.
pub fn is_down(before: Stretch, now: Stretch, after: Stretch, leg: Leg, at: Int) -> Bool {
  claim if now.is_stand() { result }
  claim if is_settled(before, now, after) and 0 <= at < now.gait.frames {
    result == now.gait.is_planted(leg, at)
  }

  gait = now.gait
  lands = gait.start(leg)
  lifts = lands + gait.planted(leg)

  // A stand can cut a swing short. If less than half of it is left, the hoof stays down instead.
  match now.motion {
    :standing(_) => true
    :starting => gait.is_planted(leg, at) or (at < lands and 2 * lands < gait.swinging(leg))
    :stopping =>
      gait.is_planted(leg, at) or (at >= lifts and 2 * (gait.frames - lifts) < gait.swinging(leg))
    :steady | :changing => is_down_between(before.gait, gait, after.gait, leg, at)
  }
}

// A part's stride, between two of the same gait.
pub spec fn is_settled(before: Stretch, now: Stretch, after: Stretch) -> Bool {
  now.motion == :steady and before.gait == now.gait and after.gait == now.gait
}

// A stride follows its own clip, unless meeting a neighbor's would double a step, miss one, or
// leave the hoof down or up for one frame alone.
fn is_down_between(before: Gait, gait: Gait, after: Gait, leg: Leg, at: Int) -> Bool {
  if at < gait.start(leg) { return at < frames_carried_in(before, gait, leg) }
  at < lifting_frame(gait, after, leg)
}

// The frame on which a hoof lifts after a stride's own landing, which may be past the stride's end.
fn lifting_frame(gait: Gait, after: Gait, leg: Leg) -> Int {
  lands = gait.start(leg)
  clip_ends = lands + gait.planted(leg)
  swing = shortest_swing(gait, after, leg)
  match seam_crossing(gait, after, leg) {
    // A clip that goes off the end of the loop lands just into the next stride, and not in both.
    1 => lands

    // One that comes back round the loop lands again on the next stride's first frame.
    -1 => min(clip_ends, gait.frames - swing)
    else => {
      // A hoof that's down as its stride ends stays down for as long as the next one has it.
      wanted = if clip_ends < gait.frames {
        clip_ends
      } else {
        gait.frames + max(0, overhang(after, leg))
      }

      min(
        max(wanted, lands + shortest_stance(gait, after, leg)),
        gait.frames + after.start(leg) - swing,
      )
    }
  }
}

// For how many frames a hoof is down as a stride begins, before that stride's own landing.
fn frames_carried_in(before: Gait, gait: Gait, leg: Leg) -> Int {
  // The clip has come back round the loop, so its landing fell between the two strides.
  if seam_crossing(before, gait, leg) == -1 {
    return max(shortest_stance(before, gait, leg), overhang(gait, leg))
  }

  max(0, lifting_frame(before, gait, leg) - before.frames)
}

// Where two strides meet, a hoof gets two frames down and two up, unless one of their clips has
// fewer.
fn shortest_stance(first: Gait, second: Gait, leg: Leg) -> Int {
  min(2, min(first.planted(leg), second.planted(leg)))
}

fn shortest_swing(first: Gait, second: Gait, leg: Leg) -> Int {
  min(2, min(first.swinging(leg), second.swinging(leg)))
}

// How many frames a clip runs past the end of its cycle.
fn overhang(gait: Gait, leg: Leg) -> Int { gait.start(leg) + gait.planted(leg) - gait.frames }

// So a hoof can always get from one stand to the next without sliding.
pub proof fn every_stride_lifts_each_hoof(before: Stretch, now: Stretch, after: Stretch, leg: Leg) {
  claim now.is_stand() or not is_down(before, now, after, leg, frame_in_the_air(now, leg))
}

spec fn frame_in_the_air(stretch: Stretch, leg: Leg) -> Int {
  claim 0 <= result < stretch.gait.frames

  (gait, lands) = (stretch.gait, stretch.gait.start(leg))
  if lands == 0 { return gait.frames - 1 }
  if stretch.motion == :starting and 2 * lands < gait.swinging(leg) { return gait.frames - 1 }
  lands - 1
}

// However the gait changes from stride to stride, a hoof isn't down or up for one frame alone
// unless a clip nearby is. The outer two strides are there to decide the frames on either side of
// `now`.
pub proof fn no_hoof_stutters(
  earlier: Stretch,
  before: Stretch,
  now: Stretch,
  after: Stretch,
  later: Stretch,
  leg: Leg,
  at: Int,
) {
  require is_unhurried(before, leg) and is_unhurried(now, leg) and is_unhurried(after, leg)
  require 0 <= at < now.gait.frames

  spec previous = if at > 0 {
    is_down(before, now, after, leg, at - 1)
  } else {
    is_down(earlier, before, now, leg, before.gait.frames - 1)
  }

  spec next = if at + 1 < now.gait.frames {
    is_down(before, now, after, leg, at + 1)
  } else {
    is_down(now, after, later, leg, 0)
  }

  claim is_down(before, now, after, leg, at) == previous
    or is_down(before, now, after, leg, at) == next
}

// A stride of a part or a change, whose clip has the hoof down for two frames and up for two.
pub spec fn is_unhurried(stretch: Stretch, leg: Leg) -> Bool {
  stretch.motion is :steady | :changing
    and 2 <= stretch.gait.planted(leg) <= stretch.gait.frames - 2
}
