// Decides when and where each hoof lands.
import ./blend { shorter_way }
import ./gait { Gait }
import ./legs { Leg }
import ./route { Route, a_span_keeps_its_share, each_cycle_begins_as_the_last_ends }
import ./track { Step, Track }

pub fn steady_step(gait: Gait, leg: Leg) -> Step {
  claim result.from == steady_spot(gait, gait.stride, leg)

  from = landing_spot(Route([gait]), leg, gait.start(leg), gait.planted(leg))
  Step {
    from,
    to: from + gait.stride,
    planted: gait.planted(leg),
    swinging: gait.swinging(leg),
    lift: lift_for(gait.stride),
  }
}

// Where a hoof with this gait's clip lands in the first cycle, at any stride.
pub spec fn steady_spot(gait: Gait, stride: Int, leg: Leg) -> Int {
  (first, last) = (gait.start(leg), gait.start(leg) + gait.planted(leg) - 1)
  (first * stride / gait.frames + last * stride / gait.frames) / 2 + leg.ahead
}

// A hoof lands where it will be under its hip or shoulder halfway through its time on the ground.
fn landing_spot(route: Route, leg: Leg, lands: Int, planted: Int) -> Int {
  (route.body_at(lands) + route.body_at(lands + planted - 1)).floor_div(2) + leg.ahead
}

// Hooves skim the ground at a walk, and are tucked up at a gallop.
pub fn lift_for(stride: Int) -> Int { 40 + stride * stride / 40_000 }

data Footfall { lands: Int, planted: Int, x: Int }

// The track of a hoof on a route whose gait changes a little from each cycle to the next.
pub fn changing_track(route: Route, leg: Leg) -> Track {
  claim result.frames() == route.frames and result.first_landing == clip_begins(route, leg, 0)

  // The steps come in order, and fill the lap.
  claim every cycle in 0..route.gaits.size {
    clip_begins(route, leg, 0)
      <= clip_begins(route, leg, cycle)
      < lifts_on(route, leg, cycle)
      < next_landing(route, leg, cycle)
      <= clip_begins(route, leg, 0) + route.frames
  }

  claim every cycle in 0..route.gaits.size {
    every at in clip_begins(route, leg, cycle) - result.first_landing
        ..next_landing(route, leg, cycle) - result.first_landing {
      result.is_down(at) == (result.first_landing + at < lifts_on(route, leg, cycle))
    }
  }

  footfalls = footfalls_on(route, leg)
  var track = Track(footfalls[0].lands, step_between(footfalls[0], footfalls[1], route.gait_in(0)))
  for i in 2..footfalls.size {
    invariant track.frames() == footfalls[i - 1].lands - footfalls[0].lands
    invariant every k in 0..i - 1 {
      footfalls[0].lands
        <= footfalls[k].lands
        < footfalls[k].lands + footfalls[k].planted
        < footfalls[k + 1].lands
        <= footfalls[i - 1].lands
    }

    invariant every k in 0..i - 1 {
      every at in footfalls[k].lands - footfalls[0].lands
          ..footfalls[k + 1].lands - footfalls[0].lands {
        track.is_down(at) == (footfalls[0].lands + at < footfalls[k].lands + footfalls[k].planted)
      }
    }

    track.add(step_between(footfalls[i - 1], footfalls[i], route.gait_in(i - 1)))
  }

  track
}

fn step_between(from: Footfall, to: Footfall, gait: Gait) -> Step {
  swinging = to.lands - from.lands - from.planted
  Step { from: from.x, to: to.x, planted: from.planted, swinging, lift: lift_for(gait.stride) }
}

// A footfall for each cycle of the lap, and then the first of the next lap.
fn footfalls_on(route: Route, leg: Leg) -> List<Footfall> {
  claim result.size >= 2 and result[result.size - 1].lands == result[0].lands + route.frames
  claim result.size == route.gaits.size + 1
  claim every cycle in 0..route.gaits.size {
    result[cycle].lands == clip_begins(route, leg, cycle)
      and result[cycle].lands + result[cycle].planted == lifts_on(route, leg, cycle)
  }

  clips = clips_on(route, leg)
  next_lap = clips[0].lands + route.frames
  var footfalls = List<Footfall>()
  for i, clip in clips {
    // A hoof has at least one frame on the ground, and one in the air before it lands again.
    lands_again = clips.get(i + 1)?.lands else next_lap
    planted = min(max(clip.lifts, clip.lands + 1), lands_again - 1) - clip.lands
    x = landing_spot(route, leg, clip.lands, planted)
    footfalls.push(Footfall { lands: clip.lands, planted, x })
  }

  first = footfalls[0]
  footfalls + [Footfall { ..first, lands: next_lap, x: first.x + route.distance }]
}

data PlacedClip { lands: Int, lifts: Int }

// The frames of the lap on which each cycle's clip begins and ends.
fn clips_on(route: Route, leg: Leg) -> List<PlacedClip> {
  claim result.size == route.gaits.size
  claim every cycle, clip in result {
    clip.lands == clip_begins(route, leg, cycle) and clip.lifts == clip_ends(route, leg, cycle)
  }

  var clips = List<PlacedClip>(), carried = 0
  for cycle, gait in route.gaits {
    invariant carried == drift(route, leg, cycle)

    lands = route.frame_at(cycle + carried, gait.start(leg), gait.frames)
    lifts = route.frame_at(cycle + carried, gait.start(leg) + gait.planted(leg), gait.frames)
    clips.push(PlacedClip { lands, lifts })
    carried += seam_crossing(gait, route.gait_in(cycle + 1), leg)
  }

  clips
}

// This is 1 if a clip has drifted off the end of the loop and onto its beginning, and -1 for the
// other way. Its landing then belongs to a neighboring cycle, or the leg would gain or lose a step.
pub fn seam_crossing(from: Gait, to: Gait, leg: Leg) -> Int {
  claim result == wraps(from, to, leg)

  ticks = from.frames * to.frames
  change = to.start(leg) * from.frames - from.start(leg) * to.frames
  (shorter_way(change, ticks) - change) / ticks
}

// The rest of this file says where each cycle's step belongs in a changing lap, for the claims.

pub spec fn clip_begins(route: Route, leg: Leg, cycle: Int) -> Int {
  require 0 <= cycle < route.gaits.size

  gait = route.gaits[cycle]
  route.nearest_frame(cycle + drift(route, leg, cycle), gait.start(leg), gait.frames)
}

pub spec fn clip_ends(route: Route, leg: Leg, cycle: Int) -> Int {
  require 0 <= cycle < route.gaits.size

  gait = route.gaits[cycle]
  end = gait.start(leg) + gait.planted(leg)
  route.nearest_frame(cycle + drift(route, leg, cycle), end, gait.frames)
}

pub spec fn next_landing(route: Route, leg: Leg, cycle: Int) -> Int {
  require 0 <= cycle < route.gaits.size

  if cycle + 1 < route.gaits.size { return clip_begins(route, leg, cycle + 1) }
  clip_begins(route, leg, 0) + route.frames
}

// A hoof lifts as its clip ends, unless that would leave it no frame in the air, or on the ground.
pub spec fn lifts_on(route: Route, leg: Leg, cycle: Int) -> Int {
  require 0 <= cycle < route.gaits.size

  end = max(clip_ends(route, leg, cycle), clip_begins(route, leg, cycle) + 1)
  min(end, next_landing(route, leg, cycle) - 1)
}

// How many times a clip has gone off the end of the loop by this cycle, less the times it came
// back.
pub spec fn drift(route: Route, leg: Leg, cycle: Int) -> Int {
  if cycle <= 0 or cycle > route.gaits.size { return 0 }
  drift(route, leg, cycle - 1)
    + wraps(route.gaits[cycle - 1], route.gaits[cycle.floor_mod(route.gaits.size)], leg)
}

// A clip that seems to jump by half the loop or more has really gone the other way round.
pub spec fn wraps(from: Gait, to: Gait, leg: Leg) -> Int {
  jump = 2 * (to.start(leg) * from.frames - from.start(leg) * to.frames)
  if jump >= from.frames * to.frames { return -1 }
  if jump < -from.frames * to.frames { 1 } else { 0 }
}

// A clip is played just where its stride's gait has it, unless it runs past the end of the loop or
// has gone round it.
pub proof fn a_clip_inside_its_cycle_is_exact(route: Route, leg: Leg, cycle: Int) {
  require 0 <= cycle < route.gaits.size and drift(route, leg, cycle) == 0

  spec gait = route.gaits[cycle]
  claim clip_begins(route, leg, cycle) == route.beginning_of(cycle) + gait.start(leg)
  claim if gait.start(leg) + gait.planted(leg) <= gait.frames {
    clip_ends(route, leg, cycle) == clip_begins(route, leg, cycle) + gait.planted(leg)
  }

  each_cycle_begins_as_the_last_ends(route, cycle)
}

// Any clip keeps its share of a cycle, to within a frame, taking the cycles that it's played in.
pub proof fn a_clip_keeps_its_share(route: Route, leg: Leg, cycle: Int) {
  require 0 <= cycle < route.gaits.size

  spec gait = route.gaits[cycle]
  spec first = route.length_of(cycle + drift(route, leg, cycle))
  spec second = route.length_of(cycle + drift(route, leg, cycle) + 1)
  spec frames = clip_ends(route, leg, cycle) - clip_begins(route, leg, cycle)
  claim (frames + 1) * gait.frames > gait.planted(leg) * min(first, second)
  claim (frames - 1) * gait.frames < gait.planted(leg) * max(first, second)

  a_span_keeps_its_share(
    route,
    cycle + drift(route, leg, cycle),
    gait.start(leg),
    gait.planted(leg),
    gait.frames,
  )
}
