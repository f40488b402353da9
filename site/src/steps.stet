// Decides when and where each hoof lands.
import ./blend { shorter_way }
import ./gait { Gait }
import ./legs { Leg }
import ./route { Route }
import ./track { Step, Track }

pub fn steady_step(gait: Gait, leg: Leg) -> Step {
  from = landing_spot(Route([gait]), leg, gait.start(leg), gait.planted(leg))
  Step {
    from,
    to: from + gait.stride,
    planted: gait.planted(leg),
    swinging: gait.swinging(leg),
    lift: lift_for(gait),
  }
}

// A hoof lands where it will be under its hip or shoulder halfway through its time on the ground.
fn landing_spot(route: Route, leg: Leg, lands: Int, planted: Int) -> Int {
  (route.body_at(lands) + route.body_at(lands + planted - 1)).floor_div(2) + leg.ahead
}

// Hooves skim the ground at a walk, and are tucked up at a gallop.
fn lift_for(gait: Gait) -> Int { 40 + gait.stride * gait.stride / 40_000 }

data Footfall { lands: Int, planted: Int, x: Int }

// The track of a hoof on a route whose gait changes a little from each cycle to the next.
pub fn changing_track(route: Route, leg: Leg) -> Track {
  claim result.frames() == route.frames

  footfalls = footfalls_on(route, leg)
  var track = Track(footfalls[0].lands, step_between(footfalls[0], footfalls[1], route.gait_in(0)))
  for i in 2..footfalls.size {
    invariant track.frames() == footfalls[i - 1].lands - footfalls[0].lands

    track.add(step_between(footfalls[i - 1], footfalls[i], route.gait_in(i - 1)))
  }

  track
}

fn step_between(from: Footfall, to: Footfall, gait: Gait) -> Step {
  swinging = to.lands - from.lands - from.planted
  Step { from: from.x, to: to.x, planted: from.planted, swinging, lift: lift_for(gait) }
}

// A footfall for each cycle of the lap, and then the first of the next lap.
fn footfalls_on(route: Route, leg: Leg) -> List<Footfall> {
  claim result.size >= 2 and result[result.size - 1].lands == result[0].lands + route.frames

  clips = clips_on(route, leg)
  next_lap = clips[0].lands + route.frames
  var footfalls = List<Footfall>()
  for i, clip in clips {
    // A hoof has at least one frame on the ground, and one in the air before it lands again.
    lands_again = clips.get(i + 1)?.lands else next_lap
    planted = min(max(clip.lifts, clip.lands + 1), lands_again - 1) - clip.lands
    x = landing_spot(route, leg, clip.lands, planted)
    footfalls.push(Footfall { lands: clip.lands, planted, x })
  }

  first = footfalls[0]
  footfalls + [Footfall { ..first, lands: next_lap, x: first.x + route.distance }]
}

data PlacedClip { lands: Int, lifts: Int }

// The frames of the lap on which each cycle's clip begins and ends.
fn clips_on(route: Route, leg: Leg) -> List<PlacedClip> {
  var clips = List<PlacedClip>(), carried = 0
  for cycle, gait in route.gaits {
    lands = route.frame_at(cycle + carried, gait.start(leg), gait.frames)
    lifts = route.frame_at(cycle + carried, gait.start(leg) + gait.planted(leg), gait.frames)
    clips.push(PlacedClip { lands, lifts })
    carried += seam_crossing(gait, route.gait_in(cycle + 1), leg)
  }

  clips
}

// This is 1 if a clip has drifted off the end of the loop and onto its beginning, and -1 for the
// other way. Its landing then belongs to a neighboring cycle, or the leg would gain or lose a step.
fn seam_crossing(from: Gait, to: Gait, leg: Leg) -> Int {
  ticks = from.frames * to.frames
  change = to.start(leg) * from.frames - from.start(leg) * to.frames
  (shorter_way(change, ticks) - change) / ticks
}
