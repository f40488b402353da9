// A place in a walk: which frame it is, and how far down the lane the cow has come.
import ./gait { min_frames }
import ./legs { Leg }
import ./route { Route, each_cycle_begins_as_the_last_ends }
import ./walk { Pose, Print, Walk }

pub type Playhead {
  pub readonly cycle: Int = 0,
  frame: Int = 0,

  // How long the cycle was, so that the playhead keeps its place if that's changed.
  out_of: Int = min_frames,

  // This is added up move by move, since working it out from the stride would make the scenery jump
  // at every edit.
  traveled: Int = 0,
}
  claim 0 <= @frame < @out_of

pub fn Playhead.new() -> Playhead { Playhead {} }

pub fn Playhead.in_cycle(self, cycle: Int) -> Playhead { Playhead { ..self, cycle } }

pub fn Playhead.frame_of_cycle(self, route: Route) -> Int {
  claim 0 <= result < route.length_of(@cycle)

  @frame * route.gait_in(@cycle).frames / @out_of
}

pub fn Playhead.film_frame(self, route: Route) -> Int {
  route.first_frame(@cycle) + @frame_of_cycle(route)
}

// How far down the lane the walk's own ground begins.
pub spec fn Playhead.origin(self, route: Route) -> Int {
  @traveled - route.body_at(@film_frame(route))
}

pub fn Playhead.moved(self, route: Route, frames: Int) -> Playhead {
  claim result.film_frame(route) == @film_frame(route) + frames

  // However far it goes, forward or back, the ground stays where it is.
  claim result.origin(route) == @origin(route)

  now = @film_frame(route)
  next = now + frames
  cycle = route.cycle_at(next)
  proof each_cycle_begins_as_the_last_ends(route, cycle)
  Playhead {
    cycle,
    frame: next - route.first_frame(cycle),
    out_of: route.gait_in(cycle).frames,
    traveled: @traveled + route.body_at(next) - route.body_at(now),
  }
}

pub fn Playhead.pose(self, walk: Walk) -> Pose {
  claim is_posed(result, walk, @origin(walk.route), @film_frame(walk.route))

  walk.pose(@film_frame(walk.route)).moved_to(@traveled)
}

// The hooves are where the walk has them on a frame, if its ground begins at `origin`.
pub spec fn is_posed(pose: Pose, walk: Walk, origin: Int, frame: Int) -> Bool {
  every leg: Leg {
    pose.hooves.at(leg).x == origin + walk.place(leg, frame)
      and pose.hooves.at(leg).is_planted() == walk.is_down(leg, frame)
  }
}

// The prints on the lane, as far back as `reach` behind her.
pub fn Playhead.prints(self, walk: Walk, reach: Int) -> List<Print> {
  now = @film_frame(walk.route)
  body = walk.route.body_at(now)
  walk.prints(now, body - reach).map(print => Print { ..print, x: print.x - body + @traveled })
}

// Wherever she's moved to, a hoof has gone just as far along the lane as it has in the walk.
pub proof fn moving_adds_no_slide(from: Playhead, walk: Walk, frames: Int, leg: Leg) {
  spec to = from.moved(walk.route, frames)
  claim to.pose(walk).hooves.at(leg).x - from.pose(walk).hooves.at(leg).x
    == walk.hoof(leg, to.film_frame(walk.route)).x - walk.hoof(leg, from.film_frame(walk.route)).x
}
