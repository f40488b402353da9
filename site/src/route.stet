// The body's journey: a gait for each cycle of a lap, which repeats for ever in both directions.
import ./gait { Gait, rounded_div }

pub type Route {
  pub readonly gaits: List<Gait>,
  pub readonly frames: Int,
  pub readonly distance: Int,
}
  claim @gaits.size > 0 and @frames > 0
  claim @frames == @gaits.sum(gait => gait.frames) and @distance == @gaits.sum(gait => gait.stride)

pub fn Route.new(gaits: [Gait]) -> Route {
  require gaits.size > 0

  Route { gaits, frames: gaits.sum(gait => gait.frames), distance: gaits.sum(gait => gait.stride) }
}

pub fn Route.gait_in(self, cycle: Int) -> Gait { @gaits[cycle.floor_mod(@gaits.size)] }

pub fn Route.first_frame(self, cycle: Int) -> Int {
  earlier = @gaits[..cycle.floor_mod(@gaits.size)]
  cycle.floor_div(@gaits.size) * @frames + earlier.sum(gait => gait.frames)
}

// The frame that's nearest to `part / whole` cycles after the beginning of a cycle.
pub fn Route.frame_at(self, cycle: Int, part: Int, whole: Int) -> Int {
  within = cycle + part.floor_div(whole)
  @first_frame(within) + rounded_div(part.floor_mod(whole) * @gait_in(within).frames, whole)
}

pub fn Route.cycle_at(self, frame: Int) -> Int {
  var cycle = frame.floor_div(@frames) * @gaits.size
  while @first_frame(cycle + 1) <= frame { cycle += 1 }

  cycle
}

// How far along the ground the body's middle is. Its speed is constant within each cycle.
pub fn Route.body_at(self, frame: Int) -> Int {
  cycle = @cycle_at(frame)
  earlier = @gaits[..cycle.floor_mod(@gaits.size)]
  start = cycle.floor_div(@gaits.size) * @distance + earlier.sum(gait => gait.stride)
  start + (frame - @first_frame(cycle)) * @gait_in(cycle).stride / @gait_in(cycle).frames
}
