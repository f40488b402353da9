// The body's journey: a gait for each cycle of a lap, which repeats for ever in both directions.
import ./gait { Gait, rounded_div }

pub type Route {
  pub readonly gaits: List<Gait>,
  pub readonly frames: Int,
  pub readonly distance: Int,
}
  claim @gaits.size > 0 and @frames > 0
  claim @frames == @gaits.sum(gait => gait.frames) and @distance == @gaits.sum(gait => gait.stride)

pub fn Route.new(gaits: [Gait]) -> Route {
  require gaits.size > 0

  Route { gaits, frames: gaits.sum(gait => gait.frames), distance: gaits.sum(gait => gait.stride) }
}

pub fn Route.gait_in(self, cycle: Int) -> Gait { @gaits[cycle.floor_mod(@gaits.size)] }

pub fn Route.first_frame(self, cycle: Int) -> Int {
  claim result == @beginning_of(cycle)

  earlier = @gaits[..cycle.floor_mod(@gaits.size)]
  cycle.floor_div(@gaits.size) * @frames + earlier.sum(gait => gait.frames)
}

// The frame that's nearest to `part / whole` cycles after the beginning of a cycle.
pub fn Route.frame_at(self, cycle: Int, part: Int, whole: Int) -> Int {
  proved require 0 <= part < 2 * whole
  claim result == @nearest_frame(cycle, part, whole)

  within = cycle + part.floor_div(whole)
  @first_frame(within) + rounded_div(part.floor_mod(whole) * @gait_in(within).frames, whole)
}

pub fn Route.cycle_at(self, frame: Int) -> Int {
  claim @beginning_of(result) <= frame < @beginning_of(result + 1)

  var cycle = frame.floor_div(@frames) * @gaits.size
  while @first_frame(cycle + 1) <= frame { cycle += 1 }

  cycle
}

// How far along the ground the body's middle is. Its speed is constant within each cycle.
pub fn Route.body_at(self, frame: Int) -> Int {
  cycle = @cycle_at(frame)
  earlier = @gaits[..cycle.floor_mod(@gaits.size)]
  start = cycle.floor_div(@gaits.size) * @distance + earlier.sum(gait => gait.stride)
  start + (frame - @first_frame(cycle)) * @gait_in(cycle).stride / @gait_in(cycle).frames
}

pub spec fn Route.length_of(self, cycle: Int) -> Int { @gaits[cycle.floor_mod(@gaits.size)].frames }

pub spec fn Route.beginning_of(self, cycle: Int) -> Int {
  laps = cycle.floor_div(@gaits.size)
  laps * @frames + @gaits[..cycle.floor_mod(@gaits.size)].sum(gait => gait.frames)
}

pub proof fn each_cycle_begins_as_the_last_ends(route: Route, cycle: Int) {
  claim route.beginning_of(0) == 0
  claim route.beginning_of(cycle + 1) == route.beginning_of(cycle) + route.length_of(cycle)
}

// What runs past the end of a cycle takes the same share of the next one, however long that is.
pub spec fn Route.nearest_frame(self, cycle: Int, part: Int, whole: Int) -> Int {
  require whole > 0

  if part < whole {
    return @beginning_of(cycle) + share_of(@length_of(cycle), part, whole)
  }

  @beginning_of(cycle + 1) + share_of(@length_of(cycle + 1), part - whole, whole)
}

// `part / whole` of some frames, to within half a frame.
pub spec fn share_of(frames: Int, part: Int, whole: Int) -> Int {
  require whole > 0
  claim -whole < 2 * (result * whole - part * frames) <= whole
  claim if frames == whole or part == 0 { result == part }

  (2 * part * frames + whole).floor_div(2 * whole)
}

pub proof fn a_span_keeps_its_share(route: Route, cycle: Int, start: Int, length: Int, whole: Int) {
  require 0 <= start < whole and 0 <= length < whole

  spec first = route.length_of(cycle)
  spec second = route.length_of(cycle + 1)
  spec frames =
    route.nearest_frame(cycle, start + length, whole) - route.nearest_frame(cycle, start, whole)
  claim (frames + 1) * whole > length * min(first, second)
  claim (frames - 1) * whole < length * max(first, second)

  // It's rounded once at each end, and `over` is the part of it that's in the second cycle.
  spec over = max(0, start + length - whole)
  spec exact = (length - over) * first + over * second
  each_cycle_begins_as_the_last_ends(route, cycle)
  prove -whole < frames * whole - exact < whole
}
