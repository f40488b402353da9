// What the loop and the shot each give the page to show.
import ./chart { Chart }
import ./gait { Gait }
import ./scenery { view_left }
import ./skeleton { Skeleton }
import ./stretch { Motion }
import ./walk { Pose, Print }

// `frame` counts from 0 through `frames`, which is the cycle or the whole shot. The gait, the
// motion and the chart are of the stride or the stand that she's in, which begins at `first_frame`.
pub data Showing {
  is_playing: Bool,
  frame: Int,
  frames: Int,
  first_frame: Int,
  gait: Gait,
  motion: Motion,
  chart: Chart,
  pose: Pose,
}

// This is apart from the rest, so that it isn't worked out for a frame that's passed undrawn.
pub data Picture { skeleton: Skeleton, prints: List<Print> }

// How far behind her a print can be seen.
pub const print_reach = 100 - view_left
