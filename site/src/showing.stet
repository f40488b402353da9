// What the loop and the shot each give the page to show.
import ./chart { Chart }
import ./gait { Gait }
import ./scenery { view_left }
import ./skeleton { Skeleton }
import ./stretch { Motion }
import ./walk { Pose, Print }

// What stays the same from frame to frame. `frames` is the length of the cycle or the whole shot.
// The rest is about the stride or the stand that she's in, which begins at `first_frame`.
pub data Showing {
  is_playing: Bool,
  frames: Int,
  first_frame: Int,
  gait: Gait,
  motion: Motion,
  chart: Chart,
}

// What changes on every frame. `frame` counts from 0, through the cycle or the whole shot.
pub data Picture { frame: Int, pose: Pose, skeleton: Skeleton, prints: List<Print> }

// How far behind her a print can be seen.
pub const print_reach = 100 - view_left
