// What is to be exported, still on the page's frames. A loop, a transition and a shot each become a
// reel, and from there on the export treats them alike.
import ./footage { Footage }
import ./hoof_rules { pose_does_not_slide, poses_never_go_back, poses_never_slide }
import ./legs { Leg }
import ./naming { name_of }
import ./walk { Pose, Walk, no_place_changes_underfoot }

pub type StrideCount = Int where 1 <= it <= 100

// In a shot, a join's stride and a whole stand each count as one of these.
pub data ReelStride { first_frame: Int, frames: Int, length: Int, name: Text }

// The export lasts for `frames`. The poses go on past that, since its last rows depend on what
// would come next. `standing` says which of them are in a stand.
pub type Reel {
  pub readonly frames: Int,
  pub readonly strides: List<ReelStride>,
  pub readonly poses: List<Pose>,
  pub readonly standing: List<Bool>,
}
  claim poses_never_slide(@poses)

pub fn Reel.of_walk(walk: Walk, strides: StrideCount) -> Reel {
  claim result.frames == walk.route.beginning_of(strides) and follows_walk(result.poses, walk)

  poses = poses_of(walk, walk.route.first_frame(strides + 1))
  Reel {
    frames: walk.route.first_frame(strides),
    strides: List.filled_by(strides, cycle => {
      gait = walk.route.gait_in(cycle)
      ReelStride {
        first_frame: walk.route.first_frame(cycle),
        frames: gait.frames,
        length: gait.stride,
        name: name_of(gait).in_full(),
      }
    }),
    poses,
    standing: List.filled(poses.size, false),
  }
}

pub fn Reel.of_shot(footage: Footage) -> Reel {
  claim result.frames == footage.poses.size and result.poses == footage.poses + footage.beyond
  claim poses_never_go_back(result.poses)

  schedule = footage.schedule
  Reel {
    frames: footage.poses.size,
    strides: List.filled_by(schedule.stretches.size, i => {
      stretch = schedule.stretches[i]
      ReelStride {
        first_frame: schedule.first_frame(i),
        frames: stretch.frames(),
        length: stretch.length(),
        name: stretch.name(),
      }
    }),
    poses: footage.poses + footage.beyond,
    standing: footage.standing(),
  }
}

fn poses_of(walk: Walk, frames: Int) -> List<Pose> {
  claim result.size == frames and follows_walk(result, walk) and poses_never_slide(result)

  poses = List.filled_by(frames, frame => walk.pose(frame))
  prove every frame in 1..poses.size { pose_does_not_slide(poses[frame - 1], poses[frame]) } by {
    no_place_changes_underfoot(walk, frame - 1)
  }

  poses
}

// On each frame, every hoof is where the walk has it.
spec fn follows_walk(poses: [Pose], walk: Walk) -> Bool {
  every frame, pose in poses {
    every leg: Leg {
      pose.hooves.at(leg).x == walk.place(leg, frame)
        and pose.hooves.at(leg).is_planted() == walk.is_down(leg, frame)
    }
  }
}
