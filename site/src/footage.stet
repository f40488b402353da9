// Her pose on every frame of a shot. The picture and the export both read it from here.
import ./hoof_rules { poses_never_go_back, poses_never_slide }
import ./legs { Leg, Legs, each_leg }
import ./schedule { Schedule }
import ./timing { is_down, is_settled, is_unhurried, no_hoof_stutters }
import ./track { Hoof }
import ./trail { Beat, Trail }
import ./walk { Pose, Print }

// `beyond` is how she would carry on after the last frame, with her last stride or stand once more.
pub type Footage {
  pub readonly schedule: Schedule,
  pub readonly poses: List<Pose>,
  pub readonly beyond: List<Pose>,
}
  claim poses_never_slide(@poses) and poses_never_go_back(@poses)
  // Both are still so as she carries on.
  claim poses_never_slide(@poses + @beyond) and poses_never_go_back(@poses + @beyond)

// Each leg's trail places its hoof on every frame, and a pose gathers the four.
pub fn Footage.new(schedule: Schedule) -> Footage {
  claim result.schedule == schedule and result.poses.size == schedule.frames()
  claim stands_are_square(result.poses, schedule)
  claim settled_strides_follow_clips(result.poses, schedule)
  claim every i in 0..schedule.stretches.size {
    every leg: Leg { poses_follow_timing(result.poses, schedule, i, leg) }
  }

  trails = each_leg(leg => trail_through(schedule, leg))
  hooves = each_leg(leg => trails.at(leg).hooves())
  lead = schedule.stretches[0].frames()
  frames = schedule.frames()
  more = schedule.stretches[schedule.stretches.size - 1].frames()
  poses = List.filled_by(frames, at => pose_on(lead + at, trails, hooves))
  beyond = List.filled_by(more, at => pose_on(lead + frames + at, trails, hooves))
  prove every i in 0..schedule.stretches.size {
    every leg: Leg { poses_follow_timing(poses, schedule, i, leg) }
  } by {
    timing_passes_to_the_poses(poses, trails.at(leg).beats, lead, schedule, i, leg)
  }

  proof timed_poses_follow_clips(poses, schedule)
  Footage { schedule, poses, beyond }
}

// A shot may begin or end in mid stride. So the trail begins a stretch early, to find where a hoof
// has come from, and goes on for two more, to find where it will land.
fn trail_through(schedule: Schedule, leg: Leg) -> Trail {
  claim result.leg == leg
  claim every i in 0..schedule.stretches.size {
    beats_follow_stretch(result.beats, schedule.stretches[0].frames(), schedule, i, leg)
  }

  stretches = schedule.stretches
  (first, last) = (stretches[0], stretches[stretches.size - 1])
  var trail = Trail(leg, -first.length())
  trail.add(first, first, first)
  for i, now in stretches {
    invariant trail.leg == leg and trail.distance == schedule.distance_at(i)
    invariant trail.beats.size == first.frames() + schedule.first_frame(i)
    invariant every done in 0..i {
      beats_follow_stretch(trail.beats, first.frames(), schedule, done, leg)
    }

    trail.add(stretches.get(i - 1) else first, now, stretches.get(i + 1) else last)
  }

  trail.add(last, last, last)
  trail.add(last, last, last)
  trail
}

fn pose_on(beat: Int, trails: Legs<Trail>, hooves: Legs<List<Hoof>>) -> Pose {
  // Her body goes by the stretches alone, so it's the same on all four trails, and any would do.
  body = trails.left_hind.beats[beat].body
  Pose { body, hooves: each_leg(leg => hooves.at(leg)[beat]) }
}

// Whether each frame is in a stand, and then each of those beyond.
pub fn Footage.standing(self) -> List<Bool> {
  stretches = @schedule.stretches
  (stretches + [stretches[stretches.size - 1]]).flat_map(
    it => List.filled(it.frames(), it.is_stand())
  )
}

fn Footage.is_down(self, leg: Leg, frame: Int) -> Bool {
  0 <= frame < @poses.size and @poses[frame].hooves.at(leg).is_planted()
}

// The prints that she has made in the shot by this frame, as far back as `reach` behind her.
pub fn Footage.prints(self, frame: Int, reach: Int) -> List<Print> {
  var prints = List<Print>()
  for leg in Leg.all {
    for at in reverse 0..=frame {
      x = @poses[at].hooves.at(leg).x
      if x < @poses[frame].body - reach { break }
      if @is_down(leg, at) and not @is_down(leg, at - 1) { prints.push(Print { leg, x }) }
    }
  }

  prints
}

// The rest of this file is for the claims. First comes what's proved of her poses.

// Through a stand, her body stays where it is, and each hoof is planted under its hip or shoulder.
spec fn stands_are_square(poses: [Pose], schedule: Schedule) -> Bool {
  every i, stretch in schedule.stretches {
    every frame in schedule.first_frame(i)..schedule.first_frame(i + 1) {
      0 <= frame < poses.size
        and if stretch.is_stand() { is_square_at(poses[frame], schedule.distance_at(i)) }
    }
  }
}

spec fn is_square_at(pose: Pose, distance: Int) -> Bool {
  pose.body == distance and every leg: Leg {
    pose.hooves.at(leg).height == 0 and pose.hooves.at(leg).x == distance + leg.ahead
  }
}

// In a stride between two of its own gait, each hoof is down just when its clip says.
spec fn settled_strides_follow_clips(poses: [Pose], schedule: Schedule) -> Bool {
  stretches = schedule.stretches
  every i in 1..stretches.size - 1 {
    every frame in schedule.first_frame(i)..schedule.first_frame(i + 1) {
      0 <= frame < poses.size and every leg: Leg {
        if is_settled(stretches[i - 1], stretches[i], stretches[i + 1]) {
          poses[frame].hooves.at(leg).is_planted()
            == stretches[i].gait.is_planted(leg, frame - schedule.first_frame(i))
        }
      }
    }
  }
}

// In a stride between two others, a hoof is never down or up for one frame alone, so long as none
// of their three clips is.
pub proof fn no_hoof_stutters_in_a_shot(schedule: Schedule, i: Int, leg: Leg, frame: Int) {
  require 0 < i < schedule.stretches.size - 1
  require every near in i - 1..=i + 1 { is_unhurried(schedule.stretches[near], leg) }
  require schedule.first_frame(i) <= frame < schedule.first_frame(i + 1)
  claim not stutters_on(Footage(schedule).poses, leg, frame)

  timed_poses_dont_stutter(Footage(schedule).poses, schedule, i, leg, frame)
}

spec fn stutters_on(poses: [Pose], leg: Leg, frame: Int) -> Bool {
  0 < frame < poses.size - 1
    and (poses[frame].hooves.at(leg).height == 0) != (poses[frame - 1].hooves.at(leg).height == 0)
    and (poses[frame].hooves.at(leg).height == 0) != (poses[frame + 1].hooves.at(leg).height == 0)
}

// Then comes how it's proved. timing.stet says when a hoof is down, a trail's beats follow that,
// and the poses follow the beats. So what timing.stet proves is true of her poses too.

// What timing.stet says, `at` frames into stretch `i`. At each end of a shot, a stretch is its own
// neighbor.
spec fn timing_says_down(schedule: Schedule, i: Int, leg: Leg, at: Int) -> Bool {
  require 0 <= i < schedule.stretches.size

  stretches = schedule.stretches
  is_down(
    stretches[max(i - 1, 0)],
    stretches[i],
    stretches[min(i + 1, stretches.size - 1)],
    leg,
    at,
  )
}

// The beats have the stretch's stand, if it is one, and its timing. They're `lead` frames late.
spec fn beats_follow_stretch(
  beats: [Beat],
  lead: Int,
  schedule: Schedule,
  i: Int,
  leg: Leg,
) -> Bool {
  require 0 <= i < schedule.stretches.size

  stretch = schedule.stretches[i]
  first = lead + schedule.first_frame(i)
  0 <= first
    and first + stretch.frames() <= beats.size
    and every at in first..first + stretch.frames() {
      beats[at].is_standing == stretch.is_stand()
        and (if stretch.is_stand() { beats[at].body == schedule.distance_at(i) })
        and beats[at].is_down == timing_says_down(schedule, i, leg, at - first)
    }
}

spec fn poses_follow_beats(poses: [Pose], beats: [Beat], lead: Int, leg: Leg) -> Bool {
  0 <= lead and lead + poses.size <= beats.size and every frame in 0..poses.size {
    (poses[frame].hooves.at(leg).height == 0) == beats[lead + frame].is_down
  }
}

spec fn poses_follow_timing(poses: [Pose], schedule: Schedule, i: Int, leg: Leg) -> Bool {
  require 0 <= i < schedule.stretches.size

  first = schedule.first_frame(i)
  0 <= first
    and first + schedule.stretches[i].frames() <= poses.size
    and every frame in first..first + schedule.stretches[i].frames() {
      (poses[frame].hooves.at(leg).height == 0) == timing_says_down(schedule, i, leg, frame - first)
    }
}

proof fn timing_passes_to_the_poses(
  poses: [Pose],
  beats: [Beat],
  lead: Int,
  schedule: Schedule,
  i: Int,
  leg: Leg,
) {
  require 0 <= i < schedule.stretches.size and poses.size == schedule.frames()
  require beats_follow_stretch(beats, lead, schedule, i, leg)
  require poses_follow_beats(poses, beats, lead, leg)
  claim poses_follow_timing(poses, schedule, i, leg)
}

proof fn timed_poses_follow_clips(poses: [Pose], schedule: Schedule) {
  require every i in 0..schedule.stretches.size {
    every leg: Leg { poses_follow_timing(poses, schedule, i, leg) }
  }

  claim settled_strides_follow_clips(poses, schedule)
}

proof fn timed_poses_dont_stutter(poses: [Pose], schedule: Schedule, i: Int, leg: Leg, frame: Int) {
  require 0 < i < schedule.stretches.size - 1
  require is_unhurried(schedule.stretches[i - 1], leg)
    and is_unhurried(schedule.stretches[i], leg)
    and is_unhurried(schedule.stretches[i + 1], leg)
  require poses_follow_timing(poses, schedule, i - 1, leg)
    and poses_follow_timing(poses, schedule, i, leg)
    and poses_follow_timing(poses, schedule, i + 1, leg)
  require schedule.first_frame(i) <= frame < schedule.first_frame(i + 1)
  claim not stutters_on(poses, leg, frame)

  spec stretches = schedule.stretches
  prove schedule.first_frame(i) == schedule.first_frame(i - 1) + stretches[i - 1].gait.frames
  prove schedule.first_frame(i + 1) == schedule.first_frame(i) + stretches[i].gait.frames
  no_hoof_stutters(
    stretches[max(i - 2, 0)],
    stretches[i - 1],
    stretches[i],
    stretches[i + 1],
    stretches[min(i + 2, stretches.size - 1)],
    leg,
    frame - schedule.first_frame(i),
  )
}
