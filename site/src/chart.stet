// What the timeline draws for one cycle, or some of a shot. It's read from the hooves and not from
// the cycle's gait, since in a transition a step can belong to a neighboring stride.
import ./footage { Footage }
import ./gait { Clip }
import ./legs { Leg, Legs, each_leg }
import ./walk { Pose, Walk }

// The clips are counted from the cycle's first frame, and may stick out at either end of it.
pub data Chart { frames: Int, clips: Legs<List<Clip>> }

pub fn Chart.new(walk: Walk, cycle: Int) -> Chart {
  claim result.frames == walk.route.length_of(cycle)

  // A clip covers a frame just when its hoof is on the ground.
  claim every leg: Leg {
    every frame in 0..result.frames {
      covers(result.clips.at(leg), frame)
        == walk.is_down(leg, walk.route.beginning_of(cycle) + frame)
    }
  }

  (first, frames) = (walk.route.first_frame(cycle), walk.route.gait_in(cycle).frames)
  Chart { frames, clips: each_leg(leg => clips_from(walk, leg, first, frames)) }
}

fn clips_from(walk: Walk, leg: Leg, first: Int, frames: Int) -> List<Clip> {
  claim every frame in 0..frames { covers(result, frame) == walk.is_down(leg, first + frame) }

  // A hoof that's already down is followed back to its landing.
  var at = 0
  while walk.hoof(leg, first + at).is_planted() { at -= 1 }

  var clips = List<Clip>()
  while at < frames {
    invariant every clip in clips { clip.start + clip.planted <= at }
    invariant every frame in 0..at { covers(clips, frame) == walk.is_down(leg, first + frame) }

    start = at
    while walk.hoof(leg, first + at).is_planted() {
      invariant at >= start and every frame in start..at { walk.is_down(leg, first + frame) }

      at += 1
    }

    if at > start { clips.push(Clip { start, planted: at - start }) }
    at += 1
  }

  clips
}

// The whole of a shot.
pub fn Chart.of_shot(footage: Footage) -> Chart {
  claim result.frames == footage.poses.size
  claim every leg: Leg {
    every frame, pose in footage.poses {
      covers(result.clips.at(leg), frame) == pose.hooves.at(leg).is_planted()
    }
  }

  Chart { frames: footage.poses.size, clips: each_leg(leg => clips_in(footage.poses, leg)) }
}

fn clips_in(poses: [Pose], leg: Leg) -> List<Clip> {
  claim every frame, pose in poses { covers(result, frame) == pose.hooves.at(leg).is_planted() }

  var clips = List<Clip>(), start = 0
  for at, pose in poses {
    invariant 0 <= start <= at and every clip in clips { clip.start + clip.planted <= start }
    invariant every frame in 0..at {
      (frame >= start or covers(clips, frame)) == poses[frame].hooves.at(leg).is_planted()
    }

    if pose.hooves.at(leg).is_planted() { continue }
    if at > start { clips.push(Clip { start, planted: at - start }) }
    start = at + 1
  }

  if poses.size > start { clips.push(Clip { start, planted: poses.size - start }) }
  clips
}

// The same, for just some of its frames.
pub fn Chart.excerpt(self, first: Int, frames: Int) -> Chart {
  claim result.frames == frames
  claim every leg: Leg {
    every frame in 0..frames {
      covers(result.clips.at(leg), frame) == covers(@clips.at(leg), first + frame)
    }
  }

  clips = each_leg(
    leg => @clips.at(leg)
      .map(clip => Clip { ..clip, start: clip.start - first })
      .filter(clip => clip.start < frames and clip.start + clip.planted > 0)
  )
  Chart { frames, clips }
}

spec fn covers(clips: [Clip], frame: Int) -> Bool {
  clips.any(clip => clip.start <= frame < clip.start + clip.planted)
}

fn Chart.is_planted(self, leg: Leg, frame: Int) -> Bool {
  @clips.at(leg).any(clip => 0 <= frame - clip.start < clip.planted)
}

pub fn Chart.planted(self, leg: Leg) -> Int {
  List.filled_by(@frames, frame => frame).count(frame => @is_planted(leg, frame))
}

fn Chart.hooves_down(self, frame: Int) -> Int { Leg.all.count(leg => @is_planted(leg, frame)) }

pub data SupportSpan { hooves_down: Int, frames: Int }

// The cycle, cut wherever the number of hooves on the ground changes.
pub fn Chart.support_spans(self) -> List<SupportSpan> {
  var spans = List<SupportSpan>()
  for frame in 0..@frames {
    hooves_down = @hooves_down(frame)
    if spans.last()?.hooves_down != hooves_down {
      spans.push(SupportSpan { hooves_down, frames: 0 })
    }

    spans[spans.size - 1].frames += 1
  }

  spans
}
