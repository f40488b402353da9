// Where one hoof is on every frame, however far before or after frame 0.
import ./hoof_rules { hoof_does_not_slide, hooves_never_slide }

// `x` is along the ground and `height` is above it. `progress` is how far the hoof is through its
// time on the ground or in the air, in thousandths.
pub data Hoof { x: Int, height: Int, progress: Int } where height >= 0

pub fn Hoof.is_planted(self) -> Bool { @height == 0 }

pub fn slides(before: Hoof, after: Hoof) -> Bool {
  claim result == not hoof_does_not_slide(before, after)

  before.is_planted() and after.is_planted() and before.x != after.x
}

// A hoof stands at `from` for `planted` frames, and is then in the air for `swinging` frames on its
// way to `to`, rising as high as `lift`.
pub data Step { from: Int, to: Int, planted: Int, swinging: Int, lift: Int }
  where planted >= 1 and swinging >= 1

pub fn Step.frames(self) -> Int { @planted + @swinging }

fn Step.hoof(self, frame: Int) -> Hoof {
  claim result.is_planted() == (frame < @planted)
  claim if result.is_planted() { result.x == @from }

  if frame < @planted {
    return Hoof { x: @from, height: 0, progress: (1000 * frame + 500) / @planted }
  }

  flying_hoof(@from, @to, @lift, frame - @planted, @swinging)
}

// The hoof eases off the ground and onto it, along a smoothstep, and its height is a parabola.
pub fn flying_hoof(from: Int, to: Int, lift: Int, frame: Int, frames: Int) -> Hoof {
  require 0 <= frame < frames
  claim result.height > 0 and result.x == flown(from, to, 1000 * (frame + 1) / (frames + 1))

  progress = 1000 * (frame + 1) / (frames + 1)
  eased = progress * progress * (3000 - 2 * progress)
  Hoof {
    x: from + (to - from) * eased / 1_000_000_000,
    height: max(1, lift * 4 * progress * (1000 - progress) / 1_000_000),
    progress,
  }
}

spec fn flown(from: Int, to: Int, progress: Int) -> Int {
  from + (to - from) * smoothstep(progress) / 1_000_000_000
}

spec fn smoothstep(progress: Int) -> Int { progress * progress * (3000 - 2 * progress) }

pub proof fn a_flying_hoof_goes_forward(from: Int, to: Int, frame: Int, frames: Int) {
  require from <= to and 0 <= frame < frames

  spec before = 1000 * frame / (frames + 1)
  spec now = 1000 * (frame + 1) / (frames + 1)
  claim from <= flown(from, to, before) <= flown(from, to, now) <= to

  smoothstep_rises(0, before)
  smoothstep_rises(before, now)
}

proof fn smoothstep_rises(before: Int, now: Int) {
  require 0 <= before <= now <= 1000
  claim smoothstep(before) <= smoothstep(now)

  if before == now { return }
  smoothstep_rises(before, now - 1)
}

// One lap of steps, which begins on the frame `first_landing` and repeats for ever, each time
// `distance` farther on.
pub type Track { pub readonly first_landing: Int, distance: Int, lap: List<Hoof> }
  claim hooves_never_slide(@lap)
  // A lap ends in the air, so the hoof can't slide from one lap into the next.
  claim @lap.size > 0 and not @lap[@lap.size - 1].is_planted()

pub fn Track.new(first_landing: Int, step: Step) -> Track {
  claim result.frames() == step.frames() and result.first_landing == first_landing
  claim every at in 0..step.frames() { result.is_down(at) == (at < step.planted) }
  claim every frame: AnyFrame {
    result.hoof(frame).is_planted()
      == ((frame - first_landing).floor_mod(step.frames()) < step.planted)
  }

  lap = List.filled_by(step.frames(), frame => step.hoof(frame))
  Track { first_landing, distance: step.to - step.from, lap }
}

pub fn Track.add(edit self, step: Step) {
  claim @frames() == old @frames() + step.frames() and @first_landing == old @first_landing
  claim every at in 0..old @frames() { @is_down(at) == (old self).is_down(at) }
  claim every at in old @frames()..@frames() { @is_down(at) == (at < old @frames() + step.planted) }

  @lap.append(List.filled_by(step.frames(), frame => step.hoof(frame)))
  @distance += step.to - step.from
}

pub fn Track.frames(self) -> Int { @lap.size }

// Whether the hoof is planted this many frames into its lap.
pub spec fn Track.is_down(self, at: Int) -> Bool { 0 <= at < @lap.size and @lap[at].height == 0 }

pub spec fn Track.place(self, frame: Int) -> Int {
  elapsed = frame - @first_landing
  @lap[elapsed.floor_mod(@lap.size)].x + elapsed.floor_div(@lap.size) * @distance
}

pub fn Track.hoof(self, frame: Int) -> Hoof {
  claim result.x == @place(frame)
  claim result.is_planted() == @is_down((frame - @first_landing).floor_mod(@frames()))

  elapsed = frame - @first_landing
  hoof = @lap[elapsed.floor_mod(@lap.size)]
  Hoof { ..hoof, x: hoof.x + elapsed.floor_div(@lap.size) * @distance }
}

// The frames that proofs cover, which is over a thousand years of film either side of frame 0. Far
// enough beyond that, a distance wouldn't fit in an Int.
pub type AnyFrame = Int where -1_000_000_000_000 <= it <= 1_000_000_000_000

pub proof fn no_track_slides(track: Track, frame: AnyFrame) {
  claim hoof_does_not_slide(track.hoof(frame), track.hoof(frame + 1))
}
