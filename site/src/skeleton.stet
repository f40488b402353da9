// Fits a cow's body to her hooves. The hooves come first, and nothing here can move them.
// Positions are measured from the ground below the body's middle.
import math { pi }
import ./footage { Footage }
import ./gait { Gait }
import ./legs { Leg, Legs, each_leg }
import ./point { Point, joint_between }
import ./schedule { Schedule }
import ./track { Hoof }
import ./walk { Pose }

// A hoof's position is the middle of its sole, and its toe is this far ahead of that.
const toe_length = 70

// A leg swings from this height, high in the shoulder or the hip.
const pivot_height = 1200.0

// The shoulder blade and the thigh give as the leg swings, but only until they're this long.
const max_haunch = 680.0

// As she stands, each far leg is drawn this much nearer her middle, or the near one would hide it.
// That fades to nothing once its hoof is `offset_reach` from where it stands.
const standing_offset = 190
const offset_reach = 600

// `top` is the elbow or the stifle, and `middle` is the knee or the hock. The hoof is tipped
// forward about its toe by `tilt` degrees.
pub data Limb { pivot: Point, top: Point, middle: Point, fetlock: Point, toe: Point, tilt: F64 }

// `shoulders` and `hips` are how far each has risen, and `arch` is how far the back is humped.
// `nod` raises the head and `swish` swings the tail, in degrees. Each whole limb is drawn
// farther forward by its offset.
pub data Skeleton {
  limbs: Legs<Limb>,
  offsets: Legs<Int> = each_leg(_ => 0),
  shoulders: F64,
  hips: F64,
  arch: F64,
  nod: F64,
  swish: F64,
}

// `standing` is the distance from `top` to the fetlock when the leg bears weight.
data Bones { pivot_x: F64, upper: F64, lower: F64, standing: F64, bends: F64 }

const fore_bones = Bones { pivot_x: 530.0, upper: 360.0, lower: 280.0, standing: 640.0, bends: 1.0 }

const hind_bones = Bones {
  pivot_x: -470.0,
  upper: 400.0,
  lower: 340.0,
  standing: 705.0,
  bends: -1.0,
}

pub fn skeleton_for(gait: Gait, pose: Pose) -> Skeleton {
  fitted(gait, pose, 1.0, worst_sparing(gait))
}

pub fn skeleton_in(footage: Footage, frame: Int) -> Skeleton {
  schedule = footage.schedule
  index = schedule.index_at(frame)
  stretch = schedule.stretches[index]
  effort = stretch.effort(frame - schedule.first_frame(index))

  // If she sets off in another gait than she stopped in, her back changes as she gathers speed.
  stood = worst_sparing(schedule.stretches[max(0, index - 1)].gait)
  worst = effort * worst_sparing(stretch.gait) + (1.0 - effort) * stood
  pose = footage.poses[frame]
  offsets = each_leg(leg => offset_in(schedule, leg, pose.hooves.at(leg).x))
  Skeleton { ..fitted(stretch.gait, pose, effort, worst), offsets }
}

// How far forward of its place a leg is drawn from the side, when its hoof is at `x`. That goes by
// the ground and not by the frame, so a planted hoof still never slides in the picture.
pub fn offset_in(schedule: Schedule, leg: Leg, x: Int) -> Int {
  if leg.right > 0 { return 0 }
  var distance = 0, from_a_stand = offset_reach
  for stretch in schedule.stretches {
    if stretch.is_stand() {
      from_a_stand = min(from_a_stand, (x - leg.ahead - distance).abs())
    }

    distance += stretch.length()
  }

  offset = standing_offset * (offset_reach - from_a_stand) / offset_reach
  if leg.is_fore() { -offset } else { offset }
}

// Her bounce and her flinch die away with her `effort`, but her back stays arched.
fn fitted(gait: Gait, pose: Pose, effort: F64, worst: F64) -> Skeleton {
  shoulders = rise(gait, pose, effort, :left_fore, :right_fore)
  hips = rise(gait, pose, effort, :left_hind, :right_hind)

  // A lame cow arches her back and carries her head low. She throws it up as a sore fore leg takes
  // her weight, and down as a sore hind leg does.
  flinching = 80.0 * flinch(gait, pose, :left_fore, :right_fore)
    - 45.0 * flinch(gait, pose, :left_hind, :right_hind)
  Skeleton {
    limbs: each_leg(leg => limb_for(leg, pose, if leg.is_fore() { shoulders } else { hips })),
    shoulders,
    hips,
    arch: 900.0 * worst,
    nod: effort * flinching - 60.0 * worst - 0.09 * shoulders,
    swish: 50.0 * effort * springiness(gait) - 0.01 * reach(pose, :left_hind),
  }
}

// How far the hoof is ahead of where it stands at rest.
fn reach(pose: Pose, leg: Leg) -> F64 { F64(pose.hooves.at(leg).x - pose.body - leg.ahead) }

fn progress_of(hoof: Hoof) -> F64 { F64(hoof.progress) / 1000.0 }

// The share of its full weight that a hoof bears.
fn load(hoof: Hoof) -> F64 {
  if hoof.is_planted() { (pi * progress_of(hoof)).sin() } else { 0.0 }
}

// This is 0 for a walk, in which the body vaults over its legs, and 1 for a run, where it bounces.
fn springiness(gait: Gait) -> F64 {
  duty = F64(Leg.all.sum(leg => gait.planted(leg))) / F64(4 * gait.frames)
  ((0.6 - duty) / 0.25).clamp(0.0, 1.0)
}

// How much less of the cycle the left hoof is down for than the right.
fn sparing(gait: Gait, left: Leg, right: Leg) -> F64 {
  (F64(gait.planted(right) - gait.planted(left)) / F64(gait.frames)).clamp(-0.25, 0.25)
}

fn worst_sparing(gait: Gait) -> F64 {
  max(sparing(gait, :left_fore, :right_fore).abs(), sparing(gait, :left_hind, :right_hind).abs())
}

// This is positive while the sorer leg of a pair bears the weight, and negative for the other.
fn flinch(gait: Gait, pose: Pose, left: Leg, right: Leg) -> F64 {
  sparing(gait, left, right) * (load(pose.hooves.at(left)) - load(pose.hooves.at(right)))
}

// How far the body is above its standing height, at the end that this pair of legs carries.
fn rise(gait: Gait, pose: Pose, effort: F64, left: Leg, right: Leg) -> F64 {
  (a, b) = (pose.hooves.at(left), pose.hooves.at(right))
  vault = -min(150.0, (reach(pose, left).powi(2) + reach(pose, right).powi(2)) / 9000.0)
  bounce = 0.5 * F64(min(a.height, b.height)) - 70.0 * max(load(a), load(b))
  vault + effort * springiness(gait) * bounce + effort * 200.0 * flinch(gait, pose, left, right)
}

fn limb_for(leg: Leg, pose: Pose, risen: F64) -> Limb {
  bones = if leg.is_fore() { fore_bones } else { hind_bones }
  hoof = pose.hooves.at(leg)
  pivot = Point(bones.pivot_x, pivot_height + risen)
  toe = Point(F64(hoof.x + toe_length - pose.body), F64(hoof.height))
  tilt = tilt_of(hoof)
  fetlock = toe.plus(Point(-110.0, 150.0).turned(-tilt))

  // The leg folds to take up most of the hoof's lift, unless it needs that length to reach.
  span = max(bones.standing - 0.65 * F64(hoof.height), fetlock.distance_to(pivot) - max_haunch)
  top = fetlock.plus(fetlock.direction_to(pivot).times(span))
  middle = joint_between(top, fetlock, bones.upper, bones.lower, bones.bends)
  Limb { pivot, top, middle, fetlock, toe, tilt }
}

// The heel peels up just before the toe leaves. The hoof then trails, and levels out to land.
fn tilt_of(hoof: Hoof) -> F64 {
  progress = progress_of(hoof)
  if hoof.is_planted() { return 30.0 * max(0.0, (progress - 0.8) / 0.2) }
  (1.0 - progress) * (30.0 + 90.0 * (pi * progress).sin())
}
