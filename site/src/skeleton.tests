import ./measures { longest_stride }
import ./presets { Preset }
import ./samples { AnyGait }
import ./walk { Walk }

fn skeleton_at(gait: Gait, frame: Int) -> Skeleton {
  skeleton_for(gait, Walk.steady(gait).pose(frame))
}

fn is_stretched(gait: Gait, leg: Leg, frame: Int) -> Bool {
  limb = skeleton_at(gait, frame).limbs.at(leg)
  bones = if leg.is_fore() { fore_bones } else { hind_bones }
  not limb.top.distance_to(limb.middle).is_near(bones.upper, 0.01)
    or not limb.middle.distance_to(limb.fetlock).is_near(bones.lower, 0.01)
}

test "no preset stretches a bone" {
  gait = each(Preset.all).gait()
  for frame in 0..gait.frames {
    expect not Leg.all.any(leg => is_stretched(gait, leg, frame))
  }
}

test "a planted leg isn't stretched by a stride that's said to be in reach" (
  sample: AnyGait,
  leg: Leg,
) {
  gait = Gait { ..sample.gait(), stride: longest_stride(sample.gait()) }
  for frame in 0..gait.planted(leg) { expect not is_stretched(gait, leg, gait.start(leg) + frame) }
}

test "any gait can be drawn, with each toe where its hoof is" (
  sample: AnyGait,
  leg: Leg,
  frame: u8,
) {
  pose = Walk.steady(sample.gait()).pose(frame)
  limb = skeleton_for(sample.gait(), pose).limbs.at(leg)
  hoof = pose.hooves.at(leg)
  expect limb.toe == Point(F64(hoof.x - pose.body + 70), F64(hoof.height))
  expect limb.middle.x.is_finite() and limb.middle.y > 0.0
}

test "a lame cow arches her back, and lifts her head over a sore fore leg" {
  lame = Preset.fore_limp.gait()
  (on_sore_leg, on_sound_leg) = (skeleton_at(lame, 3), skeleton_at(lame, 21))
  expect on_sore_leg.nod > on_sound_leg.nod + 10.0
  expect on_sore_leg.arch > 50.0 and skeleton_at(Preset.walk.gait(), 3).arch == 0.0
}
