import ./film { Cow, Film }
import ./presets { Preset }
import ./reach { longest_stride }
import ./samples { AnyFilm, AnyGait, changing, film_of, footage_of, shot_of }
import ./shot { Action, ChangeStrides }
import ./walk { Walk }

fn skeleton_at(gait: Gait, frame: Int) -> Skeleton {
  skeleton_for(gait, Walk.steady(gait).pose(frame))
}

fn is_stretched(gait: Gait, leg: Leg, frame: Int) -> Bool {
  has_stretched(skeleton_at(gait, frame), leg)
}

fn has_stretched(skeleton: Skeleton, leg: Leg) -> Bool {
  limb = skeleton.limbs.at(leg)
  bones = if leg.is_fore() { fore_bones } else { hind_bones }
  not limb.top.distance_to(limb.middle).is_near(bones.upper, 0.01)
    or not limb.middle.distance_to(limb.fetlock).is_near(bones.lower, 0.01)
}

test "no preset stretches a bone" {
  gait = each(Preset.all).gait()
  for frame in 0..gait.frames {
    expect not Leg.all.any(leg => is_stretched(gait, leg, frame))
  }
}

test "a planted leg isn't stretched by a stride that's said to be in reach" (
  sample: AnyGait,
  leg: Leg,
) {
  gait = Gait { ..sample.gait(), stride: longest_stride(sample.gait()) }
  for frame in 0..gait.planted(leg) { expect not is_stretched(gait, leg, gait.start(leg) + frame) }
}

test "any gait can be drawn, with each toe where its hoof is" (
  sample: AnyGait,
  leg: Leg,
  frame: u8,
) {
  pose = Walk.steady(sample.gait()).pose(frame)
  limb = skeleton_for(sample.gait(), pose).limbs.at(leg)
  hoof = pose.hooves.at(leg)
  expect limb.toe == Point(F64(hoof.x - pose.body + 70), F64(hoof.height))
  expect limb.middle.x.is_finite() and limb.middle.y > 0.0
}

test "a lame cow arches her back, and lifts her head over a sore fore leg" {
  lame = Preset.fore_limp.gait()
  (on_sore_leg, on_sound_leg) = (skeleton_at(lame, 3), skeleton_at(lame, 21))
  expect on_sore_leg.nod > on_sound_leg.nod + 10.0
  expect on_sore_leg.arch > 50.0 and skeleton_at(Preset.walk.gait(), 3).arch == 0.0
}

test "a lame cow keeps her arched back as she stands, and a sound one has none" {
  clover = footage_of(Film(), :clover)
  walking = skeleton_at(Preset.hind_limp.gait(), 0).arch
  for frame in 0..264 {
    expect skeleton_in(clover, frame).arch.is_near(walking, 0.001)
  }

  expect walking > 50.0 and skeleton_in(footage_of(Film()), 0).arch == 0.0

  only_standing = Film().with_shot(:clover, shot_of([:stand(5)]))
  expect skeleton_in(footage_of(only_standing, :clover), 0).arch == walking
}

test "a cow that has gone lame stands lame, and straightens as she walks off sound" {
  footage = footage_of(film_of([
    :stand(1), :strides(:cow(:daisy), 1), :strides(:cow(:clover), 1), :stand(1),
    :strides(:cow(:daisy), 1),
  ]))

  // The second stand is after 1 + 32 + 32 + 102 + 36 + 36 frames.
  arches = [0, 239, 240, 256, 272].map(frame => skeleton_in(footage, frame).arch.round())
  expect arches == [0.0, 100.0, 100.0, 50.0, 0.0]
}

test "she stands still and level, with her heels down" {
  footage = footage_of(Film(), each(Cow.all))
  standing = skeleton_in(footage, 0)
  expect standing.hips == 0.0 and Leg.all.all(leg => standing.limbs.at(leg).tilt == 0.0)
  for frame in 0..24 {
    expect skeleton_in(footage, frame) == standing
    expect skeleton_in(footage, footage.poses.size - 1 - frame) == standing
  }
}

test "no preset stretches a bone as she starts or stops, however it's shifted" {
  gait = each(Preset.all).gait()
  for shift in 0..gait.frames {
    footage = footage_of(Film().with_gait(:daisy, gait.shifted(shift)))
    for frame in 0..footage.poses.size {
      expect not Leg.all.any(leg => has_stretched(skeleton_in(footage, frame), leg))
    }
  }
}

test "no change between two presets stretches a bone, even in one stride" {
  actions = [each(Preset.all), each(Preset.all)].map(preset => Action.strides(:preset(preset), 2))
  footage = footage_of(film_of(actions, [3, each(1, 3)]))
  for frame in 0..footage.poses.size {
    expect not Leg.all.any(leg => has_stretched(skeleton_in(footage, frame), leg))
  }
}

test "no change of one or two strides between presets stretches a bone, at any shift" {
  set_time_limit(120s)
  (from, change) = (each(Preset.all), ChangeStrides(each(1, 2)))
  for to in Preset.all {
    for shift in 0..from.frames {
      footage = footage_of(changing(from.gait().shifted(shift), to, 1, change))
      for frame in 0..footage.poses.size {
        skeleton = skeleton_in(footage, frame)
        expect not Leg.all.any(leg => has_stretched(skeleton, leg))
      }
    }
  }
}

fn drawn_x(schedule: Schedule, pose: Pose, leg: Leg) -> Int {
  pose.hooves.at(leg).x + offset_in(schedule, leg, pose.hooves.at(leg).x)
}

test "her far legs are drawn apart in every stand, and never slide or go back" (sample: AnyFilm) {
  set_time_limit(120s)
  footage = footage_of(sample.film())
  (schedule, standing) = (footage.schedule, footage.standing())
  var before = Leg.all.map(leg => drawn_x(schedule, footage.poses[0], leg))
  for frame, pose in footage.poses {
    drawn = Leg.all.map(leg => drawn_x(schedule, pose, leg))
    if standing[frame] {
      expect drawn.map(x => x - pose.body) == [-370, 370, -560, 560]
    }

    for i, leg in Leg.all {
      stays = pose.hooves.at(leg).is_planted()
        and footage.poses[max(0, frame - 1)].hooves.at(leg).is_planted()
      expect if stays { before[i] == drawn[i] } else { before[i] <= drawn[i] }
    }

    before = drawn
  }
}

test "between her stands, she's drawn just as in her loop" {
  footage = footage_of(Film())
  for frame in 88..152 {
    expect skeleton_in(footage, frame) == skeleton_at(Preset.walk.gait(), frame - 56)
  }
}
