import ./film { Cow, Film }
import ./presets { Preset }
import ./samples {
  AnyFilm, AnyGait, changing, film_of, fingerprint, footage_of, going_lame, shifted, stances,
  stutters,
}
import ./shot { Action, ChangeStrides, PartStrides, max_change_strides }
import ./walk { Walk }

fn is_square(pose: Pose) -> Bool {
  Leg.all.all(leg => {
    hoof = pose.hooves.at(leg)
    hoof.height == 0 and hoof.x == pose.body + if leg.is_fore() { 560 } else { -560 }
  })
}

fn expect_no_slide_or_step_back(poses: [Pose]) {
  for frame in 1..poses.size {
    (before, pose) = (poses[frame - 1], poses[frame])
    expect before.body <= pose.body
    for leg in Leg.all {
      (last, hoof) = (before.hooves.at(leg), pose.hooves.at(leg))
      expect if last.height == 0 and hoof.height == 0 { last.x == hoof.x } else { last.x <= hoof.x }
    }
  }
}

// Each stretch begins where the last ends. A stand is square, and a part's stride follows its clips
// unless it's next to a change.
fn expect_each_stretch_as_scheduled(footage: Footage) {
  stretches = footage.schedule.stretches
  var first = 0, distance = 0
  for i, stretch in stretches {
    follows_its_clips = stretch.motion == :steady
      and stretches.get(i - 1)?.motion != some(:changing)
      and stretches.get(i + 1)?.motion != some(:changing)
    expect footage.poses[first].body == distance
    for at, pose in footage.poses[first..first + stretch.frames()] {
      if stretch.is_stand() { expect is_square(pose) and pose.body == distance }
      if not follows_its_clips { continue }
      for leg in Leg.all {
        expect pose.hooves.at(leg).is_planted() == stretch.gait.is_planted(leg, at)
      }
    }

    first += stretch.frames()
    distance += stretch.length()
  }

  expect footage.poses.size == first
}

fn expect_faithful_footage(footage: Footage) {
  expect_no_slide_or_step_back(footage.poses)
  expect_each_stretch_as_scheduled(footage)
}

test "any shot follows its schedule, and no hoof slides or goes back" (sample: AnyFilm) {
  set_time_limit(120s)
  expect_faithful_footage(footage_of(sample.film()))
}

test "a shot follows its schedule even if its changes take a leg round and round the loop" {
  round: List<Preset> = [:walk, :trot, :bound, :pace, :gallop]
  presets = each(round + round, round.reversed() + round.reversed())
  actions = presets.map(preset => Action.strides(:preset(preset), 5))
  expect_faithful_footage(
    footage_of(film_of(actions, List.filled(10, ChangeStrides(each(1, 3, 8)))))
  )
}

test "Daisy's first shot stands at each end, and always has two hooves down" {
  poses = footage_of(Film()).poses
  expect poses[..24].all(pose => pose.body == 0 and is_square(pose))
  expect poses[216..].all(pose => pose.body == 7500 and is_square(pose)) and poses.size == 240
  expect Leg.all.map(leg => poses[239].hooves.at(leg).x) == [6940, 8060, 6940, 8060]
  expect poses.all(pose => pose.support().size >= 2)
}

test "a walk starts and stops on two hooves or more, however it's shifted" {
  cow = each(Cow.daisy, Cow.clover)
  film = shifted(Film(), cow, each(0..36))
  expect footage_of(film, cow).poses.all(pose => pose.support().size >= 2)
}

test "she stands square for a stand of a single frame" {
  footage = footage_of(film_of([
    :stand(10), :stand(5), :strides(:preset(:trot), 1), :stand(1), :strides(:preset(:walk), 1),
  ]))
  expect is_square(footage.poses[69]) and footage.poses[69].body == 4200
  expect_faithful_footage(footage)
}

test "a shot of one gait is her loop" (sample: AnyGait, count: PartStrides) {
  film = film_of([:strides(:cow(:daisy), count)], gait: sample.gait())
  walk = Walk.steady(sample.gait())
  expect footage_of(film).poses == List.filled_by(count * sample.frames, frame => walk.pose(frame))
}

fn left_hind_prints(footage: Footage, frame: Int, reach: Int) -> List<Int> {
  footage.prints(frame, reach).filter(print => print.leg == :left_hind).map(print => print.x)
}

test "her prints begin where she first stands, and each appears as its hoof lands" {
  footage = footage_of(Film())
  expect footage.prints(0, 3800).map(print => print.x) == [-560, 560, -560, 560]

  // The left hind lands at 750 mm, when it's 10 frames of 46.875 mm from being under her hip.
  expect left_hind_prints(footage, 55, 3800) == [-560]
  expect left_hind_prints(footage, 56, 3800) == [658, -560]
  expect left_hind_prints(footage, 56, 1000) == [658]
}

test "a shot that begins in mid stride has no print of a step before it" {
  footage = footage_of(film_of([:strides(:preset(:walk), 1)]))
  expect footage.prints(0, 3800).map(print => (print.leg, print.x))
    == [(:left_hind, -92), (:right_hind, -842), (:right_fore, 653)]
}

test "she goes lame on two hooves or more, however she's shifted" {
  footage = footage_of(shifted(going_lame, :daisy, each(0..32)))
  expect footage.poses.all(pose => pose.support().size >= 2)
}

test "no hoof is left behind, or runs ahead, in any shot" (sample: AnyFilm) {
  set_time_limit(120s)
  footage = footage_of(sample.film())
  longest = footage.schedule.stretches.map(it => it.gait.stride).max() else panic("it has a part")
  for pose in footage.poses {
    expect Leg.all.all(leg => (pose.hooves.at(leg).x - leg.ahead - pose.body).abs() <= longest)
  }
}

test "a change between presets follows its strides' clips as nearly as README.md says" {
  actions = [each(Preset.all), each(Preset.all)].map(preset => Action.strides(:preset(preset), 1))
  footage = footage_of(film_of(actions))
  for i, stretch in footage.schedule.stretches {
    first = footage.schedule.first_frame(i)
    frames = List.filled_by(stretch.frames(), at => at)
    for leg in Leg.all {
      expect frames.count(
        at => footage.is_down(leg, first + at) != stretch.gait.is_planted(leg, at)
      ) <= 7
    }
  }
}

fn stances_in(film: Film) -> List<Text> {
  poses = footage_of(film).poses
  Leg.all.map(leg => stances(poses.map(pose => pose.hooves.at(leg).is_planted())))
}

// Each leg's frames in a change from a preset to every other, at every shift. The later gait is
// lined up with the earlier, so its own shift makes no difference.
fn changes_from(from: Preset, change: ChangeStrides) -> List<Text> {
  var legs = List<Text>()
  for to in Preset.all {
    for shift in 0..from.frames {
      legs.append(stances_in(changing(from.gait().shifted(shift), to, 2, change)))
    }
  }

  legs
}

test "no hoof stutters between any two presets, at any shift, over any number of strides" {
  expect changes_from(each(Preset.all), each(1..=max_change_strides)).filter(it => stutters(it))
    == []
}

test "no hoof stutters in a shot of several presets, however short its parts are" (
  first: Preset,
  shift: u8,
  later: List<(Preset, Bool, Bool)>,
) {
  parts = later[..min(later.size, 7)]
  actions = [Action.stand(2), Action.strides(:cow(:daisy), 1)]
    + parts.map(
      ((preset, is_short, _)) => Action.strides(:preset(preset), if is_short { 1 } else { 2 })
    )
    + [Action.stand(2)]
  changes: List<ChangeStrides> =
    [3, 3] + parts.map(((_, _, is_quick)) => if is_quick { 1 } else { 2 })
  film = film_of(actions, changes, gait: first.gait().shifted(shift))
  expect stances_in(film).filter(it => stutters(it)) == []
}

// Each hash pins the frames on which each hoof is down, between every two presets at every shift.
// These changes have no stutter to mend, so mending one in a shorter change mustn't touch them.
// Replace a hash only when a preset, the blend or the timing of these changes is meant to change.
test "a change of three strides or more between presets has its pinned steps" {
  set_time_limit(120s)
  (change, hash) = each(
    (ChangeStrides(3), "2ccbdeae29efac9f"),
    (ChangeStrides(4), "046175bb1d98174c"),
    (ChangeStrides(5), "b4bf43f4864af9d8"),
    (ChangeStrides(6), "aac07c9697e50741"),
    (ChangeStrides(7), "378d4811c0ee8328"),
    (ChangeStrides(8), "bb249e03d8415fe6"),
  )
  text = Preset.all.flat_map(from => changes_from(from, change)).join("")
  expect fingerprint(text) == hash
}
