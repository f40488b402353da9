import ./film { Role }
import ./presets { Preset }
import ./samples { AnyFilm, AnyGait, film_of, going_lame, shifted }
import ./shot { Action }

// Each part's first frame, counting from 1, and the body's distance there.
fn cues_of(schedule: Schedule) -> List<(Int, Int)> {
  parts = schedule.stretches[schedule.stretches.size - 1].part + 1
  List.filled_by(parts, part => {
    index = schedule.beginning_of(part)
    (schedule.first_frame(index) + 1, schedule.distance_at(index))
  })
}

fn names_of(schedule: Schedule) -> List<Text> { schedule.stretches.map(it => it.name()) }

test "the first shots stand, start, walk, stop and stand" {
  daisy = Schedule(Film(), :daisy)
  expect (daisy.frames(), daisy.distance()) == (240, 7500)
  expect cues_of(daisy) == [(1, 0), (57, 750), (217, 7500)]
  walk = "Walk with no limp"
  expect names_of(daisy) == ["Standing", "Starting", walk, walk, walk, walk, "Stopping", "Standing"]
  clover = Schedule(Film(), :clover)
  expect (clover.frames(), clover.distance()) == (264, 6500)
}

test "she goes lame over a change of three strides" {
  schedule = Schedule(going_lame, :daisy)
  expect schedule.stretches[4..7].map(it => (it.frames(), it.length()))
    == [(33, 1450), (34, 1400), (35, 1350)]
  lame = "Walk with a slight limp on the left hind"
  expect names_of(schedule)[4..7] == ["Walk with no limp", lame, lame]
  expect cues_of(schedule) == [(1, 0), (231, 10200), (447, 17350)] and schedule.frames() == 494
}

test "a shot follows an edit to another cow's stride, and isn't changed by shifts" {
  moved = shifted(shifted(going_lame, :clover, 5), :daisy, 11)
  expect names_of(Schedule(moved, :daisy)) == names_of(Schedule(going_lame, :daisy))
  expect cues_of(Schedule(moved, :daisy)) == [(1, 0), (231, 10200), (447, 17350)]
  shorter = moved.with_gait(:clover, Gait { ..moved.gait(:clover), stride: 1200 })
  expect cues_of(Schedule(shorter, :daisy)) == [(1, 0), (231, 10050), (447, 16650)]
}

test "a change's percents are rounded with halves up" {
  (walk, gallop) = (Action.strides(:preset(:walk), 1), Action.strides(:preset(:gallop), 1))
  schedule = Schedule(film_of([walk, gallop, walk], [3, 7, 1]), :daisy)
  expect schedule.stretches[1..8].map(it => it.gait)
    == [13, 25, 38, 50, 63, 75, 88].map(it => blend(Preset.walk.gait(), Preset.gallop.gait(), it))
  expect schedule.stretches[1..8].map(it => it.frames()) == [30, 28, 25, 23, 21, 19, 16]
  expect cues_of(schedule).map(cue => cue.0) == [1, 195, 232]
  expect (schedule.frames(), schedule.distance()) == (263, 25034)
}

test "two stands have nothing between them, and a stand of one frame has both its joins" {
  schedule = Schedule(
    film_of([
      :stand(10), :stand(5), :strides(:preset(:trot), 1), :stand(1), :strides(:preset(:walk), 1),
    ]),
    :daisy,
  )
  expect cues_of(schedule) == [(1, 0), (11, 0), (34, 1050), (70, 4200), (103, 4950)]
  expect (schedule.frames(), schedule.distance()) == (134, 6450)
}

test "a cow's gait comes with her blend, and half of an odd stride is rounded down" {
  role = Film().daisy
  film =
    Film().with_role(:daisy, Role { ..role, own: Gait { ..role.own, stride: 1502 }, percent: 50 })
  expect Schedule(film, :daisy).stretches[1..3].map(it => (it.frames(), it.length()))
    == [(25, 900), (25, 1801)]
}

test "each gait lines up with the one before as that was played, until she stands" {
  actions: List<Action> = [
    :strides(:cow(:daisy), 1), :strides(:cow(:clover), 1), :strides(:cow(:bess), 1), :stand(1),
    :strides(:cow(:bess), 1),
  ]
  film = shifted(shifted(film_of(actions), :daisy, 16), :bess, 3)
  schedule = Schedule(film, :daisy)
  expect [0, 1, 2, 4].map(part => schedule.stretches[schedule.beginning_of(part)].gait) == [
    film.gait(:daisy),
    Preset.hind_limp.gait().shifted(18),
    Preset.trot.gait().shifted(9),
    film.gait(:bess),
  ]
}

test "each part is played in its own gait, for as long as it says" (sample: AnyFilm) {
  film = sample.film()
  schedule = Schedule(film, :daisy)
  for place, part in film.shot(:daisy).parts {
    own = schedule.stretches.filter(it => it.part == place and not it.is_join())
    expect schedule.stretches[schedule.beginning_of(place)..][..own.size] == own
    match part.action {
      :stand(frames) => expect own.map(it => it.motion) == [:standing(frames)]
      :strides(source, count) =>
        expect own.map(it => it.gait.rhythm()) == List.filled(count, film.gait_of(source).rhythm())
    }
  }
}

test "no shift changes a name, a first frame or a distance" (
  sample: AnyFilm,
  cow: Cow,
  frames: i8,
) {
  (before, after) =
    (Schedule(sample.film(), :daisy), Schedule(shifted(sample.film(), cow, frames), :daisy))
  expect names_of(after) == names_of(before) and cues_of(after) == cues_of(before)
}

test "she gathers and loses speed steadily" (sample: AnyGait) {
  for motion in [Motion.starting, Motion.stopping] {
    stretch = Stretch { part: 0, motion, gait: sample.gait() }
    gain = F64(2 * stretch.length()) / F64(sample.frames * sample.frames)
    expect stretch.covered(0) == 0 and stretch.covered(sample.frames) == sample.stride / 2
    for at in 1..sample.frames {
      change = stretch.covered(at + 1) - 2 * stretch.covered(at) + stretch.covered(at - 1)

      // Each of the three places is rounded down to a millimeter.
      expect F64(change).is_near(if motion == :starting { gain } else { -gain }, 2.0)
    }
  }
}
