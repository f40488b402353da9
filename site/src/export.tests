import ./film { Cow, Film }
import ./gait { Gait }
import ./presets { Preset }
import ./rates { ExportRate, FrameRate, export_rates, frame_rates }
import ./reel { StrideCount }
import ./samples {
  AnyFilm, AnyGait, changing, film_of, fingerprint, footage_of, gait_of, going_lame, stances,
  stutters,
}
import ./shot { Action, ChangeStrides }
import ./walk { Walk }

fn from_24(export: ExportRate) -> Rates { Rates { page: 24, export } }

fn export_walk(walk: Walk, strides: StrideCount, rates: Rates) -> Export {
  Export(Reel.of_walk(walk, strides), rates)
}

fn export_shot(film: Film, rates: Rates) -> Export { Export(Reel.of_shot(footage_of(film)), rates) }

fn loop_of(cow: Cow) -> Walk { Walk.steady(Film().gait(cow)) }

fn strides_of(file: Export) -> List<Text> {
  file.strides.map(it => "{it.first_frame} {it.frames} {it.length} {it.gait}")
}

test "both files read back as the walk, to the millimeter" (from: AnyGait, to: AnyGait) {
  walk = Walk.transition(from.gait(), to.gait())
  exported = export_walk(walk, 4, Rates { page: 25, export: 25 })
  expect json.decode<Export>(exported.as_json()) == exported

  rows = exported.as_csv().lines().map(line => line.split(',').list().map(cell => "{cell}"))
  expect rows.size == 1 + walk.route.gaits[..4].sum(gait => gait.frames)
  for frame, cells in rows[1..] {
    pose = walk.pose(frame)
    expect cells[0] == "{frame + 1}" and Meters.read(cells[2])?.units == pose.body
    for leg in Leg.all {
      hoof = pose.hooves.at(leg)
      x = rows[0].find("{leg.name}_x") else panic("a leg has no column")
      expect cells[x..x + 3].filter_map(cell => Meters.read(cell)?.units)
        == [hoof.x, -leg.right, hoof.height]
      expect cells[x + 3] == if hoof.height == 0 { "1" } else { "0" }
    }
  }
}

test "each exported stride has its own length and name" {
  walk = Walk.transition(Preset.hind_limp.gait(), Preset.trot.gait())
  strides = export_walk(walk, 7, from_24(24)).strides
  expect strides.map(stride => stride.frames) == [36, 36, 32, 29, 25, 22, 18]
  expect strides.map(stride => stride.length.units) == [1300, 1300, 1460, 1620, 1780, 1940, 2100]
  expect strides[1].gait == "Walk with a slight limp on the left hind"
  expect strides[6].gait == "Trot with no limp"
}

test "Daisy's first shot is exported standing at each end, with two hooves down or more" {
  rows = export_shot(Film(), from_24(24)).frames
  expect rows.size == 240 and rows[..24].all(row => row.body_x == 0.000)
  for row in rows[216..] {
    expect row.body_x == 7.500
    expect Leg.all.map(leg => row.hooves.at(leg).x.units) == [6940, 8060, 6940, 8060]
  }

  expect rows.all(row => Leg.all.count(leg => row.hooves.at(leg).planted) >= 2)
}

test "a shot's strides include its joins and its stands" {
  file = export_shot(going_lame, from_24(24))
  (sound, lame) = ("Walk with no limp", "Walk with a slight limp on the left hind")
  strides = strides_of(file)
  expect strides[3..8] == [
    "97 32 1.500 {sound}",
    "129 33 1.450 {sound}",
    "162 34 1.400 {lame}",
    "196 35 1.350 {lame}",
    "231 36 1.300 {lame}",
  ]
  expect strides[12..] == ["411 36 0.650 Stopping", "447 48 0.000 Standing"]
  expect file.as_csv().lines().size == 1 + 494 and json.decode<Export>(file.as_json()) == file
}

test "a shot of four strides has the same CSV as four strides of her loop" {
  expect export_shot(film_of([:strides(:cow(:daisy), 4)]), from_24(24)).as_csv()
    == export_walk(Walk.steady(Film().gait(:daisy)), 4, from_24(24)).as_csv()
}

test "the rows of the longest stand differ only in frame and seconds" {
  rows = export_shot(film_of([:stand(600)]), from_24(24)).as_csv().lines()[1..]
  still =
    "0.000,-0.560,0.200,0.000,1,0.560,0.120,0.000,1,-0.560,-0.200,0.000,1,0.560,-0.120,0.000,1"
  expect rows.size == 600
  for i, row in rows {
    expect row == "{i + 1},{(F64(i) / 24.0).to_fixed(4)},{still}"
  }
}

fn stuttering_legs(file: Export) -> List<Leg> {
  Leg.all.filter(leg => stutters(stances(file.frames.map(row => row.hooves.at(leg).planted))))
}

test "one stride between Pace and Bound has its blend's length, and no hoof stutters in it" {
  (pace, bound) = (Action.strides(:preset(:pace), 4), Action.strides(:preset(:bound), 4))
  file = export_shot(film_of([pace, bound], [3, 1]), from_24(24))
  expect file.frames.size == 153 and file.strides.sum(it => it.length) == 21.150
  expect file.strides[5].first_frame == 90 and file.frames[89].body_x == 10.750
  expect stuttering_legs(file) == []
  expect stuttering_legs(export_shot(film_of([bound, pace], [3, 1]), from_24(24))) == []
}

fn late_trot_to_gallop(change: ChangeStrides) -> Export {
  export_shot(changing(Preset.trot.gait().shifted(2), :gallop, 4, change), from_24(24))
}

test "from a shifted Trot to Gallop, no hoof stutters in a change of one stride" {
  expect stuttering_legs(late_trot_to_gallop(1)) == []
}

// The hash pins every byte of the CSV and the JSON. This change has no stutter to mend, so mending
// one elsewhere mustn't touch it. Replace the hash only when her movement or a file's format is
// meant to change.
test "from a shifted Trot to Gallop, a change of three strides is exported as its pinned bytes" {
  file = late_trot_to_gallop(3)
  expect fingerprint(file.as_csv() + file.as_json()) == "418a3941e767289a"
}

// Each hash pins every byte of three exports, as CSV and as JSON, since an animator's scripts read
// them. Replace one only when her movement or a file's format is meant to change. A change to the
// resampling must leave them alone.
test "at the page's rate, a loop, a transition and a shot are exported as their pinned bytes" {
  (rate, hash) = each(
    (FrameRate(12), "f1f85cf18a17831d"),
    (FrameRate(24), "13c5c3910b6fff09"),
    (FrameRate(25), "70e2928574a1056c"),
    (FrameRate(30), "b53b231926622786"),
  )
  rates = Rates { page: rate, export: rate }
  files = [
    export_walk(Walk.steady(Preset.hind_limp.gait()), 3, rates),
    export_walk(Walk.transition(Preset.walk.gait(), Preset.trot.gait()), 16, rates),
    export_shot(going_lame, rates),
  ]
  text = files.map(it => it.as_csv() + it.as_json()).join("")
  expect fingerprint(text) == hash
}

test "one stride of Daisy has 80 rows at 60 fps" {
  file = export_walk(loop_of(:daisy), 1, from_24(60))
  rows = file.frames
  expect file.frames_per_second == 60 and rows.size == 80 and rows[79].body_x == 1.481
  expect file.as_csv()
    .lines()[2]
    .starts_with("2,0.0167,0.018,-0.092,0.200,0.000,1,0.361,0.120,0.088,0,")
  third = export_walk(loop_of(:daisy), 1, from_24(24)).frames[2]
  expect rows[5] == ExportedRow { ..third, frame: 6, seconds: 0.0833 }
}

test "one stride of Daisy has 16 rows at 12 fps" {
  rows = export_walk(loop_of(:daisy), 1, from_24(12)).frames
  expect rows.size == 16 and rows[15].body_x == 1.406
  expect rows[1].seconds == 0.0833 and rows[1].body_x == 0.093
  expect rows[1].hooves.left_fore.x == 0.653 and rows[1].hooves.left_fore.z == 0.096
}

test "a swing that's too quick for the rows can take row 1, far from the opening print" {
  walk = Walk.steady(gait_of(32, [2, 8, 16, 24], [31, 21, 21, 21], stride: 1500))
  first = [24, 12].map(rate => export_walk(walk, 1, from_24(rate)).frames[0].hooves.left_hind)
  expect first.map(hoof => (hoof.x.units, hoof.planted)) == [(-1264, true), (-514, false)]
}

test "each stride begins on the first row at or after its beginning" {
  file = export_walk(loop_of(:bess), 4, from_24(25))
  expect file.frames.size == 75
  expect strides_of(file)
    == ["1 19", "20 19", "39 19", "58 18"].map(it => "{it} 2.100 Trot with no limp")
}

test "a shot at 50 fps has its strides and its stand on the right rows" {
  file = export_shot(going_lame, from_24(50))
  expect file.frames.size == 1030 and file.frames[1029].body_x == 17.350
  expect strides_of(file)[7] == "481 75 1.300 Walk with a slight limp on the left hind"
  expect strides_of(file)[13] == "931 100 0.000 Standing"
}

test "a stand between two rows is listed with no frames" {
  film = film_of([:stand(1), :stand(1), :stand(1), :stand(1)])
  expect strides_of(export_shot(film, from_24(12)))
    == ["1 1", "2 0", "2 1", "3 0"].map(it => "{it} 0.000 Standing")
}

test "a shot that ends in mid stride carries on as her loop does" (sample: AnyGait, rates: Rates) {
  expect export_shot(film_of([:strides(:cow(:daisy), 2)], gait: sample.gait()), rates)
    == export_walk(Walk.steady(sample.gait()), 2, rates)
}

// A row's positions, as they'd be this much farther back.
fn positions(row: ExportedRow, back: Int) -> List<Int> {
  [row.body_x.units - back]
    + Leg.all.flat_map(leg => [row.hooves.at(leg).x.units - back, row.hooves.at(leg).z.units])
}

fn expect_to_join_up(gait: Gait, rates: Rates) {
  var strides = 1
  while strides * gait.frames * rates.export % rates.page != 0 { strides += 1 }

  once = export_walk(Walk.steady(gait), strides, rates).frames.map(row => positions(row, 0))
  twice = export_walk(Walk.steady(gait), 2 * strides, rates).frames
  expect twice[..once.size].map(row => positions(row, 0)) == once
  expect twice[once.size..].map(row => positions(row, strides * gait.stride)) == once
}

test "a loop that's a whole number of rows joins up" (sample: AnyGait, rates: Rates) {
  set_time_limit(120s)
  expect_to_join_up(sample.gait(), rates)
}

// A hoof lands or lifts. `print` is none for a lift.
data Event { row: Int, print: Meters? }

fn print_of(row: ExportedRow, leg: Leg) -> Meters? {
  if row.hooves.at(leg).planted { row.hooves.at(leg).x } else { none }
}

fn events_of(rows: [ExportedRow], leg: Leg) -> List<Event> {
  List
    .filled_by(rows.size, row => Event { row, print: print_of(rows[row], leg) })
    .filter(it => it.row > 0 and it.print != print_of(rows[it.row - 1], leg))
}

fn is_in_proportion(place: Meters, from: Meters, to: Meters, share: F64) -> Bool {
  (F64(place.units) - (1.0 - share) * F64(from.units) - share * F64(to.units)).abs() < 1.0
}

// A swing or a stance that's quicker than a row can disturb the rows within five frames of it, and
// several together reach farther. `quick` has the frames on which they begin.
fn is_crowded_by(quick: [Int], frame: Int) -> Bool {
  [1, 2].any(n => quick.count(it => (it - frame).abs() <= 5 * n) >= n)
}

// A file beside what the page shows. `page` has a row for each of the page's frames, and goes on
// past the frame `end`, where the file stops.
data Comparison { file: Export, page: List<ExportedRow>, end: Int, rates: Rates }

fn Comparison.frames_a_row(self) -> F64 { F64(@rates.page) / F64(@rates.export) }

// The frame at or before a row, and the share of a frame that the row is past it.
fn Comparison.moment_of(self, row: Int) -> (Int, F64) {
  frame = row * @rates.page / @rates.export
  (frame, F64(row) * @frames_a_row() - F64(frame))
}

// A step that's too quick for a row may be under way on the first.
fn Comparison.starts_ahead(self, leg: Leg) -> Bool {
  print_of(@file.frames[0], leg) != print_of(@page[0], leg)
}

// The page's landings and lifts that are still to come after the file's first row.
fn Comparison.events_to_come(self, leg: Leg) -> List<Event> {
  events_of(@page, leg)[if @starts_ahead(leg) { 1 } else { 0 }..]
}

// The frames on which a swing or a stance begins that's quicker than a row.
fn Comparison.quick_steps(self, leg: Leg) -> List<Int> {
  all = events_of(@page, leg)
  List
    .filled_by(max(0, all.size - 1), i => (all[i].row, all[i + 1].row))
    .filter(it => F64(it.1 - it.0) < @frames_a_row())
    .map(it => it.0)
}

fn Comparison.expect_a_row_for_each_moment(self) {
  rows = @file.frames
  expect @file.strides.sum(it => it.frames) == rows.size
  expect (rows.size - 1) * @rates.page < @end * @rates.export <= rows.size * @rates.page
  for i, row in rows {
    expect row.frame == i + 1 and row.seconds.is_near(F64(i) / F64(@rates.export), 0.00005)
  }
}

fn Comparison.expect_her_body_in_proportion(self) {
  for i, row in @file.frames {
    (frame, share) = @moment_of(i)
    expect is_in_proportion(row.body_x, @page[frame].body_x, @page[frame + 1].body_x, share)
  }
}

fn Comparison.expect_the_same_prints(self, leg: Leg) {
  (taken, wanted) = (events_of(@file.frames, leg), @events_to_come(leg))
  expect taken.map(it => it.print) == wanted[..taken.size].map(it => it.print)
  if @starts_ahead(leg) {
    expect print_of(@file.frames[0], leg) == events_of(@page, leg)[0].print
  }

  if wanted.get(taken.size) is some(next) {
    expect F64(next.row) > F64(@end) - 2.0 * @frames_a_row()
  }
}

fn Comparison.expect_each_event_on_time(self, leg: Leg) {
  (taken, wanted, quick) = (events_of(@file.frames, leg), @events_to_come(leg), @quick_steps(leg))
  for i, event in taken {
    rows_late = F64(event.row) - F64(wanted[i].row) / @frames_a_row()

    // A stand can hold back a lift, and so the landing if that's on the very next row.
    first_moving = if taken.get(i - 1)?.row == event.row - 1 { event.row - 1 } else { event.row }
    stood = @file.strides.any(
      it => it.gait == "Standing" and it.first_frame + it.frames == first_moving + 1
    )
    expect if is_crowded_by(quick, wanted[i].row) {
      rows_late.abs() < 2.0
    } else if @rates.export < @rates.page or stood {
      -0.5 < rows_late < 1.0
    } else {
      rows_late.abs() < 0.5001
    }
  }
}

fn Comparison.expect_the_hoof_in_proportion(self, leg: Leg) {
  quick = @quick_steps(leg)
  for i, row in @file.frames {
    (frame, share) = @moment_of(i)
    (hoof, from, to) =
      (row.hooves.at(leg), @page[frame].hooves.at(leg), @page[frame + 1].hooves.at(leg))
    expect hoof.planted == (hoof.z == 0.000)
    if is_crowded_by(quick, frame) { continue }
    if from.planted == to.planted { expect hoof.planted == from.planted }
    if not hoof.planted {
      expect is_in_proportion(hoof.x, from.x, to.x, share)
      expect is_in_proportion(hoof.z, from.z, to.z, share)
    }
  }
}

// The poses come from the walk or the footage and not from the reel, which is being tested too.
fn expect_to_follow_the_page(file: Export, poses: [Pose], end: Int, rates: Rates) {
  page = List.filled_by(poses.size, frame => row_of(frame, poses[frame], rates.page))
  comparison = Comparison { file, page, end, rates }
  comparison.expect_a_row_for_each_moment()
  comparison.expect_her_body_in_proportion()
  for leg in Leg.all {
    comparison.expect_the_same_prints(leg)
    comparison.expect_each_event_on_time(leg)
    comparison.expect_the_hoof_in_proportion(leg)
  }
}

// She has come as far as the strides before each stand say.
fn expect_square_stands(file: Export) {
  var distance = 0
  for stride in file.strides {
    for row in file.frames[stride.first_frame - 1..][..stride.frames] {
      if stride.gait == "Standing" {
        expect positions(row, distance) == [0, -560, 0, 560, 0, -560, 0, 560, 0]
      }
    }

    distance += stride.length.units
  }
}

fn expect_no_hoof_to_go_back(rows: [ExportedRow]) {
  for i in 1..rows.size {
    expect Leg.all.all(leg => rows[i - 1].hooves.at(leg).x <= rows[i].hooves.at(leg).x)
  }
}

fn expect_a_faithful_walk(walk: Walk, strides: StrideCount, rates: Rates) {
  poses = List.filled_by(walk.route.first_frame(strides + 1), frame => walk.pose(frame))
  file = export_walk(walk, strides, rates)
  expect_to_follow_the_page(file, poses, walk.route.first_frame(strides), rates)
}

fn expect_a_faithful_shot(film: Film, rates: Rates) {
  footage = footage_of(film)
  file = Export(Reel.of_shot(footage), rates)
  expect_to_follow_the_page(file, footage.poses + footage.beyond, footage.poses.size, rates)
  expect_square_stands(file)
  expect_no_hoof_to_go_back(file.frames)
}

test "any transition's export follows the page, at any rate" (
  from: AnyGait,
  to: AnyGait,
  rates: Rates,
) {
  set_time_limit(120s)
  expect_a_faithful_walk(Walk.transition(from.gait(), to.gait()), 16, rates)
}

test "any shot's export follows the page, at any rate" (sample: AnyFilm, rates: Rates) {
  set_time_limit(180s)
  expect_a_faithful_shot(sample.film(), rates)
}

test "each preset's export follows the page, between any two rates" {
  rates = Rates { page: each(frame_rates), export: each(export_rates) }
  expect_a_faithful_walk(Walk.steady(each(Preset.all).gait()), 3, rates)
}

test "an export follows the quickest steps, in a loop and between the shortest stands" {
  rates = Rates { page: each(frame_rates), export: each(export_rates) }
  gait = gait_of(8, [0, 0, 0, 0], [1, 2, 6, 7]).shifted(each(0..8))
  expect_a_faithful_walk(Walk.steady(gait), 5, rates)
  expect_to_join_up(gait, rates)

  (stand, stride) = (Action.stand(1), Action.strides(:cow(:daisy), 1))
  actions = [stand, stride, stand, stride, stand, stride, stand, stride, stand, stride]
  expect_a_faithful_shot(film_of(actions, gait: gait), rates)
}

test "an export follows any shot of 8-frame cycles, from 30 fps to 12" (sample: AnyFilm) {
  set_time_limit(120s)
  later =
    sample.later.map(it => (it.0.with_amount(1) else panic("1 is in range"), ChangeStrides(1)))
  hurried = AnyFilm {
    ..sample,
    daisy: AnyGait { ..sample.daisy, frames: 8 },
    clover: AnyGait { ..sample.clover, frames: 8 },
    bess: AnyGait { ..sample.bess, frames: 8 },
    later,
  }

  expect_a_faithful_shot(hurried.film(), Rates { page: 30, export: 12 })
}
