import ./film { Film }
import ./presets { Preset }
import ./samples { AnyGait, going_lame, schedule_of }
import ./schedule { Schedule }

test "both files read back as the walk, to the millimeter" (from: AnyGait, to: AnyGait) {
  walk = Walk.transition(from.gait(), to.gait())
  exported = Export(walk, 4, 25)
  expect json.decode<Export>(exported.as_json()) == exported

  rows = exported.as_csv().lines().map(line => line.split(',').list().map(cell => "{cell}"))
  expect rows.size == 1 + walk.route.gaits[..4].sum(gait => gait.frames)
  for frame, cells in rows[1..] {
    pose = walk.pose(frame)
    expect cells[0] == "{frame + 1}" and Meters.read(cells[2])?.units == pose.body
    for leg in Leg.all {
      hoof = pose.hooves.at(leg)
      x = rows[0].find("{leg.name}_x") else panic("a leg has no column")
      expect cells[x..x + 3].filter_map(cell => Meters.read(cell)?.units)
        == [hoof.x, -leg.right, hoof.height]
      expect cells[x + 3] == if hoof.height == 0 { "1" } else { "0" }
    }
  }
}

test "each exported stride has its own length and name" {
  strides = Export(Walk.transition(Preset.hind_limp.gait(), Preset.trot.gait()), 7, 24).strides
  expect strides.map(stride => stride.frames) == [36, 36, 32, 29, 25, 22, 18]
  expect strides.map(stride => stride.length.units) == [1300, 1300, 1460, 1620, 1780, 1940, 2100]
  expect strides[1].gait == "Walk with a slight limp on the left hind"
  expect strides[6].gait == "Trot with no limp"
}

fn exported(schedule: Schedule) -> Export { Export.of_shot(Footage(schedule), 24) }

test "Daisy's first shot is exported standing at each end, with two hooves down or more" {
  rows = exported(Schedule(Film(), :daisy)).frames
  expect rows.size == 240 and rows[..24].all(row => row.body_x == 0.000)
  for row in rows[216..] {
    expect row.body_x == 7.500
    expect Leg.all.map(leg => row.hooves.at(leg).x.units) == [6940, 8060, 6940, 8060]
  }

  expect rows.all(row => Leg.all.count(leg => row.hooves.at(leg).planted) >= 2)
}

test "a shot's strides include its joins and its stands" {
  file = exported(Schedule(Film().with_shot(:daisy, going_lame), :daisy))
  (sound, lame) = ("Walk with no limp", "Walk with a slight limp on the left hind")
  strides = file.strides.map(it => "{it.first_frame} {it.frames} {it.length} {it.gait}")
  expect strides[3..8] == [
    "97 32 1.500 {sound}",
    "129 33 1.450 {sound}",
    "162 34 1.400 {lame}",
    "196 35 1.350 {lame}",
    "231 36 1.300 {lame}",
  ]
  expect strides[12..] == ["411 36 0.650 Stopping", "447 48 0.000 Standing"]
  expect file.as_csv().lines().size == 1 + 494 and json.decode<Export>(file.as_json()) == file
}

test "a shot of four strides has the same CSV as four strides of her loop" {
  expect exported(schedule_of([:strides(:cow(:daisy), 4)])).as_csv()
    == Export(Walk.steady(Film().gait(:daisy)), 4, 24).as_csv()
}

test "the rows of the longest stand differ only in frame and seconds" {
  rows = exported(schedule_of([:stand(600)])).as_csv().lines()[1..]
  still =
    "0.000,-0.560,0.200,0.000,1,0.560,0.120,0.000,1,-0.560,-0.200,0.000,1,0.560,-0.120,0.000,1"
  expect rows.size == 600
  for i, row in rows {
    expect row == "{i + 1},{(F64(i) / 24.0).to_fixed(4)},{still}"
  }
}
