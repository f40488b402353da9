import ./presets { Preset }
import ./samples { AnyGait }

test "both files read back as the walk, to the millimeter" (from: AnyGait, to: AnyGait) {
  walk = Walk.transition(from.gait(), to.gait())
  exported = Export(walk, 4, 25)
  expect json.decode<Export>(exported.as_json()) == exported

  rows = exported.as_csv().lines().map(line => line.split(',').list().map(cell => "{cell}"))
  expect rows.size == 1 + walk.route.gaits[..4].sum(gait => gait.frames)
  for frame, cells in rows[1..] {
    pose = walk.pose(frame)
    expect cells[0] == "{frame + 1}" and Meters.read(cells[2])?.units == pose.body
    for leg in Leg.all {
      hoof = pose.hooves.at(leg)
      x = rows[0].find("{leg.name}_x") else panic("a leg has no column")
      expect cells[x..x + 3].filter_map(cell => Meters.read(cell)?.units)
        == [hoof.x, -leg.right, hoof.height]
      expect cells[x + 3] == if hoof.height == 0 { "1" } else { "0" }
    }
  }
}

test "each exported stride has its own length and name" {
  strides = Export(Walk.transition(Preset.hind_limp.gait(), Preset.trot.gait()), 7, 24).strides
  expect strides.map(stride => stride.frames) == [36, 36, 32, 29, 25, 22, 18]
  expect strides.map(stride => stride.length.units) == [1300, 1300, 1460, 1620, 1780, 1940, 2100]
  expect strides[1].gait == "Walk with a slight limp on the left hind"
  expect strides[6].gait == "Trot with no limp"
}
