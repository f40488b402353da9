// The hoof positions that are exported. They're in meters, with x forward, y to the cow's left and
// z up. Frames count from 1, as they do on the timeline, but go by the export's rate.
import csv
import json { Json }
import ./export_row { ExportedFrame, Meters, row_of }
import ./footage { Footage }
import ./hoof_rules {
  pose_does_not_slide, poses_never_go_back, poses_never_slide, rows_never_go_back, rows_never_slide,
}
import ./legs { Leg }
import ./naming { name_of }
import ./rates { Rates }
import ./resample { resampled }
import ./walk { Pose, Walk, no_place_changes_underfoot }

pub type StrideCount = Int where 1 <= it <= 100

pub data ExportedStride { first_frame: Int, frames: Int, length: Meters, gait: Text }

pub data Export {
  frames_per_second: Int,
  strides: List<ExportedStride>,
  frames: List<ExportedFrame>,
}

pub Export is Json

pub fn Export.new(walk: Walk, strides: StrideCount, rates: Rates) -> Export {
  // There's a row for each moment of those strides. At the page's rate, those are its frames, with
  // every hoof where the walk has it.
  claim are_rows_until(result.frames, walk.route.beginning_of(strides), rates)
  claim if rates.export == rates.page {
    result.frames.size == walk.route.beginning_of(strides)
      and every i, row in result.frames { is_row_for(row, walk, i) }
  }

  claim rows_never_slide(result.frames)

  // The last rows depend on the stride that would come next.
  poses = poses_of(walk, u16(walk.route.first_frame(strides + 1)))
  Export {
    frames_per_second: rates.export,
    strides: List.filled_by(strides, cycle => stride_of(walk, cycle, rates)),
    frames: rows_of(poses, List.filled(poses.size, false), walk.route.first_frame(strides), rates),
  }
}

fn poses_of(walk: Walk, count: u16) -> List<Pose> {
  claim result.size == count and poses_never_slide(result)
  claim every frame, pose in result {
    every leg: Leg {
      pose.hooves.at(leg).x == walk.place(leg, frame)
        and pose.hooves.at(leg).is_planted() == walk.is_down(leg, frame)
    }
  }

  poses = List.filled_by(count, frame => walk.pose(frame))
  prove every frame in 1..poses.size { pose_does_not_slide(poses[frame - 1], poses[frame]) } by {
    no_place_changes_underfoot(walk, frame - 1)
  }

  poses
}

spec fn are_rows_until(rows: [ExportedFrame], end: Int, rates: Rates) -> Bool {
  (rows.size - 1) * rates.page < end * rates.export <= rows.size * rates.page
    and every i, row in rows { row.frame == i + 1 }
}

pub spec fn is_row_for(row: ExportedFrame, walk: Walk, frame: Int) -> Bool {
  row.frame == frame + 1 and every leg: Leg {
    row.hooves.at(leg).x.units == walk.place(leg, frame)
      and row.hooves.at(leg).planted == walk.is_down(leg, frame)
      and row.hooves.at(leg).planted == (row.hooves.at(leg).z.units == 0)
  }
}

// On each row, her body has come as far as it has on the page by that moment.
spec fn keep_pace(rows: [ExportedFrame], poses: [Pose], rates: Rates) -> Bool {
  every i, row in rows {
    0 <= rates.frame_of(i) < poses.size - 1
      and row.body_x.units
        == rates.place_of(i, poses[rates.frame_of(i)].body, poses[rates.frame_of(i) + 1].body)
  }
}

fn stride_of(walk: Walk, cycle: Int, rates: Rates) -> ExportedStride {
  gait = walk.route.gait_in(cycle)
  stride_at(walk.route.first_frame(cycle), gait.frames, gait.stride, name_of(gait).in_full(), rates)
}

// `first` and `frames` are in the page's frames.
fn stride_at(first: Int, frames: Int, length: Int, name: Str, rates: Rates) -> ExportedStride {
  // It begins on the first row at or after its beginning, and runs up to the first after its end.
  spec row = result.first_frame - 1
  claim (row - 1) * rates.page < first * rates.export <= row * rates.page
  claim (row + result.frames - 1) * rates.page
    < (first + frames) * rates.export
    <= (row + result.frames) * rates.page

  ExportedStride {
    first_frame: rates.first_row(first) + 1,
    frames: rates.first_row(first + frames) - rates.first_row(first),
    length: Meters.units(length),
    gait: name,
  }
}

pub fn Export.of_shot(footage: Footage, rates: Rates) -> Export {
  // There's a row for each moment of the shot. At the page's rate, those are its frames, with her
  // body and every hoof where its poses have them.
  claim are_rows_until(result.frames, footage.poses.size, rates)
  claim if rates.export == rates.page {
    result.frames.size == footage.poses.size
      and every i, row in result.frames { shows_pose(row, footage.poses[i]) }
  }

  claim rows_never_slide(result.frames) and rows_never_go_back(result.frames)
  claim keep_pace(result.frames, footage.poses + footage.beyond, rates)

  schedule = footage.schedule
  Export {
    frames_per_second: rates.export,
    strides: List.filled_by(schedule.stretches.size, i => {
      stretch = schedule.stretches[i]
      stride_at(schedule.first_frame(i), stretch.frames(), stretch.length(), stretch.name(), rates)
    }),
    frames: rows_of(footage.poses + footage.beyond, footage.standing(), footage.poses.size, rates),
  }
}

// The rows that come before the frame `end`.
fn rows_of(poses: [Pose], standing: [Bool], end: Int, rates: Rates) -> List<ExportedFrame> {
  require 0 <= end < poses.size
  claim are_rows_until(result, end, rates) and keep_pace(result, poses, rates)
  claim if rates.export == rates.page {
    result.size == end and every i, row in result { shows_pose(row, poses[i]) }
  }

  claim if poses_never_slide(poses) { rows_never_slide(result) }
  claim if poses_never_go_back(poses) { rows_never_go_back(result) }

  rows = resampled(poses, standing, rates)
  List.filled_by(rates.first_row(end), row => row_of(row, rows[row], rates.export))
}

spec fn shows_pose(row: ExportedFrame, pose: Pose) -> Bool {
  row.body_x.units == pose.body and every leg: Leg {
    row.hooves.at(leg).x.units == pose.hooves.at(leg).x
      and row.hooves.at(leg).z.units == pose.hooves.at(leg).height
      and row.hooves.at(leg).planted == (pose.hooves.at(leg).height == 0)
  }
}

pub fn Export.as_csv(self) -> Text {
  var writer = csv.Writer.for_programs(',')
  for heading in ["frame", "seconds", "body_x"] { writer.write_cell(heading) }
  for leg in Leg.all {
    for heading in ["x", "y", "z", "planted"] { writer.write_cell("{leg.name}_{heading}") }
  }

  writer.end_row()
  for frame in @frames { writer.write_row(cells_of(frame)) }

  writer.take_text()
}

fn cells_of(frame: ExportedFrame) -> List<Text> {
  var cells: List<Text> = ["{frame.frame}", frame.seconds.to_fixed(4), "{frame.body_x}"]
  for leg in Leg.all {
    hoof = frame.hooves.at(leg)
    cells.append(["{hoof.x}", "{hoof.y}", "{hoof.z}", if hoof.planted { "1" } else { "0" }])
  }

  cells
}

pub fn Export.as_json(self) -> Text { json.encode(self) }
