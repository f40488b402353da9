// Turns a reel into a file. resample.stet puts its poses on the export's rows, export_row.stet puts
// each into meters, and this gathers them and writes them as CSV or JSON.
//
// In the code, a frame is always the page's, and a row is the export's. The files call their rows
// frames, though, so in the records that they're written from, `frame`, `first_frame` and `frames`
// all mean rows. Those count from 1, as the timeline does.
import csv
import json { Json }
import ./export_row { ExportedRow, Meters, row_of }
import ./hoof_rules { poses_never_go_back, rows_never_go_back, rows_never_slide }
import ./legs { Leg }
import ./rates { Rates }
import ./reel { Reel, ReelStride }
import ./resample { resampled }
import ./walk { Pose }

pub data ExportedStride { first_frame: Int, frames: Int, length: Meters, gait: Text }

pub data Export { frames_per_second: Int, strides: List<ExportedStride>, frames: List<ExportedRow> }

pub Export is Json

pub fn Export.new(reel: Reel, rates: Rates) -> Export {
  require 0 <= reel.frames < reel.poses.size

  spec rows = result.frames
  claim are_rows_until(rows, reel.frames, rates) and rows_keep_pace(rows, reel.poses, rates)
  claim rows_never_slide(rows)
  claim if poses_never_go_back(reel.poses) { rows_never_go_back(rows) }

  // At the page's rate, the rows are its frames.
  claim if rates.export == rates.page {
    rows.size == reel.frames and every i, row in rows { shows_pose(row, reel.poses[i]) }
  }

  poses = resampled(reel.poses, reel.standing, rates)
  Export {
    frames_per_second: rates.export,
    strides: reel.strides.map(stride => stride_on_rows(stride, rates)),
    frames: List.filled_by(rates.first_row(reel.frames), i => row_of(i, poses[i], rates.export)),
  }
}

fn stride_on_rows(stride: ReelStride, rates: Rates) -> ExportedStride {
  // It begins on the first row at or after its beginning, and runs up to the first after its end.
  spec row = result.first_frame - 1
  claim (row - 1) * rates.page < stride.first_frame * rates.export <= row * rates.page
  claim (row + result.frames - 1) * rates.page
    < (stride.first_frame + stride.frames) * rates.export
    <= (row + result.frames) * rates.page

  first_row = rates.first_row(stride.first_frame)
  ExportedStride {
    first_frame: first_row + 1,
    frames: rates.first_row(stride.first_frame + stride.frames) - first_row,
    length: Meters.units(stride.length),
    gait: stride.name,
  }
}

pub fn Export.as_csv(self) -> Text {
  var writer = csv.Writer.for_programs(',')
  for heading in ["frame", "seconds", "body_x"] { writer.write_cell(heading) }
  for leg in Leg.all {
    for heading in ["x", "y", "z", "planted"] { writer.write_cell("{leg.name}_{heading}") }
  }

  writer.end_row()
  for row in @frames { writer.write_row(cells_of(row)) }

  writer.take_text()
}

fn cells_of(row: ExportedRow) -> List<Text> {
  var cells: List<Text> = ["{row.frame}", row.seconds.to_fixed(4), "{row.body_x}"]
  for leg in Leg.all {
    hoof = row.hooves.at(leg)
    cells.append(["{hoof.x}", "{hoof.y}", "{hoof.z}", if hoof.planted { "1" } else { "0" }])
  }

  cells
}

pub fn Export.as_json(self) -> Text { json.encode(self) }

// The rest of this file is for the claims.

// There's a row for each moment before the frame `end`, and no more.
spec fn are_rows_until(rows: [ExportedRow], end: Int, rates: Rates) -> Bool {
  (rows.size - 1) * rates.page < end * rates.export <= rows.size * rates.page
    and every i, row in rows { row.frame == i + 1 }
}

// On each row, her body has come as far as it has on the page by that moment.
spec fn rows_keep_pace(rows: [ExportedRow], poses: [Pose], rates: Rates) -> Bool {
  every i, row in rows {
    0 <= rates.frame_of(i) < poses.size - 1
      and row.body_x.units
        == rates.place_of(i, poses[rates.frame_of(i)].body, poses[rates.frame_of(i) + 1].body)
  }
}

spec fn shows_pose(row: ExportedRow, pose: Pose) -> Bool {
  row.body_x.units == pose.body and every leg: Leg {
    row.hooves.at(leg).x.units == pose.hooves.at(leg).x
      and row.hooves.at(leg).z.units == pose.hooves.at(leg).height
      and row.hooves.at(leg).planted == (pose.hooves.at(leg).height == 0)
  }
}
