// The hoof positions that are exported. They're in meters, with x forward, y to the cow's left and
// z up. Frames count from 1, as they do on the timeline.
import csv
import fields
import json { Json }
import ./footage { Footage }
import ./legs { Leg, Legs, each_leg }
import ./measures { FrameRate }
import ./naming { name_of }
import ./track { Hoof }
import ./walk { Pose, Walk }

pub type Meters = Decimal(3)
pub type StrideCount = Int where 1 <= it <= 100

pub data HoofPosition { x: Meters, y: Meters, z: Meters, planted: Bool }
pub data ExportedFrame { frame: Int, seconds: F64, body_x: Meters, hooves: Legs<HoofPosition> }
pub data ExportedStride { first_frame: Int, frames: Int, length: Meters, gait: Text }

pub data Export {
  frames_per_second: Int,
  strides: List<ExportedStride>,
  frames: List<ExportedFrame>,
}

pub Export is Json
pub ExportedFrame is fields.Fields

pub fn Export.new(walk: Walk, strides: StrideCount, rate: FrameRate) -> Export {
  // There's a row for each frame of those strides, with every hoof where the walk has it.
  claim result.frames.size == walk.route.beginning_of(strides)
  claim every i, row in result.frames { is_row_for(row, walk, i) }

  Export {
    frames_per_second: rate,
    strides: List.filled_by(strides, cycle => stride_of(walk, cycle)),
    frames: frames_of(walk, u16(walk.route.first_frame(strides)), rate),
  }
}

pub spec fn is_row_for(row: ExportedFrame, walk: Walk, frame: Int) -> Bool {
  row.frame == frame + 1 and every leg: Leg {
    row.hooves.at(leg).x.units == walk.place(leg, frame)
      and row.hooves.at(leg).planted == walk.is_down(leg, frame)
      and row.hooves.at(leg).planted == (row.hooves.at(leg).z.units == 0)
  }
}

fn stride_of(walk: Walk, cycle: Int) -> ExportedStride {
  gait = walk.route.gait_in(cycle)
  ExportedStride {
    first_frame: walk.route.first_frame(cycle) + 1,
    frames: gait.frames,
    length: Meters.units(gait.stride),
    gait: name_of(gait).in_full(),
  }
}

fn frames_of(walk: Walk, count: u16, rate: FrameRate) -> List<ExportedFrame> {
  claim result.size == count
  claim every i, row in result { is_row_for(row, walk, i) }
  claim every i, row in result {
    every leg: Leg { row.hooves.at(leg).planted == walk.hoof(leg, i).is_planted() }
  }

  // A hoof that's exported as planted on two frames running has the same position on both.
  claim every i in 1..result.size {
    every leg: Leg {
      if result[i - 1].hooves.at(leg).planted and result[i].hooves.at(leg).planted {
        result[i - 1].hooves.at(leg) == result[i].hooves.at(leg)
      }
    }
  }

  List.filled_by(count, frame => row_of(frame, walk.pose(frame), rate))
}

pub fn Export.of_shot(footage: Footage, rate: FrameRate) -> Export {
  // There's a row for each frame, with her body and every hoof where the picture has them.
  claim result.frames.size == footage.poses.size
  claim every i, row in result.frames { row.frame == i + 1 and shows_pose(row, footage.poses[i]) }

  // A hoof that's exported as planted on two frames running has the same position on both.
  claim every i in 1..result.frames.size {
    every leg: Leg {
      if result.frames[i - 1].hooves.at(leg).planted and result.frames[i].hooves.at(leg).planted {
        result.frames[i - 1].hooves.at(leg) == result.frames[i].hooves.at(leg)
      }
    }
  }

  schedule = footage.schedule
  Export {
    frames_per_second: rate,
    strides: List.filled_by(schedule.stretches.size, i => ExportedStride {
      first_frame: schedule.first_frame(i) + 1,
      frames: schedule.stretches[i].frames(),
      length: Meters.units(schedule.stretches[i].length()),
      gait: schedule.stretches[i].name(),
    }),
    frames: List.filled_by(footage.poses.size, frame => row_of(frame, footage.poses[frame], rate)),
  }
}

spec fn shows_pose(row: ExportedFrame, pose: Pose) -> Bool {
  row.body_x.units == pose.body and every leg: Leg {
    row.hooves.at(leg).x.units == pose.hooves.at(leg).x
      and row.hooves.at(leg).z.units == pose.hooves.at(leg).height
      and row.hooves.at(leg).planted == (pose.hooves.at(leg).height == 0)
  }
}

fn row_of(frame: Int, pose: Pose, rate: FrameRate) -> ExportedFrame {
  ExportedFrame {
    frame: frame + 1,
    seconds: (F64(frame) / F64(rate)).round_to(4),
    body_x: Meters.units(pose.body),
    hooves: each_leg(leg => position_of(leg, pose.hooves.at(leg))),
  }
}

fn position_of(leg: Leg, hoof: Hoof) -> HoofPosition {
  HoofPosition {
    x: Meters.units(hoof.x),
    y: Meters.units(-leg.right),
    z: Meters.units(hoof.height),
    planted: hoof.is_planted(),
  }
}

pub fn Export.as_csv(self) -> Text {
  var writer = csv.Writer.for_programs(',')
  for heading in ["frame", "seconds", "body_x"] { writer.write_cell(heading) }
  for leg in Leg.all {
    for heading in ["x", "y", "z", "planted"] { writer.write_cell("{leg.name}_{heading}") }
  }

  writer.end_row()
  for frame in @frames { writer.write_row(cells_of(frame)) }

  writer.take_text()
}

fn cells_of(frame: ExportedFrame) -> List<Text> {
  var cells: List<Text> = ["{frame.frame}", frame.seconds.to_fixed(4), "{frame.body_x}"]
  for leg in Leg.all {
    hoof = frame.hooves.at(leg)
    cells.append(["{hoof.x}", "{hoof.y}", "{hoof.z}", if hoof.planted { "1" } else { "0" }])
  }

  cells
}

pub fn Export.as_json(self) -> Text { json.encode(self) }
