// One row of an export. It's in meters, with x forward, y to the cow's left and z up.
import fields
import ./legs { Leg, Legs, each_leg }
import ./rates { ExportRate }
import ./track { Hoof }
import ./walk { Pose }

pub type Meters = Decimal(3)

pub data HoofPosition { x: Meters, y: Meters, z: Meters, planted: Bool }

// The files call a row's number its `frame`.
pub data ExportedRow { frame: Int, seconds: F64, body_x: Meters, hooves: Legs<HoofPosition> }

pub ExportedRow is fields.Fields

// `index` counts from 0.
pub fn row_of(index: Int, pose: Pose, rate: ExportRate) -> ExportedRow {
  ExportedRow {
    frame: index + 1,
    seconds: (F64(index) / F64(rate)).round_to(4),
    body_x: Meters.units(pose.body),
    hooves: each_leg(leg => position_of(leg, pose.hooves.at(leg))),
  }
}

fn position_of(leg: Leg, hoof: Hoof) -> HoofPosition {
  HoofPosition {
    x: Meters.units(hoof.x),
    y: Meters.units(-leg.right),
    z: Meters.units(hoof.height),
    planted: hoof.is_planted(),
  }
}
