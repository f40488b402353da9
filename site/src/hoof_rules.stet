// The two rules that her hooves keep, in the words that the claims use. Each is said of one leg's
// hoof on each frame, of her whole poses, and of an export's rows.
//
// These mustn't call `slides` or `is_planted`. The page runs those, so a slip in one would change
// the code and its claim together.
import ./export_row { ExportedRow }
import ./legs { Leg }
import ./track { Hoof }
import ./walk { Pose }

// A planted hoof never slides. These first two say so of just one frame and the next.

pub spec fn hoof_does_not_slide(before: Hoof, after: Hoof) -> Bool {
  before.x == after.x or before.height > 0 or after.height > 0
}

pub spec fn pose_does_not_slide(before: Pose, after: Pose) -> Bool {
  every leg: Leg {
    hoof_does_not_slide(before.hooves.at(leg), after.hooves.at(leg))
  }
}

pub spec fn hooves_never_slide(hooves: [Hoof]) -> Bool {
  every i in 1..hooves.size { hoof_does_not_slide(hooves[i - 1], hooves[i]) }
}

pub spec fn poses_never_slide(poses: [Pose]) -> Bool {
  every i in 1..poses.size { pose_does_not_slide(poses[i - 1], poses[i]) }
}

// A file's reader goes by its `planted` mark, and relies on y and z as well as x.
pub spec fn rows_never_slide(rows: [ExportedRow]) -> Bool {
  every i in 1..rows.size {
    every leg: Leg {
      if rows[i - 1].hooves.at(leg).planted and rows[i].hooves.at(leg).planted {
        rows[i - 1].hooves.at(leg) == rows[i].hooves.at(leg)
      }
    }
  }
}

// No hoof goes backward.

pub spec fn hooves_never_go_back(hooves: [Hoof]) -> Bool {
  every i in 1..hooves.size { hooves[i - 1].x <= hooves[i].x }
}

pub spec fn poses_never_go_back(poses: [Pose]) -> Bool {
  every i in 1..poses.size {
    every leg: Leg { poses[i - 1].hooves.at(leg).x <= poses[i].hooves.at(leg).x }
  }
}

pub spec fn rows_never_go_back(rows: [ExportedRow]) -> Bool {
  every i in 1..rows.size {
    every leg: Leg { rows[i - 1].hooves.at(leg).x <= rows[i].hooves.at(leg).x }
  }
}
