// An edit makes a new walk, whose footfalls are in other places. If the cow is moving at the time,
// this gets her from the old walk to the new one without dragging a hoof.
import ./hoof_rules { hoof_does_not_slide, pose_does_not_slide }
import ./legs { Leg, each_leg }
import ./track { Hoof, slides }
import ./walk { Pose }

// A planted hoof that's within this distance of its new place can wait for its next step.
const slack = 200

// The pose to show after `shown`, when the walk asks for `wanted`.
pub fn keep_footing(shown: Pose, wanted: Pose) -> Pose {
  claim pose_does_not_slide(shown, result)

  // Nothing is changed unless it would slide, so an unedited walk plays just as it's exported.
  claim every leg: Leg {
    if hoof_does_not_slide(shown.hooves.at(leg), wanted.hooves.at(leg)) {
      result.hooves.at(leg) == wanted.hooves.at(leg)
    }
  }

  // A hoof that would slide stays down if it's within 20 cm, and otherwise takes an extra step.
  claim every leg: Leg {
    if not hoof_does_not_slide(shown.hooves.at(leg), wanted.hooves.at(leg)) {
      result.hooves.at(leg).is_planted()
        == ((wanted.hooves.at(leg).x - shown.hooves.at(leg).x).abs() <= 200)
    }
  }

  claim result.body == wanted.body

  Pose { ..wanted, hooves: each_leg(leg => follow(shown.hooves.at(leg), wanted.hooves.at(leg))) }
}

fn follow(shown: Hoof, wanted: Hoof) -> Hoof {
  if not slides(shown, wanted) { return wanted }
  if (wanted.x - shown.x).abs() <= slack { return Hoof { ..wanted, x: shown.x } }

  // The hoof is too far out of place to wait, so it takes a quick extra step.
  Hoof { x: (shown.x + wanted.x) / 2, height: 60, progress: 500 }
}
