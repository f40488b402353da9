// Turns a gait into movement: where the body and the hooves are on each frame.
import ./gait { Gait }
import ./legs { Leg, Legs, each_leg }
import ./track { AnyFrame, Hoof, Step, Track, no_track_slides, slides }

// `body` is how far along the ground the body's middle is.
pub data Pose { body: Int, hooves: Legs<Hoof> }

// The same pose, somewhere else along the ground.
pub fn Pose.moved_to(self, body: Int) -> Pose {
  hooves = each_leg(leg => Hoof { ..@hooves.at(leg), x: @hooves.at(leg).x - @body + body })
  Pose { body, hooves }
}

// The planted legs, in order round the patch of ground that they span.
pub fn Pose.support(self) -> List<Leg> {
  planted = Leg.all.filter(leg => @hooves.at(leg).is_planted()).sorted_by(leg => @hooves.at(leg).x)
  planted.filter(leg => leg.right < 0) + planted.filter(leg => leg.right > 0).reversed()
}

pub data Print { leg: Leg, x: Int }

pub type Walk { gait: Gait, tracks: Legs<Track> }

pub fn Walk.steady(gait: Gait) -> Walk {
  Walk { gait, tracks: each_leg(leg => Track(gait.start(leg), steady_step(gait, leg))) }
}

fn steady_step(gait: Gait, leg: Leg) -> Step {
  from = landing_spot(gait, leg)
  Step {
    from,
    to: from + gait.stride,
    planted: gait.planted(leg),
    swinging: gait.swinging(leg),
    lift: lift_for(gait),
  }
}

// A hoof lands where it will be under its hip or shoulder halfway through its time on the ground.
pub fn landing_spot(gait: Gait, leg: Leg) -> Int {
  last = gait.start(leg) + gait.planted(leg) - 1
  (body_at(gait, gait.start(leg)) + body_at(gait, last)).floor_div(2) + leg.ahead
}

fn body_at(gait: Gait, frame: Int) -> Int { (frame * gait.stride).floor_div(gait.frames) }

// Hooves skim the ground at a walk, and are tucked up at a gallop.
fn lift_for(gait: Gait) -> Int { 40 + gait.stride * gait.stride / 40_000 }

pub fn Walk.hoof(self, leg: Leg, frame: Int) -> Hoof { @tracks.at(leg).hoof(frame) }

pub fn Walk.pose(self, frame: Int) -> Pose {
  Pose { body: body_at(@gait, frame), hooves: each_leg(leg => @hoof(leg, frame)) }
}

// The prints that have been made by this frame, as far back along the ground as `from`.
pub fn Walk.prints(self, frame: Int, from: Int) -> List<Print> {
  var prints = List<Print>()
  for leg in Leg.all {
    var at = frame, hoof = @hoof(leg, frame)
    while hoof.x >= from {
      before = @hoof(leg, at - 1)
      if hoof.is_planted() and not before.is_planted() { prints.push(Print { leg, x: hoof.x }) }
      (at, hoof) = (at - 1, before)
    }
  }

  prints
}

pub proof fn a_planted_hoof_never_slides(walk: Walk, leg: Leg, frame: AnyFrame) {
  spec before = walk.pose(frame).hooves.at(leg)
  spec after = walk.pose(frame + 1).hooves.at(leg)
  claim before.x == after.x or before.height > 0 or after.height > 0

  no_track_slides(walk.tracks.at(leg), frame)
}

pub proof fn a_hoof_is_down_just_when_its_clip_says(gait: Gait, leg: Leg, frame: AnyFrame) {
  claim Walk.steady(gait).hoof(leg, frame).is_planted() == gait.is_planted(leg, frame)
}
