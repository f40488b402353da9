// Turns a gait into movement: where the body and the hooves are on each frame.
import ./blend { Percent, blend, shifting_keeps_a_blends_name }
import ./gait { Gait }
import ./hoof_rules { hoof_does_not_slide }
import ./legs { Leg, Legs, each_leg }
import ./naming { name_of }
import ./route { Route }
import ./steps { changing_track, clip_begins, lifts_on, next_landing, steady_step }
import ./track { AnyFrame, Hoof, Track, no_track_slides }

// `body` is how far along the ground the body's middle is.
pub data Pose { body: Int, hooves: Legs<Hoof> }

// The same pose, somewhere else along the ground.
pub fn Pose.moved_to(self, body: Int) -> Pose {
  claim result.body == body
  claim every leg: Leg {
    result.hooves.at(leg).x - body == @hooves.at(leg).x - @body
      and result.hooves.at(leg).height == @hooves.at(leg).height
  }

  hooves = each_leg(leg => Hoof { ..@hooves.at(leg), x: @hooves.at(leg).x - @body + body })
  Pose { body, hooves }
}

// The planted legs, in order round the patch of ground that they span.
pub fn Pose.support(self) -> List<Leg> {
  planted = Leg.all.filter(leg => @hooves.at(leg).is_planted()).sorted_by(leg => @hooves.at(leg).x)
  planted.filter(leg => leg.right < 0) + planted.filter(leg => leg.right > 0).reversed()
}

pub data Print { leg: Leg, x: Int }

pub type Walk { pub readonly route: Route, tracks: Legs<Track> }
  // Each leg's steps fill the lap exactly, so no leg ever drifts out of time with the body.
  claim every leg: Leg { @tracks.at(leg).frames() == @route.frames }

pub fn Walk.steady(gait: Gait) -> Walk {
  // A hoof is down just when its clip says.
  claim every leg: Leg {
    every frame: AnyFrame {
      result.hoof(leg, frame).is_planted() == gait.is_planted(leg, frame)
    }
  }

  Walk {
    route: Route([gait]),
    tracks: each_leg(leg => Track(gait.start(leg), steady_step(gait, leg))),
  }
}

// How far a transition has gone in each of its cycles. It comes back, so that it can loop. A
// step can straddle two cycles, so it rests at each gait until every leg has settled.
const transition_percents: List<Percent> = [
  0, 0, 20, 40, 60, 80, 100, 100, 100, 100, 80, 60, 40, 20, 0, 0,
]

// After this many cycles, a transition has settled into its target and hasn't begun to come back.
pub const one_way_cycles = 8

pub fn transition_percent(cycle: Int) -> Percent {
  transition_percents[cycle.floor_mod(transition_percents.size)]
}

fn transition_gait(from: Gait, to: Gait, cycle: Int) -> Gait {
  blend(from, to, transition_percent(cycle))
}

pub fn Walk.transition(from: Gait, to: Gait) -> Walk {
  claim every cycle: Int {
    result.route.gait_in(cycle) == transition_gait(from, to, cycle)
  }

  // Each stride's step begins with its clip, and is on the ground for as long as its clip lasts.
  claim every leg: Leg {
    every cycle in 0..result.route.gaits.size {
      every frame in clip_begins(result.route, leg, cycle)..next_landing(result.route, leg, cycle) {
        result.is_down(leg, frame) == (frame < lifts_on(result.route, leg, cycle))
      }
    }
  }

  route = Route(transition_percents.map(percent => blend(from, to, percent)))
  Walk { route, tracks: each_leg(leg => changing_track(route, leg)) }
}

pub proof fn shifting_keeps_each_strides_name(
  from: Gait,
  to: Gait,
  from_shift: Int,
  to_shift: Int,
  cycle: Int,
) {
  claim name_of(transition_gait(from.shifted(from_shift), to.shifted(to_shift), cycle))
    == name_of(transition_gait(from, to, cycle))

  shifting_keeps_a_blends_name(from, to, transition_percent(cycle), from_shift, to_shift)
}

pub fn Walk.hoof(self, leg: Leg, frame: Int) -> Hoof {
  claim result.is_planted() == @is_down(leg, frame) and result.x == @place(leg, frame)

  @tracks.at(leg).hoof(frame)
}

// These say what `hoof` does, in numbers that can't overflow.
pub spec fn Walk.place(self, leg: Leg, frame: Int) -> Int { @tracks.at(leg).place(frame) }

pub spec fn Walk.is_down(self, leg: Leg, frame: Int) -> Bool {
  @tracks.at(leg).is_down((frame - @tracks.at(leg).first_landing).floor_mod(@route.frames))
}

pub fn Walk.pose(self, frame: Int) -> Pose {
  Pose { body: @route.body_at(frame), hooves: each_leg(leg => @hoof(leg, frame)) }
}

// The prints that have been made by this frame, as far back along the ground as `from`.
pub fn Walk.prints(self, frame: Int, from: Int) -> List<Print> {
  var prints = List<Print>()
  for leg in Leg.all {
    var at = frame, hoof = @hoof(leg, frame)
    while hoof.x >= from {
      before = @hoof(leg, at - 1)
      if hoof.is_planted() and not before.is_planted() { prints.push(Print { leg, x: hoof.x }) }
      (at, hoof) = (at - 1, before)
    }
  }

  prints
}

pub proof fn a_planted_hoof_never_slides(walk: Walk, leg: Leg, frame: AnyFrame) {
  claim hoof_does_not_slide(walk.hoof(leg, frame), walk.hoof(leg, frame + 1))

  // It holds however the walk was made, since the Track type allows nothing else.
  no_track_slides(walk.tracks.at(leg), frame)
}

pub proof fn no_place_changes_underfoot(walk: Walk, frame: Int) {
  claim every leg: Leg {
    if walk.is_down(leg, frame) and walk.is_down(leg, frame + 1) {
      walk.place(leg, frame) == walk.place(leg, frame + 1)
    }
  }
}
