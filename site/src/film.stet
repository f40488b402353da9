// What the animator has made: a gait and a shot for each cow. The browser keeps this.
import json { Json }
import ./blend { Percent, blend, only_rhythms_are_blended, shifted_under }
import ./gait { Frames, Gait }
import ./grip { Grip }
import ./naming { name_of }
import ./presets { Preset }
import ./rates { FrameRate }
import ./shot { Shot, Source }

pub table Cow | label: Str {
  daisy       | "Daisy"
  clover      | "Clover"
  bess        | "Bess"
}

// A cow that's a target stands for her own gait, before any blend, so targets can't form a circle.
pub type Target = preset(Preset) | cow(Cow)

pub fn Target.label(self) -> Text {
  match self {
    :preset(preset) => preset.label
    :cow(cow) => "{cow.label}'s own gait"
  }
}

pub fn targets_for(cow: Cow) -> List<Target> {
  others = Cow.all.filter(other => other != cow)
  Preset.all.map(preset => Target.preset(preset)) + others.map(other => Target.cow(other))
}

// How a cow moves: her own gait, blended some of the way toward a target.
pub data Role {
  own: Gait,
  target: Target,
  percent: Percent = 0,

  // Retiming rounds to whole frames, and rounding at each of many small changes would turn a walk
  // into a trot. So until her clips are edited, every change starts again from this gait.
  before_retiming: Gait? = none,
}

fn Role.has_timing_of(self, gait: Gait) -> Bool {
  gait.frames == @own.frames and gait.clips == @own.clips
}

pub data Film {
  frame_rate: FrameRate,
  daisy: Role,
  clover: Role,
  bess: Role,

  // These are apart from the roles, so that no edit to a gait can touch them.
  daisy_shot: Shot = Shot(:daisy),
  clover_shot: Shot = Shot(:clover),
  bess_shot: Shot = Shot(:bess),
}

pub Film is Json

pub fn Film.new() -> Film {
  Film {
    frame_rate: 24,
    daisy: Role { own: Preset.walk.gait(), target: :preset(:trot) },
    clover: Role { own: Preset.hind_limp.gait(), target: :cow(:daisy) },
    bess: Role { own: Preset.trot.gait(), target: :preset(:gallop) },
  }
}

pub fn Film.role(self, cow: Cow) -> Role {
  match cow {
    :daisy => @daisy
    :clover => @clover
    :bess => @bess
  }
}

pub fn Film.with_role(self, cow: Cow, role: Role) -> Film {
  claim every other: Cow {
    result.role(other) == if other == cow { role } else { @role(other) }
  }

  claim every other: Cow { result.shot(other) == @shot(other) }

  match cow {
    :daisy => Film { ..self, daisy: role }
    :clover => Film { ..self, clover: role }
    :bess => Film { ..self, bess: role }
  }
}

pub fn Film.shot(self, cow: Cow) -> Shot {
  match cow {
    :daisy => @daisy_shot
    :clover => @clover_shot
    :bess => @bess_shot
  }
}

pub fn Film.with_shot(self, cow: Cow, shot: Shot) -> Film {
  claim every other: Cow {
    result.shot(other) == if other == cow { shot } else { @shot(other) }
  }

  claim every other: Cow { result.role(other) == @role(other) }

  match cow {
    :daisy => Film { ..self, daisy_shot: shot }
    :clover => Film { ..self, clover_shot: shot }
    :bess => Film { ..self, bess_shot: shot }
  }
}

pub fn Film.target_gait(self, cow: Cow) -> Gait {
  match @role(cow).target {
    :preset(preset) => preset.gait()
    :cow(other) => @role(other).own
  }
}

pub fn Film.gait(self, cow: Cow) -> Gait {
  role = @role(cow)
  if role.percent == 0 { role.own } else { blend(role.own, @target_gait(cow), role.percent) }
}

pub fn Film.gait_of(self, source: Source) -> Gait {
  match source {
    :preset(preset) => preset.gait()
    :cow(cow) => @gait(cow)
  }
}

// An edit applies to the blend that's on show, so the result becomes the cow's own gait.
pub fn Film.with_gait(self, cow: Cow, changed: Gait) -> Film {
  claim result.gait(cow) == changed

  if changed == @gait(cow) { return self }
  role = @role(cow)
  before_retiming = if role.has_timing_of(changed) { role.before_retiming } else { none }
  @with_role(cow, Role { own: changed, target: role.target, before_retiming })
}

// Changes the cycle's length for `shown`, which is her gait or a stride of her transition.
pub fn Film.with_length(self, cow: Cow, shown: Gait, frames: Frames) -> Film {
  role = @role(cow)
  source = if role.has_timing_of(shown) { role.before_retiming else shown } else { shown }
  own = Gait { ..source.retimed(frames), stride: shown.stride }
  before_retiming = if frames == source.frames { none } else { some(source) }
  @with_role(cow, Role { own, target: role.target, before_retiming })
}

// Moves what's held by some frames of `shown`, which is her gait or a stride of her transition.
pub fn Film.with_grip_moved(self, cow: Cow, shown: Gait, grip: Grip, frames: Int) -> Film {
  moved = grip.move(shown, frames)
  if moved == shown { return self }
  if grip is not :all_four { return @with_gait(cow, moved) }

  // A shift leaves a blend as a blend. Making that her own gait could rename her, or another cow.
  role = @role(cow)
  @with_role(cow, Role {
    ..role,
    own: shifted_under(role.own, shown, frames),
    before_retiming: none,
  })
}

// Dragging the bottom lane of the cow `moved` changes no cow's name, at any amount of blend. That's
// so whichever blend or stride of a transition is on show.
pub proof fn shifting_a_cow_keeps_the_names(
  film: Film,
  moved: Cow,
  shown: Gait,
  amount: Int,
  cow: Cow,
  percent: Percent,
) {
  spec after = film.with_grip_moved(moved, shown, :all_four, amount)
  claim name_of(after.gait(cow)) == name_of(film.gait(cow))
  claim name_of(blend(after.role(cow).own, after.target_gait(cow), percent))
    == name_of(blend(film.role(cow).own, film.target_gait(cow), percent))

  prove after.role(cow).own.rhythm() == film.role(cow).own.rhythm()
  prove after.target_gait(cow).rhythm() == film.target_gait(cow).rhythm()
  only_rhythms_are_blended(film.role(cow).own, film.target_gait(cow), percent)
  only_rhythms_are_blended(after.role(cow).own, after.target_gait(cow), percent)
  only_rhythms_are_blended(film.role(cow).own, film.target_gait(cow), film.role(cow).percent)
  only_rhythms_are_blended(after.role(cow).own, after.target_gait(cow), film.role(cow).percent)
}

// So it changes no shot's list, and the rhythm of no gait that a shot could use.
pub proof fn shifting_a_cow_keeps_the_rhythms(film: Film, moved: Cow, shown: Gait, amount: Int) {
  spec after = film.with_grip_moved(moved, shown, :all_four, amount)
  claim every cow: Cow { after.shot(cow) == film.shot(cow) }
  claim every source: Source {
    after.gait_of(source).rhythm() == film.gait_of(source).rhythm()
  }

  prove every cow: Cow { after.gait(cow).rhythm() == film.gait(cow).rhythm() } by {
    prove after.role(cow).percent == film.role(cow).percent
    prove after.role(cow).own.rhythm() == film.role(cow).own.rhythm()
    prove after.target_gait(cow).rhythm() == film.target_gait(cow).rhythm()
    only_rhythms_are_blended(film.role(cow).own, film.target_gait(cow), film.role(cow).percent)
    only_rhythms_are_blended(after.role(cow).own, after.target_gait(cow), film.role(cow).percent)
  }
}
