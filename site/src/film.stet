// What the animator has made.
import ./blend { Percent, blend }
import ./gait { Gait }
import ./presets { Preset }

// How a cow moves: her own gait, blended some of the way toward a target.
pub data Role { own: Gait, target: Preset, percent: Percent = 0 }

pub fn Role.gait(self) -> Gait { blend(@own, @target.gait(), @percent) }

// An edit applies to the blend that's on show, so the result becomes the cow's own gait.
pub fn Role.edited(self, changed: Gait) -> Role {
  if changed == @gait() { self } else { Role { own: changed, target: @target } }
}
