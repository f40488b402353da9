// The gait that's being edited.
import ./presets { Preset }
import ./walk { Walk }

pub var gait = Preset.walk.gait()
pub live movement = Walk.steady(@gait)
