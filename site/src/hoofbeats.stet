// The sound of the hooves landing. An uneven rhythm is often easier to hear than to see.
import browser
import ./gait { Gait }
import ./legs { Leg }
import ./naming { name_of }
import ./walk { Pose }

// A browser allows sound only after a click, so this is made when the sound is first turned on.
var audio: AudioContext? = none

pub var is_on = false

pub fn toggle() {
  @is_on = not @is_on
  if @audio is none and window.supports("AudioContext") { @audio = AudioContext() }
}

pub fn strike_landings(gait: Gait, before: Pose, after: Pose) {
  for leg in after.support() {
    if not before.hooves.at(leg).is_planted() { strike(gait, leg) }
  }
}

// A fore hoof rings higher than a hind one, and a sore hoof is put down softly.
fn strike(gait: Gait, leg: Leg) {
  if not @is_on { return }
  context = @audio else return
  now = context.current_time
  pitch = if leg.is_fore() { 420.0 } else { 290.0 }
  is_sore = name_of(gait).limps().any(limp => limp.leg == leg)

  tone = OscillatorNode(context, type: :triangle)
  tone.frequency.set_value_at_time(pitch, now)
  tone.frequency.exponential_ramp_to_value_at_time(pitch / 3.0, now + 0.09)
  volume = GainNode(context)
  volume.gain.set_value_at_time(if is_sore { 0.08 } else { 0.25 }, now)
  volume.gain.exponential_ramp_to_value_at_time(0.001, now + 0.12)
  tone.connect(volume)
  volume.connect(context.destination)
  tone.start(now)
  tone.stop(now + 0.12)
}
