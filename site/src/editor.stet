// The gait that's being edited, and the gesture that's changing it.
import ./film { Role }
import ./gait { Frames, Gait }
import ./grip { Grip }
import ./measures { FrameRate }
import ./presets { Preset }
import ./walk { Walk }

// A drag works from the gait as it was at the press, so going too far and back loses nothing.
data Drag { grip: Grip, before: Gait, pointer: Int, pressed_x: F64 }

var saved = Role { own: Preset.walk.gait(), target: :trot }
var drag: Drag? = none

// What a gesture has made so far. It's shown at once, and saved only when the gesture ends.
var draft: Role? = none

// The gait before its cycle's length was last changed.
var before_retiming: Gait? = none

pub var frame_rate: FrameRate = 24

pub live role = @draft else @saved
pub live current = @role.gait()
pub live movement = Walk.steady(@current)

pub fn set_gait(changed: Gait) {
  preview_gait(changed)
  finish_gesture()
}

pub fn set_role(changed: Role) {
  preview(changed)
  finish_gesture()
}

pub fn set_frame_rate(rate: FrameRate) { @frame_rate = rate }

pub fn preview(changed: Role) { @draft = changed }

pub fn preview_gait(changed: Gait) { preview(@saved.edited(changed)) }

// Retiming rounds to whole frames, and rounding at each of many small changes would turn a walk
// into a trot. So until the clips are edited, every change starts again from the same gait.
pub fn preview_length(shown: Gait, frames: Frames) {
  earlier = Gait { ..(@before_retiming else shown), stride: shown.stride }
  source = if earlier.retimed(shown.frames) == shown { earlier } else { shown }
  @before_retiming = source
  preview_gait(source.retimed(frames))
}

pub fn finish_gesture() {
  if @draft is some(draft) { @saved = draft }
  cancel_gesture()
}

pub fn cancel_gesture() {
  @draft = none
  @drag = none
}

pub fn grab(held: Grip, before: Gait, event: PointerEvent) {
  if event.button != 0 { return }

  // A second finger takes over from the first, and keeps what that one has done.
  finish_gesture()
  @drag = Drag { grip: held, before, pointer: event.id, pressed_x: event.x }
}

pub fn drag_to(event: PointerEvent) {
  if @drag is some(drag) and drag.pointer == event.id {
    frames = (event.x - drag.pressed_x) / event.width * F64(drag.before.frames)
    preview_gait(drag.grip.move(drag.before, frames.round().to_int_clamped()))
  }
}

pub fn let_go(event: PointerEvent) {
  if @drag?.pointer == event.id { finish_gesture() }
}
