// The film that's being edited, its history, and the gesture that's changing it.
import storage
import extra/undo
import ./film { Cow, Film, Role }
import ./gait { Frames, Gait }
import ./grip { Grip }
import ./measures { FrameRate }
import ./walk { Walk }

// A drag works from the gait as it was at the press, so going too far and back loses nothing.
data Drag { grip: Grip, before: Gait, pointer: Int, pressed_x: F64 }

live saved = storage.slot("film", Film(), on.outside_change: forget_history())
var history = undo.History<Film>.new()
var drag: Drag? = none

// What a gesture has made so far. It's shown at once, and saved as one step when the gesture ends.
var draft: Film? = none

// The gait before its cycle's length was last changed.
var before_retiming: Gait? = none

pub var cow = Cow.daisy

pub live current = @draft else @saved.value
pub live role = @current.role(@cow)
pub live frame_rate = @current.frame_rate
pub live movement = Walk.steady(@current.gait(@cow))
pub live can_undo = @history.can_undo()
pub live can_redo = @history.can_redo()

pub fn choose(chosen: Cow) {
  finish_gesture()
  @cow = chosen
}

pub fn set_gait(changed: Gait) {
  preview_gait(changed)
  finish_gesture()
}

pub fn set_role(changed: Role) {
  preview_role(changed)
  finish_gesture()
}

pub fn set_frame_rate(rate: FrameRate) {
  @draft = Film { ..@current, frame_rate: rate }
  finish_gesture()
}

pub fn preview_role(changed: Role) { @draft = @saved.value.with_role(@cow, changed) }

pub fn preview_gait(changed: Gait) { @draft = @saved.value.with_gait(@cow, changed) }

// Retiming rounds to whole frames, and rounding at each of many small changes would turn a walk
// into a trot. So until the clips are edited, every change starts again from the same gait.
pub fn preview_length(shown: Gait, frames: Frames) {
  earlier = Gait { ..(@before_retiming else shown), stride: shown.stride }
  source = if earlier.retimed(shown.frames) == shown { earlier } else { shown }
  @before_retiming = source
  preview_gait(source.retimed(frames))
}

pub fn finish_gesture() {
  if @draft is some(draft) and draft != @saved.value {
    @history.record(@saved.value)
    @saved.set(draft)
  }

  cancel_gesture()
}

pub fn cancel_gesture() {
  @draft = none
  @drag = none
}

pub fn grab(held: Grip, before: Gait, event: PointerEvent) {
  if event.button != 0 { return }

  // A second finger takes over from the first, and keeps what that one has done.
  finish_gesture()
  @drag = Drag { grip: held, before, pointer: event.id, pressed_x: event.x }
}

pub fn drag_to(event: PointerEvent) {
  if @drag is some(drag) and drag.pointer == event.id {
    frames = (event.x - drag.pressed_x) / event.width * F64(drag.before.frames)
    preview_gait(drag.grip.move(drag.before, frames.round().to_int_clamped()))
  }
}

pub fn let_go(event: PointerEvent) {
  if @drag?.pointer == event.id { finish_gesture() }
}

pub fn undo_step() {
  finish_gesture()
  var restored = copy @saved.value
  if @history.undo(edit restored) { restore(restored) }
}

pub fn redo_step() {
  finish_gesture()
  var restored = copy @saved.value
  if @history.redo(edit restored) { restore(restored) }
}

// Turns to the cow that changes, so that nothing is undone out of sight.
fn restore(restored: Film) {
  @cow = Cow.all.first_where(it => restored.role(it) != @saved.value.role(it)) else @cow
  @saved.set(restored)
}

// Once another tab has saved, going back to an older film here would erase that tab's work.
fn forget_history() {
  @history.clear()
  cancel_gesture()
}
