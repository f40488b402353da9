// The film that's being edited, its history, and the gesture that's changing it.
import storage
import extra/undo
import ./film { Cow, Film, Role }
import ./footage { Footage }
import ./gait { Frames, Gait }
import ./grip { Grip }
import ./rates { FrameRate }
import ./schedule { Schedule }
import ./shot { Shot }
import ./walk { Walk }

// A drag works from the gait as it was at the press, so going too far and back loses nothing.
data Drag { grip: Grip, before: Gait, pointer: Int, pressed_x: F64 }

live saved = storage.slot("film", Film(), on.outside_change: forget_history())
var history = undo.History<Film>.new()
var drag: Drag? = none

// What a gesture has made so far. It's shown at once, and saved as one step when the gesture ends.
var draft: Film? = none

pub var cow = Cow.daisy

// Whether she's changing into her target and back. Any edit but a shift puts an end to that.
pub var is_in_transition = false

// Whether the page shows her shot in place of her loop. Only the loop has controls for her gait.
pub var is_showing_shot = false

pub live current = @draft else @saved.value
pub live role = @current.role(@cow)
pub live frame_rate = @current.frame_rate

pub live movement = if @is_in_transition {
  Walk.transition(@role.own, @current.target_gait(@cow))
} else {
  Walk.steady(@current.gait(@cow))
}

pub live shot = @current.shot(@cow)
pub live schedule = Schedule(@current, @cow)
pub live footage = Footage(@schedule)

pub live is_save_unreadable = @saved.is_unreadable
pub live can_undo = @history.can_undo()
pub live can_redo = @history.can_redo()

pub fn choose(chosen: Cow) {
  finish_gesture()
  @cow = chosen
  @is_in_transition = false
}

pub fn set_transition(is_on: Bool) {
  finish_gesture()
  @is_in_transition = is_on
}

pub fn show_shot(is_on: Bool) {
  finish_gesture()
  @is_showing_shot = is_on
}

pub fn set_gait(changed: Gait) {
  preview_gait(changed)
  finish_gesture()
}

pub fn set_role(changed: Role) {
  preview_role(changed)
  finish_gesture()
}

pub fn set_shot(changed: Shot) {
  @draft = @current.with_shot(@cow, changed)
  finish_gesture()
}

pub fn set_frame_rate(rate: FrameRate) {
  @draft = Film { ..@current, frame_rate: rate }
  finish_gesture()
}

pub fn preview_role(changed: Role) { preview(@saved.value.with_role(@cow, changed)) }

pub fn preview_gait(changed: Gait) { preview(@saved.value.with_gait(@cow, changed)) }

fn preview(changed: Film) {
  @draft = changed
  @is_in_transition = false
}

pub fn preview_length(shown: Gait, frames: Frames) {
  changed = @current.with_length(@cow, shown, frames)

  // Sliding back to where it began leaves a blend as a blend.
  preview(if changed.gait(@cow) == @saved.value.gait(@cow) { @saved.value } else { changed })
}

pub fn finish_gesture() {
  if @draft is some(draft) and draft != @saved.value {
    @history.record(@saved.value)
    @saved.set(draft)
  }

  cancel_gesture()
}

pub fn cancel_gesture() {
  @draft = none
  @drag = none
}

pub fn grab(held: Grip, before: Gait, event: PointerEvent) {
  if event.button != 0 { return }

  // A second finger takes over from the first, and keeps what that one has done.
  finish_gesture()
  @drag = Drag { grip: held, before, pointer: event.id, pressed_x: event.x }
}

pub fn drag_to(event: PointerEvent) {
  if @drag is some(drag) and drag.pointer == event.id {
    frames = (event.x - drag.pressed_x) / event.width * F64(drag.before.frames)
    preview_move(drag.grip, drag.before, frames.round().to_int_clamped())
  }
}

pub fn nudge(held: Grip, shown: Gait, frames: Int) {
  finish_gesture()
  preview_move(held, shown, frames)
  finish_gesture()
}

fn preview_move(held: Grip, shown: Gait, frames: Int) {
  changed = @saved.value.with_grip_moved(@cow, shown, held, frames)
  if changed == @current { return }
  if held is :all_four { @draft = changed } else { preview(changed) }
}

pub fn let_go(event: PointerEvent) {
  if @drag?.pointer == event.id { finish_gesture() }
}

pub fn undo_step() {
  finish_gesture()
  var restored = copy @saved.value
  if @history.undo(edit restored) { restore(restored) }
}

pub fn redo_step() {
  finish_gesture()
  var restored = copy @saved.value
  if @history.redo(edit restored) { restore(restored) }
}

// Nothing is undone out of sight. So unless the shot on show changes, this turns to the cow that
// does, and to her shot or her loop.
fn restore(restored: Film) {
  if not @is_showing_shot or Schedule(restored, @cow) == @schedule {
    for it in Cow.all {
      is_her_shot = restored.shot(it) != @saved.value.shot(it)
      if is_her_shot or restored.role(it) != @saved.value.role(it) {
        @cow = it
        @is_showing_shot = is_her_shot
      }
    }
  }

  @is_in_transition = false
  @saved.set(restored)
}

// Once another tab has saved, going back to an older film here would erase that tab's work.
fn forget_history() {
  @history.clear()
  cancel_gesture()
}
