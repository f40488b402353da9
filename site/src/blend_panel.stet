// The controls that blend toward another gait.
import icons { Icon }
import ./editor
import ./film { Role, targets_for }
import ./loop_playback
import ./slider { Slider }

pub view BlendPanel() {
  live targets = targets_for(editor.cow)
  live chosen: Int = @targets.find(editor.role.target) else -1

  <section class="stack" aria-label="Blend">
    <label class="inline">
      "Blend toward"
      <select
        value={@chosen}
        on.change={editor.set_role(Role { ..editor.role, target: @targets[value] })}
      >
        for i, target in @targets key i { <option value="{i}">{target.label()}</option> }
      </select>
    </label>
    <Slider
      label="Amount of blend"
      reading="{loop_playback.shown_percent}%"
      amount={loop_playback.shown_percent}
      min="0"
      max="100"
      on.slide={editor.preview_role(Role { ..editor.role, percent: value })}
    />
    <button
      on.click={
        if editor.is_in_transition {
          editor.set_transition(false)
        } else {
          loop_playback.play_transition()
        }
      }
    >
      if editor.is_in_transition {
        <Icon name={icons.square}/>"End the transition"
      } else {
        <Icon name={icons.arrow_right_left}/>"Play as a transition"
      }
    </button>
    <small class="muted">
      if editor.is_in_transition {
        "She changes gait and back, a stride at a time."
      } else {
        "Edit a blend, and it becomes her own gait."
      }
    </small>
  </section>
}
