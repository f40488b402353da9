// The controls that blend toward another gait.
import ./editor
import ./film { Role, targets_for }
import ./slider { Slider }

pub view BlendPanel() {
  live targets = targets_for(editor.cow)
  live chosen: Int = @targets.find(editor.role.target) else -1

  <section class="stack" aria-label="Blend">
    <label class="inline">
      "Blend toward"
      <select
        value={@chosen}
        on.change={editor.set_role(Role { ..editor.role, target: @targets[value] })}
      >
        for i, target in @targets key i { <option value="{i}">{target.label()}</option> }
      </select>
    </label>
    <Slider
      label="Amount of blend"
      reading="{editor.role.percent}%"
      amount={editor.role.percent}
      min="0"
      max="100"
      on.slide={editor.preview_role(Role { ..editor.role, percent: value })}
    />
    <small class="muted">"Edit a blend, and it becomes her own gait."</small>
  </section>
}
