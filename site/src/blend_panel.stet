// The controls that blend toward another gait.
import ./editor
import ./film { Role }
import ./presets { Preset }
import ./slider { Slider }

pub view BlendPanel() {
  <section class="stack" aria-label="Blend">
    <label class="inline">
      "Blend toward"
      <select
        value={editor.role.target}
        on.change={editor.set_role(Role { ..editor.role, target: value })}
      >
        for preset in Preset.all { <option value={preset.name}>{preset.label}</option> }
      </select>
    </label>
    <Slider
      label="Amount of blend"
      reading="{editor.role.percent}%"
      amount={editor.role.percent}
      min="0"
      max="100"
      on.slide={editor.preview(Role { ..editor.role, percent: value })}
    />
    <small class="muted">"Edit a blend, and it becomes her own gait."</small>
  </section>
}
