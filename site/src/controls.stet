// The controls for the gait as a whole.
import ./editor
import ./film { Role }
import ./gait { Frames, Gait, Stride, max_frames, max_stride, min_frames, min_stride }
import ./playback
import ./presets { Preset }
import ./rates { frame_rates }
import ./reach { longest_stride }
import ./slider { Slider }
import ./units { meters }

pub view Controls() {
  <section class="stack" aria-label="Stride and timing">
    <div class="presets" role="group" aria-label="Start from">
      for preset in Preset.all {
        <button
          class="small"
          aria-pressed={playback.shown_gait == preset.gait()}
          on.click={editor.set_role(Role { own: preset.gait(), target: editor.role.target })}
        >
          {preset.label}
        </button>
      }
    </div>
    <Slider
      label="Stride length"
      reading={meters(playback.shown_gait.stride)}
      amount={playback.shown_gait.stride}
      min={min_stride}
      max={max_stride}
      step="10"
      on.slide={editor.preview_gait(Gait { ..playback.shown_gait, stride: value })}
    />
    <Slider
      label="Cycle length"
      reading="{playback.shown_gait.frames} frames"
      amount={playback.shown_gait.frames}
      min={min_frames}
      max={max_frames}
      on.slide={editor.preview_length(playback.shown_gait, value)}
    />
    <FrameRateField/>
  </section>
}

pub view FrameRateField() {
  <label class="inline">
    "Frame rate"
    <select value={editor.frame_rate} on.change={editor.set_frame_rate(value)}>
      for rate in frame_rates { <option value="{rate}">"{rate} fps"</option> }
    </select>
  </label>
}

// The hooves never give way, so when a stride is too long it's the legs that stretch.
pub view ReachWarning() {
  live longest = longest_stride(playback.shown_gait)

  if playback.shown_gait.stride > @longest and playback.motion is :steady | :changing {
    <p class="reach light" role="status">
      "Her legs can't reach this far."
      if not editor.is_showing_shot {
        <button
          class="small"
          on.click={editor.set_gait(Gait { ..playback.shown_gait, stride: @longest })}
        >
          "Shorten the stride to {meters(@longest)}"
        </button>
      }
    </p>
  }
}
