// The whole shot to scale: its parts, its joins and when each hoof is down.
import ./chart { Chart }
import ./editor
import ./gait { Clip }
import ./lanes { percent_of }
import ./legs { Leg }
import ./scrubber { Scrubber }
import ./shot_playback

pub view Strip() {
  live frames = editor.schedule.frames()

  fn press(event: KeyEvent) {
    if event.alt or event.ctrl or event.meta { return }
    frame = shot_playback.frame
    wanted = match event.key {
      "ArrowLeft" | "ArrowDown" => frame - 1
      "ArrowRight" | "ArrowUp" => frame + 1
      "PageDown" => editor.schedule.first_frame(editor.schedule.index_at(max(0, frame - 1)))
      "PageUp" => editor.schedule.first_frame(shot_playback.index + 1)
      "Home" => 0
      "End" => @frames - 1
      else => return
    }

    event.prevent_default()
    shot_playback.pause_on(wanted)
  }

  <Scrubber
    class="strip"
    frames={@frames}
    aria-label="Whole shot"
    aria-valuemin="1"
    aria-valuemax={@frames}
    aria-valuenow={shot_playback.frame + 1}
    aria-valuetext="Frame {shot_playback.frame + 1}, {shot_playback.stretch.name()}"
    on.scrub={shot_playback.pause_on(value)}
    on.keydown={press(event)}
  >
    <Sections frames={@frames}/>
    <Footfalls chart={shot_playback.whole_chart}/>
    <div class="cursor" style.left="{percent_of(2 * shot_playback.frame + 1, 2 * @frames)}%"></div>
  </Scrubber>
}

view Sections(frames: Int) {
  <div class="sections">
    for i, section in editor.schedule.sections() key i {
      <span
        class.joining={section.first.is_join()}
        style.width="{percent_of(section.frames, frames)}%"
      >
        match section.first.motion {
          :standing(_) => "Stand"
          :starting => "Start"
          :changing => "Change"
          :stopping => "Stop"
          :steady => if editor.shot.parts[section.first.part].action is :strides(source, count) {
            "{source.label()} × {count}"
          }
        }
      </span>
    }
  </div>
}

// A unit across is a frame, and a unit down is a leg.
view Footfalls(chart: Chart) {
  <svg viewBox="0 0 {chart.frames} 4" preserveAspectRatio="none" aria-hidden="true">
    for leg in Leg.all {
      <path class="leg-{leg.name}" d={chart.clips.at(leg).map(clip => bar(clip, leg)).join(" ")}/>
    }
  </svg>
}

fn bar(clip: Clip, leg: Leg) -> Text { "M {clip.start} {Int(leg)}.5 h {clip.planted}" }
