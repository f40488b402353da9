// The rows of the timeline. Each has a name, a lane that spans the cycle, and a summary.
import ./chart { Chart }
import ./editor
import ./grip { Grip, grip_at }
import ./legs { Leg }
import ./playback

pub fn percent_of(part: Int, whole: Int) -> F64 { 100.0 * F64(part) / F64(whole) }

pub view LegLane(chart: Chart, leg: Leg) {
  live planted = chart.planted(leg)

  <div class="track leg-{leg.name}">
    <span class="name" class.down={playback.pose.hooves.at(leg).is_planted()}>{leg.label}</span>
    <Lane chart={chart} leg={leg} label="{leg.label} clip">
      for i, clip in chart.clips.at(leg) key i {
        <div
          class="clip"
          style.left="{percent_of(clip.start, chart.frames)}%"
          style.width="{percent_of(clip.planted, chart.frames)}%"
        ></div>
      }
    </Lane>
    <span class="sum">"{@planted} down + {chart.frames - @planted} up = {chart.frames}"</span>
  </div>
}

pub view SupportLane(chart: Chart) {
  <div class="track">
    <span class="name">"All four"</span>
    <Lane chart={chart} leg={none} label="All four clips">
      for i, span in chart.support_spans() key i {
        <span
          class="span"
          style.--down={span.hooves_down}
          style.width="{percent_of(span.frames, chart.frames)}%"
        >
          "{span.hooves_down}"
        </span>
      }
    </Lane>
    <span class="sum">"hooves on the ground"</span>
  </div>
}

// A lane that moves one leg's clip, or all four if it has no leg. In a shot, it only shows them.
view Lane(chart: Chart, leg: Leg?, label: Str, children: view()) {
  fn press(event: PointerEvent) {
    held = leg.map(it => grip_at(chart, it, event.x, event.width)) else Grip.all_four
    editor.grab(held, playback.shown_gait, event)
  }

  fn nudge(event: KeyEvent) {
    if event.alt or event.ctrl or event.meta { return }
    whole = leg.map(it => Grip.clip(it)) else Grip.all_four
    (held, frames) = match event.key {
      "ArrowLeft" => (whole, -1)
      "ArrowRight" => (whole, 1)
      "ArrowDown" => (Grip.lift(leg else return), -1)
      "ArrowUp" => (Grip.lift(leg else return), 1)
      else => return
    }

    event.prevent_default()
    event.stop_propagation()
    editor.nudge(held, playback.shown_gait, frames)
  }

  if editor.is_showing_shot {
    <div class="lane locked" style.--frames={chart.frames}>children()</div>
    return
  }

  first = leg else Leg.left_hind
  gait = playback.shown_gait

  <div
    class="lane"
    style.--frames={chart.frames}
    role="slider"
    tabindex="0"
    aria-label={label}
    aria-valuemin="1"
    aria-valuemax={chart.frames}
    aria-valuenow={gait.start(first) + 1}
    aria-valuetext="{first.label} lands on frame {gait.start(first) + 1} and stays for {gait.planted(first)}"
    on.pointerdown={press(event)}
    on.pointermove={editor.drag_to(event)}
    on.pointerup={editor.let_go(event)}
    on.pointercancel={editor.cancel_gesture()}
    on.keydown={if event.key == "Escape" { editor.cancel_gesture() } else { nudge(event) }}
  >
    children()
  </div>
}
