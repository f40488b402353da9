// The timeline: the buttons that play it, a ruler to scrub, and a lane for each leg.
import icons { Icon }
import ./editor
import ./lanes { LegLane, SupportLane, percent_of }
import ./legs { Leg }
import ./playback { Speed }
import ./scrubber { Scrubber }
import ./strip { Strip }

pub view Timeline() {
  <section class="timeline" aria-label="Timeline">
    <Transport/>
    if editor.is_showing_shot { <Strip/> }
    <div class="tracks" class.compact={editor.is_showing_shot}>
      <Ruler first={playback.first_frame} frames={playback.chart.frames}/>
      for leg in Leg.all { <LegLane chart={playback.chart} leg={leg}/> }
      <SupportLane chart={playback.chart}/>
    </div>
  </section>
}

view Transport() {
  <div class="row transport">
    <div class="segmented" role="group" aria-label="Show">
      <button aria-pressed={not editor.is_showing_shot} on.click={editor.show_shot(false)}>
        "Loop"
      </button>
      <button aria-pressed={editor.is_showing_shot} on.click={editor.show_shot(true)}>
        "Shot"
      </button>
    </div>
    <button class="play" on.click={playback.toggle()}>
      if playback.is_playing {
        <Icon name={icons.pause}/>"Pause"
      } else {
        <Icon name={icons.play}/>"Play"
      }
    </button>
    <button
      class="ghost icon"
      aria-label="Previous frame"
      data-tip="Previous frame"
      on.click={playback.step(-1)}
    >
      <Icon name={icons.step_back}/>
    </button>
    <button
      class="ghost icon"
      aria-label="Next frame"
      data-tip="Next frame"
      on.click={playback.step(1)}
    >
      <Icon name={icons.step_forward}/>
    </button>
    <select
      aria-label="Playback speed"
      value={playback.speed}
      on.change={playback.set_speed(value)}
    >
      for speed in Speed.all { <option value={speed.name}>{speed.label}</option> }
    </select>
    <span id="frame" class="muted" class.long={editor.is_showing_shot}>
      "Frame {playback.frame + 1} of {playback.frames}"
    </span>
    <small class="muted end">
      if editor.is_showing_shot {
        "To edit her clips, stride or blend, choose Loop."
      } else {
        "A clip is a hoof's time on the ground. Drag it, or either end."
      }
    </small>
  </div>
}

view Ruler(first: Int, frames: Int) {
  <Scrubber
    class="ruler"
    frames={frames}
    aria-label="Playhead"
    aria-valuemin={first + 1}
    aria-valuemax={first + frames}
    aria-valuenow={playback.frame + 1}
    on.scrub={playback.scrub_to(value)}
    on.keydown.left.prevent={playback.step(-1)}
    on.keydown.right.prevent={playback.step(1)}
  >
    // A shot's longer numbers need more room.
    for frame in 0..frames by frames.ceil_div(if first + frames < 100 { 10 } else { 5 }) {
      <span style.left="{percent_of(2 * frame + 1, 2 * frames)}%">"{first + frame + 1}"</span>
    }
    <div class="playhead" style.left="{percent_of(2 * (playback.frame - first) + 1, 2 * frames)}%">
      "{playback.frame + 1}"
    </div>
  </Scrubber>
}
