// Passes on whichever of the loop and the shot is showing, and runs the clock that moves it on.
import ./editor
import ./legs { Leg }
import ./loop_playback
import ./shot_playback
import ./track { Hoof }

pub table Speed | label: Str      | factor: F64 {
  full          | "Full speed"    | 1.0
  half          | "Half speed"    | 0.5
  quarter       | "Quarter speed" | 0.25
}

pub var speed = Speed.full

live in_shot = editor.is_showing_shot
live showing = if @in_shot { shot_playback.showing } else { loop_playback.showing }
pub live picture = if @in_shot { shot_playback.picture } else { loop_playback.picture }

// Each is a live value of its own, so that a view is redrawn only when what it reads has changed.
pub live is_playing = @showing.is_playing
pub live frames = @showing.frames
pub live first_frame = @showing.first_frame
pub live shown_gait = @showing.gait
pub live motion = @showing.motion
pub live chart = @showing.chart
pub live frame = @picture.frame
pub live pose = @picture.pose

// Where a hoof was drawn on each frame of the past cycle, measured from the body now.
pub fn path_of(leg: Leg) -> List<Hoof> {
  if @in_shot { shot_playback.path_of(leg) } else { loop_playback.path_of(leg) }
}

pub fn toggle() {
  if @in_shot { shot_playback.toggle() } else { loop_playback.toggle() }
}

// Pauses, this many frames on or back.
pub fn step(count: Int) {
  if @in_shot { shot_playback.step(count) } else { loop_playback.step(count) }
}

// Pauses on a frame of the chart, or on the nearest one that there is.
pub fn scrub_to(wanted: Int) {
  step(@first_frame + wanted.clamp(0, @chart.frames - 1) - @frame)
}

pub fn set_speed(chosen: Speed) { @speed = chosen }

task play {
  run while @is_playing

  var last_time = await Window.next_frame(), frames_due = 0.0
  loop {
    now = await Window.next_frame()

    // A hidden tab gets no frames, and shouldn't race to make up for them.
    seconds = min(now - last_time, 100.0) / 1000.0
    last_time = now
    frames_due += seconds * F64(editor.frame_rate) * @speed.factor
    while frames_due >= 1.0 {
      frames_due -= 1.0
      if @in_shot { shot_playback.advance() } else { loop_playback.advance() }
    }
  }
}
