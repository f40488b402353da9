// Which frame is showing, and the clock that moves it on.
import ./editor
import ./footing { keep_footing }
import ./hoofbeats
import ./legs { Leg }
import ./playhead { Playhead }
import ./scenery { view_left }
import ./track { Hoof }
import ./walk { Pose, transition_percent }

pub table Speed | label: Str      | factor: F64 {
  full          | "Full speed"    | 1.0
  half          | "Half speed"    | 0.5
  quarter       | "Quarter speed" | 0.25
}

var playhead = Playhead()
pub var is_playing = not Window.matches_media("(prefers-reduced-motion: reduce)")
pub var speed = Speed.full

// The pose that the clock last showed. It's none during a pause, when an edit shows exactly.
var played: Pose? = none

live route = editor.movement.route
pub live shown_gait = @route.gait_in(@playhead.cycle)

pub live shown_percent = if editor.is_in_transition {
  transition_percent(@playhead.cycle)
} else {
  editor.role.percent
}

pub live frame = @playhead.frame_of_cycle(@route)
live exact_pose = @playhead.pose(editor.movement)

pub live pose = @played else @exact_pose

pub live prints = @playhead.prints(editor.movement, 100 - view_left)

// Where a hoof was on each frame of the past cycle, measured from the body now.
pub fn path_of(leg: Leg) -> List<Hoof> {
  now = @playhead.film_frame(@route)
  body = @route.body_at(now)
  List.filled_by(@shown_gait.frames + 1, i => {
    hoof = editor.movement.hoof(leg, now - @shown_gait.frames + i)
    Hoof { ..hoof, x: hoof.x - body }
  })
}

pub fn toggle() {
  if @is_playing { pause() } else { @is_playing = true }
}

fn pause() {
  @is_playing = false
  @played = none
}

// Starts in the last cycle before the gait begins to change, so that there's little to wait for.
pub fn play_transition() {
  editor.set_transition(true)
  @playhead = @playhead.in_cycle(1)
  @is_playing = true
}

pub fn set_speed(chosen: Speed) { @speed = chosen }

// Pauses on a frame of this cycle, or on the nearest one that there is.
pub fn scrub_to(wanted: Int) { step(wanted.clamp(0, @shown_gait.frames - 1) - @frame) }

pub fn step(frames: Int) {
  pause()
  move_by(frames)
}

fn move_by(frames: Int) { @playhead = @playhead.moved(@route, frames) }

fn play_one_frame() {
  shown = copy @pose
  move_by(1)
  @played = keep_footing(shown, @exact_pose)
  for leg in @pose.support() {
    if not shown.hooves.at(leg).is_planted() { hoofbeats.strike(@shown_gait, leg) }
  }
}

task play {
  run while @is_playing

  @played = @pose
  var last_time = await Window.next_frame(), frames_due = 0.0
  loop {
    now = await Window.next_frame()

    // A hidden tab gets no frames, and shouldn't race to make up for them.
    seconds = min(now - last_time, 100.0) / 1000.0
    last_time = now
    frames_due += seconds * F64(editor.frame_rate) * @speed.factor
    while frames_due >= 1.0 {
      frames_due -= 1.0
      play_one_frame()
    }
  }
}
