// Which frame of the loop or the shot is showing, and the clock that moves it on.
import ./chart { Chart }
import ./editor
import ./hoofbeats
import ./legs { Leg }
import ./player { Player }
import ./scenery { view_left }
import ./shot_playback
import ./skeleton { offset_in, skeleton_for, skeleton_in }
import ./stretch { Motion }
import ./track { Hoof }
import ./walk { transition_percent }

pub table Speed | label: Str      | factor: F64 {
  full          | "Full speed"    | 1.0
  half          | "Half speed"    | 0.5
  quarter       | "Quarter speed" | 0.25
}

const print_reach = 100 - view_left

var player = Player(editor.movement, not Window.matches_media("(prefers-reduced-motion: reduce)"))
pub var speed = Speed.full

live in_shot = editor.is_showing_shot
pub live is_playing = if @in_shot { shot_playback.is_playing } else { @player.is_playing() }
live playhead = @player.playhead
live route = editor.movement.route
live cycle = @playhead.cycle
pub live shown_gait = if @in_shot { shot_playback.stretch.gait } else { @route.gait_in(@cycle) }
pub live motion = if @in_shot { shot_playback.stretch.motion } else { Motion.steady }
pub live chart = if @in_shot { shot_playback.chart } else { Chart(editor.movement, @cycle) }

pub live shown_percent = if editor.is_in_transition {
  transition_percent(@cycle)
} else {
  editor.role.percent
}

// The frame counts through the cycle, or the whole shot. The chart begins at `first_frame`.
pub live frame = if @in_shot { shot_playback.frame } else { @playhead.frame_of_cycle(@route) }
pub live frames = if @in_shot { editor.schedule.frames() } else { @shown_gait.frames }
pub live first_frame = if @in_shot { shot_playback.first_frame } else { 0 }

pub live pose = if @in_shot { editor.footage.poses[@frame] } else { @player.pose(editor.movement) }

pub live skeleton = if @in_shot {
  skeleton_in(editor.footage, @frame)
} else {
  skeleton_for(@shown_gait, @pose)
}

pub live prints = if @in_shot {
  editor.footage.prints(@frame, print_reach)
} else {
  @playhead.prints(editor.movement, print_reach)
}

// Where a hoof was drawn on each frame of the past cycle, measured from the body now.
pub fn path_of(leg: Leg) -> List<Hoof> {
  if @in_shot {
    past = editor.footage.poses[max(0, @frame - @shown_gait.frames)..=@frame]
    return past.map(it => {
      hoof = it.hooves.at(leg)
      Hoof { ..hoof, x: hoof.x + offset_in(editor.schedule, leg, hoof.x) - @pose.body }
    })
  }

  now = @playhead.film_frame(@route)
  body = @route.body_at(now)
  List.filled_by(@shown_gait.frames + 1, i => {
    hoof = editor.movement.hoof(leg, now - @shown_gait.frames + i)
    Hoof { ..hoof, x: hoof.x - body }
  })
}

pub fn toggle() {
  if @in_shot { return shot_playback.toggle() }
  if @is_playing { @player.pause(editor.movement) } else { @player.play(editor.movement) }
}

// Starts in the last cycle before the gait begins to change, so that there's little to wait for.
pub fn play_transition() {
  // She sets off before her walk is changed, so that she keeps her footing.
  @player.play_from_cycle(editor.movement, 1)
  editor.set_transition(true)
}

pub fn set_speed(chosen: Speed) { @speed = chosen }

// Pauses on a frame of the chart, or on the nearest one that there is.
pub fn scrub_to(wanted: Int) {
  step(@first_frame + wanted.clamp(0, @chart.frames - 1) - @frame)
}

pub fn step(count: Int) {
  if @in_shot { return shot_playback.pause_on(@frame + count) }
  @player.pause(editor.movement)
  @player.move_by(editor.movement, count)
}

fn play_one_frame() {
  shown = copy @pose
  if @in_shot { shot_playback.advance() } else { @player.move_by(editor.movement, 1) }
  for leg in @pose.support() {
    if not shown.hooves.at(leg).is_planted() { hoofbeats.strike(@shown_gait, leg) }
  }
}

task play {
  run while @is_playing

  var last_time = await Window.next_frame(), frames_due = 0.0
  loop {
    now = await Window.next_frame()

    // A hidden tab gets no frames, and shouldn't race to make up for them.
    seconds = min(now - last_time, 100.0) / 1000.0
    last_time = now
    frames_due += seconds * F64(editor.frame_rate) * @speed.factor
    while frames_due >= 1.0 {
      frames_due -= 1.0
      play_one_frame()
    }
  }
}
