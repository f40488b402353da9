// Where her shot has got to, and what it shows there. It has a playhead of its own, so the loop
// waits as it was left.
import ./chart { Chart }
import ./editor
import ./hoofbeats
import ./legs { Leg }
import ./shot_player { ShotPlayer }
import ./showing { Picture, Showing, print_reach }
import ./skeleton { offset_in, skeleton_in }
import ./track { Hoof }

var stored = ShotPlayer {}

live frames = editor.schedule.frames()
live last = @frames - 1
live player = @stored.within(@last)
live is_playing = @player.is_playing

pub live frame = @player.frame
pub live index = editor.schedule.index_at(@frame)
pub live stretch = editor.schedule.stretches[@index]
pub live whole_chart = Chart.of_shot(editor.footage)
live first_frame = editor.schedule.first_frame(@index)
live chart = @whole_chart.excerpt(@first_frame, @stretch.frames())
live pose = editor.footage.poses[@frame]

pub live showing = Showing {
  is_playing: @is_playing,
  frames: @frames,
  first_frame: @first_frame,
  gait: @stretch.gait,
  motion: @stretch.motion,
  chart: @chart,
}

pub live picture = Picture {
  frame: @frame,
  pose: @pose,
  skeleton: skeleton_in(editor.footage, @frame),
  prints: editor.footage.prints(@frame, print_reach),
}

// The path goes back no farther than the shot's first frame.
pub fn path_of(leg: Leg) -> List<Hoof> {
  past = editor.footage.poses[max(0, @frame - @stretch.gait.frames)..=@frame]
  past.map(it => {
    hoof = it.hooves.at(leg)
    Hoof { ..hoof, x: hoof.x + offset_in(editor.schedule, leg, hoof.x) - @pose.body }
  })
}

pub fn toggle() { @stored = @player.toggled(@last) }

pub fn advance() {
  before = copy @pose
  @stored = @player.advanced(@last)
  hoofbeats.strike_landings(@stretch.gait, before, @pose)
}

pub fn step(count: Int) { pause_on(@frame + count) }

pub fn pause_on(wanted: Int) { @stored = ShotPlayer.paused_on(wanted, @last) }

// Without this, lengthening the shot again would jump back to the frame that was cut.
task forget_a_frame_that_is_gone {
  run while editor.is_showing_shot
  restart on @last

  @stored = @player
}
