// Where her loop has got to, and what it shows there. A transition plays as a loop too.
import ./chart { Chart }
import ./editor
import ./hoofbeats
import ./legs { Leg }
import ./player { Player }
import ./showing { Picture, Showing, print_reach }
import ./skeleton { skeleton_for }
import ./track { Hoof }
import ./walk { transition_percent }

var player = Player(editor.movement, not Window.matches_media("(prefers-reduced-motion: reduce)"))

live is_playing = @player.is_playing()
live playhead = @player.playhead
live route = editor.movement.route
live cycle = @playhead.cycle
live gait = @route.gait_in(@cycle)
live chart = Chart(editor.movement, @cycle)
live pose = @player.pose(editor.movement)

pub live showing = Showing {
  is_playing: @is_playing,
  frames: @gait.frames,
  first_frame: 0,
  gait: @gait,
  motion: :steady,
  chart: @chart,
}

pub live picture = Picture {
  frame: @playhead.frame_of_cycle(@route),
  pose: @pose,
  skeleton: skeleton_for(@gait, @pose),
  prints: @playhead.prints(editor.movement, print_reach),
}

pub live shown_percent = if editor.is_in_transition {
  transition_percent(@cycle)
} else {
  editor.role.percent
}

pub fn path_of(leg: Leg) -> List<Hoof> {
  now = @playhead.film_frame(@route)
  body = @route.body_at(now)
  List.filled_by(@gait.frames + 1, i => {
    hoof = editor.movement.hoof(leg, now - @gait.frames + i)
    Hoof { ..hoof, x: hoof.x - body }
  })
}

pub fn toggle() {
  if @is_playing { @player.pause(editor.movement) } else { @player.play(editor.movement) }
}

pub fn advance() {
  before = copy @pose
  @player.move_by(editor.movement, 1)
  hoofbeats.strike_landings(@gait, before, @pose)
}

pub fn step(count: Int) {
  @player.pause(editor.movement)
  @player.move_by(editor.movement, count)
}

// Starts in the last cycle before the gait begins to change, so that there's little to wait for.
pub fn play_transition() {
  // She sets off before her walk is changed, so that she keeps her footing.
  @player.play_from_cycle(editor.movement, 1)
  editor.set_transition(true)
}
