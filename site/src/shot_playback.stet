// Where the shot has got to. It has a playhead of its own, so the loop waits as it was left.
import ./chart { Chart }
import ./editor
import ./shot_player { ShotPlayer }

var stored = ShotPlayer {}

live last = editor.schedule.frames() - 1
live player = @stored.within(@last)

pub live is_playing = @player.is_playing
pub live frame = @player.frame
pub live index = editor.schedule.index_at(@frame)
pub live stretch = editor.schedule.stretches[@index]
pub live first_frame = editor.schedule.first_frame(@index)
pub live whole_chart = Chart.of_shot(editor.footage)
pub live chart = @whole_chart.excerpt(@first_frame, @stretch.frames())

pub fn toggle() { @stored = @player.toggled(@last) }

pub fn advance() { @stored = @player.advanced(@last) }

pub fn pause_on(wanted: Int) { @stored = ShotPlayer.paused_on(wanted, @last) }

// Without this, lengthening the shot again would jump back to the frame that was cut.
task forget_a_frame_that_is_gone {
  run while editor.is_showing_shot
  restart on @last

  @stored = @player
}
