// Which frame is showing, and the clock that moves it on.
import ./presets { Preset }
import ./scenery { view_left }
import ./walk { Walk }

const frames_a_second = 24.0

var frame = 0

pub live gait = Preset.walk.gait()
live movement = Walk.steady(@gait)
pub live pose = @movement.pose(@frame)
pub live prints = @movement.prints(@frame, @pose.body + view_left - 100)

task play {
  var last_time = await Window.next_frame(), frames_due = 0.0
  loop {
    now = await Window.next_frame()

    // A hidden tab gets no frames, and shouldn't race to make up for them.
    frames_due += min(now - last_time, 100.0) / 1000.0 * frames_a_second
    last_time = now
    while frames_due >= 1.0 {
      frames_due -= 1.0
      @frame += 1
    }
  }
}
