// Which frame of a shot is on show, counting from 0. Each method takes the shot's last frame.

pub data ShotPlayer { frame: Int = 0, is_playing: Bool = false }

// An edit keeps the frame's number, or goes to the last frame if that one is gone.
pub fn ShotPlayer.within(self, last: Int) -> ShotPlayer {
  ShotPlayer { ..self, frame: min(@frame, last) }
}

// Playing from the last frame cuts back to the first.
pub fn ShotPlayer.toggled(self, last: Int) -> ShotPlayer {
  if @is_playing { return ShotPlayer { ..self, is_playing: false } }
  ShotPlayer { frame: if @frame == last { 0 } else { @frame }, is_playing: true }
}

// A shot plays once, and pauses on its last frame.
pub fn ShotPlayer.advanced(self, last: Int) -> ShotPlayer {
  frame = min(@frame + 1, last)
  ShotPlayer { frame, is_playing: @is_playing and frame < last }
}

// Pauses on a frame, or on the nearest one that there is.
pub fn ShotPlayer.paused_on(frame: Int, last: Int) -> ShotPlayer {
  ShotPlayer { frame: frame.clamp(0, last) }
}
