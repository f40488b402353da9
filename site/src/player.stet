// The pose that's on show, as she's played, paused, stepped and scrubbed.
import ./footing { keep_footing }
import ./legs { Leg }
import ./playhead { Playhead }
import ./walk { Pose, Walk }

// `shown` differs from the walk's own pose while a hoof is waiting to catch up with an edit.
// `paused_on` is that walk's pose during a pause, by which a later edit is noticed.
pub type Player { pub readonly playhead: Playhead, shown: Pose, paused_on: Pose? }

pub fn Player.new(walk: Walk, is_playing: Bool) -> Player {
  pose = Playhead().pose(walk)
  Player { playhead: Playhead(), shown: pose, paused_on: if is_playing { none } else { pose } }
}

pub fn Player.is_playing(self) -> Bool { @paused_on is none }

pub fn Player.pose(self, walk: Walk) -> Pose {
  paused_on = @paused_on else return @shown
  exact = @playhead.pose(walk)
  if exact == paused_on { @shown } else { exact }
}

pub proof fn an_edit_in_play_moves_nothing(player: Player, before: Walk, after: Walk) {
  claim if player.is_playing() { player.pose(after) == player.pose(before) }
}

pub fn Player.play(edit self, walk: Walk) {
  claim @is_playing() and @pose(walk) == old @pose(walk) and @playhead == old @playhead

  @shown = @pose(walk)
  @paused_on = none
}

pub fn Player.play_from_cycle(edit self, walk: Walk, cycle: Int) {
  claim @is_playing() and @pose(walk) == old @pose(walk) and @playhead.cycle == cycle

  @play(walk)
  @playhead = @playhead.in_cycle(cycle)
}

pub fn Player.pause(edit self, walk: Walk) {
  claim not @is_playing() and @pose(walk) == old @pose(walk) and @playhead == old @playhead

  @shown = @pose(walk)
  @paused_on = @playhead.pose(walk)
}

// She goes through each frame on the way, so a hoof that's waiting catches up only if it's lifted.
pub fn Player.move_by(edit self, walk: Walk, frames: Int) {
  for _ in 0..frames.abs() {
    @move_one_frame(walk, if frames < 0 { -1 } else { 1 })
  }
}

fn Player.move_one_frame(edit self, walk: Walk, direction: Int) {
  claim every leg: Leg { not is_dragged(old @pose(walk), @pose(walk), leg) }

  before = @pose(walk)
  @playhead = @playhead.moved(walk.route, direction)
  exact = @playhead.pose(walk)
  @shown = keep_footing(before, exact)
  if not @is_playing() { @paused_on = exact }
}

spec fn is_dragged(before: Pose, after: Pose, leg: Leg) -> Bool {
  before.hooves.at(leg).height == 0
    and after.hooves.at(leg).height == 0
    and before.hooves.at(leg).x != after.hooves.at(leg).x
}
