// The pose that's on show, as she's played, paused, stepped and scrubbed.
import ./footing { keep_footing }
import ./hoof_rules { pose_does_not_slide }
import ./legs { Leg }
import ./playhead { Playhead, is_posed }
import ./walk { Pose, Walk, no_place_changes_underfoot }

// `shown` differs from the walk's own pose while a hoof is waiting to catch up with an edit.
// `paused_on` is that walk's pose during a pause, by which a later edit is noticed.
pub type Player { pub readonly playhead: Playhead, shown: Pose, paused_on: Pose? }

pub fn Player.new(walk: Walk, is_playing: Bool) -> Player {
  pose = Playhead().pose(walk)
  Player { playhead: Playhead(), shown: pose, paused_on: if is_playing { none } else { pose } }
}

pub fn Player.is_playing(self) -> Bool { @paused_on is none }

pub fn Player.pose(self, walk: Walk) -> Pose {
  paused_on = @paused_on else return @shown
  exact = @playhead.pose(walk)
  if exact == paused_on { @shown } else { exact }
}

pub proof fn an_edit_in_play_moves_nothing(player: Player, before: Walk, after: Walk) {
  claim if player.is_playing() { player.pose(after) == player.pose(before) }
}

pub fn Player.play(edit self, walk: Walk) {
  claim @is_playing() and @pose(walk) == old @pose(walk) and @playhead == old @playhead

  @shown = @pose(walk)
  @paused_on = none
}

pub fn Player.play_from_cycle(edit self, walk: Walk, cycle: Int) {
  claim @is_playing() and @pose(walk) == old @pose(walk) and @playhead.cycle == cycle

  @play(walk)
  @playhead = @playhead.in_cycle(cycle)
}

pub fn Player.pause(edit self, walk: Walk) {
  claim not @is_playing() and @pose(walk) == old @pose(walk) and @playhead == old @playhead

  @shown = @pose(walk)
  @paused_on = @playhead.pose(walk)
}

// She goes through each frame on the way, so a hoof that's waiting catches up only if it's lifted.
pub fn Player.move_by(edit self, walk: Walk, frames: Int) {
  spec from = old @playhead.film_frame(walk.route)
  spec before = old @pose(walk)
  spec exact_before = old @playhead.pose(walk)
  claim @playhead.film_frame(walk.route) == from + frames and @is_playing() == old @is_playing()

  // No hoof slides from one frame to the next, or to the one before, whatever has been edited.
  claim if frames.abs() <= 1 { pose_does_not_slide(before, @pose(walk)) }

  // Nor does a longer move shift a hoof that's down all the way.
  claim every leg: Leg {
    if can_wait(before, exact_before, leg) and stays_down(walk, leg, from, from + frames) {
      stands_still(before, @pose(walk), leg)
    }
  }

  // Once she has caught up, she's shown just as she's exported.
  claim if before == exact_before { @pose(walk) == @playhead.pose(walk) }

  var shown = @pose(walk), exact = @playhead.pose(walk)
  spec origin = @playhead.origin(walk.route)
  spec var frame = from
  direction = if frames < 0 { -1 } else { 1 }
  for done in 0..frames.abs() {
    invariant frame == from + (if frames < 0 { -done } else { done })
    invariant @playhead.film_frame(walk.route) == frame and @playhead.origin(walk.route) == origin
    invariant exact == @playhead.pose(walk) and is_posed(exact, walk, origin, frame)
    invariant if done == 0 { shown == before }
    invariant if done <= 1 { pose_does_not_slide(before, shown) }
    invariant if before == exact_before { shown == exact }
    invariant every leg: Leg {
      if can_wait(before, exact_before, leg) and stays_down(walk, leg, from, frame) {
        stands_still(before, shown, leg) and stands_still(exact_before, exact, leg)
      }
    }

    spec last = exact
    @playhead = @playhead.moved(walk.route, direction)
    exact = @playhead.pose(walk)
    prove is_posed(exact, walk, origin, frame + direction)
    proof no_place_changes_underfoot(walk, min(frame, frame + direction))
    prove pose_does_not_slide(last, exact)
    spec frame += direction
    shown = keep_footing(shown, exact)
  }

  @shown = shown
  if not @is_playing() { @paused_on = exact }
}

spec fn stands_still(before: Pose, after: Pose, leg: Leg) -> Bool {
  after.hooves.at(leg).height == 0 and after.hooves.at(leg).x == before.hooves.at(leg).x
}

// The hoof is down, and near enough to its place that it needs no extra step.
spec fn can_wait(shown: Pose, exact: Pose, leg: Leg) -> Bool {
  shown.hooves.at(leg).height == 0
    and (shown.hooves.at(leg).x - exact.hooves.at(leg).x).abs() <= 200
}

spec fn stays_down(walk: Walk, leg: Leg, from: Int, to: Int) -> Bool {
  every frame in min(from, to)..=max(from, to) { walk.is_down(leg, frame) }
}
