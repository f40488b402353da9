import ./samples { AnyGait }
import ./track { slides }

type Action = play | pause | forward | back | change(AnyGait) | transition(AnyGait, AnyGait)

test "whatever is done, only an edit during a pause moves a planted hoof, and she catches up" (
  first: AnyGait,
  actions: List<Action>,
  ends_backward: Bool,
) {
  var walk = Walk.steady(first.gait())
  var player = Player(walk, true)
  for action in actions {
    before = player.pose(walk)
    match action {
      :play => player.play(walk)
      :pause => player.pause(walk)
      :forward => player.move_by(walk, 1)
      :back => player.move_by(walk, -1)
      :change(sample) => walk = Walk.steady(sample.gait())
      :transition(from, to) => {
        player.play_from_cycle(walk, 1)
        walk = Walk.transition(from.gait(), to.gait())
      }
    }

    if action is :change(_) and not player.is_playing() { continue }
    after = player.pose(walk)
    expect not Leg.all.any(leg => slides(before.hooves.at(leg), after.hooves.at(leg)))
  }

  // No hoof is down for as long as the longest cycle.
  player.move_by(walk, if ends_backward { -64 } else { 64 })
  expect player.pose(walk) == player.playhead.pose(walk)
}
