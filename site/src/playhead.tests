import ./samples { AnyGait, gait_of }

test "after any moves, she's posed as she's exported" (
  from: AnyGait,
  to: AnyGait,
  moves: List<i8>,
) {
  walk = Walk.transition(from.gait(), to.gait())
  var playhead = Playhead(), frame = 0
  for frames in moves {
    playhead = playhead.moved(walk.route, frames)
    frame += frames
    expect playhead.pose(walk) == walk.pose(frame)
  }
}

test "a new stride takes over from where she has got to, and her prints come with it" {
  short = Walk.steady(gait_of(10, [0, 2, 5, 7], [7; 4], stride: 1000))
  long = Walk.steady(gait_of(10, [0, 2, 5, 7], [7; 4], stride: 2000))
  playhead = Playhead().moved(short.route, 25).moved(long.route, -2)

  // That's the left hind's mid stance, when it's under her hip.
  expect playhead.pose(long).body == 2100 and playhead.pose(long).hooves.left_hind.x == 1540
  expect playhead.prints(long, 3000).filter(print => print.leg == :left_hind).map(print => print.x)
    == [1540, -460]
}
