import ./samples { AnyGait }
import ./walk { Walk }

test "she has caught up with any edit within a cycle" (before: AnyGait, after: AnyGait) {
  walk = Walk.steady(after.gait())
  var shown = Walk.steady(before.gait()).pose(0)
  for frame in 1..=after.frames { shown = keep_footing(shown, walk.pose(frame)) }
  expect shown == walk.pose(after.frames)
}
