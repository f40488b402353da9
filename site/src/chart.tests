import ./film { Film }
import ./samples { AnyGait, footage_of }

test "a steady gait's chart has its own clips, and again where one has wrapped round" (
  sample: AnyGait,
  leg: Leg,
  cycle: i8,
) {
  gait = sample.gait()
  chart = Chart(Walk.steady(gait), cycle)
  clip = gait.clips.at(leg)
  wrapped = Clip { ..clip, start: clip.start - gait.frames }
  expect chart.clips.at(leg)
    == if wrapped.start + clip.planted > 0 { [wrapped, clip] } else { [clip] }
  expect chart.planted(leg) == clip.planted
}

test "a transition's chart counts the hooves that are down" (
  from: AnyGait,
  to: AnyGait,
  cycle: i8,
) {
  walk = Walk.transition(from.gait(), to.gait())
  (chart, first) = (Chart(walk, cycle), walk.route.first_frame(cycle))
  supports = List.filled_by(chart.frames, frame => walk.pose(first + frame).support())
  expect chart.support_spans().flat_map(span => List.filled(span.frames, span.hooves_down))
    == supports.map(support => support.size)
  for leg in Leg.all {
    expect chart.planted(leg) == supports.count(support => support.has(leg))
  }
}

test "a shot's chart counts the hooves that are down" {
  footage = footage_of(Film(), :clover)
  (first, frames) = each((0, 24), (24, 36), (204, 36), (240, 24), (0, 264))
  chart = Chart.of_shot(footage).excerpt(first, frames)
  supports = footage.poses[first..first + frames].map(pose => pose.support())
  expect chart.support_spans().flat_map(span => List.filled(span.frames, span.hooves_down))
    == supports.map(support => support.size)
  for leg in Leg.all {
    expect chart.planted(leg) == supports.count(support => support.has(leg))
  }
}
