// Turns her poses on the page's frames into her poses on an export's rows.
//
// Her body lies in proportion between the frames either side of a row. A hoof can't always, since
// it would slide if a whole swing fell between two rows, and lose a print if a stance did. So each
// row follows one frame, which says whether the hoof is down, and there's at most one event from a
// row to the next. An event is a landing or a lift. For each leg:
//
// 1. `count_events` counts the events up to each frame, so a subtraction gives those between two.
// 2. `hurried_frames` starts each row on its own frame, the last at or before it. Going backward,
//    it moves a row on to a later frame wherever the next row is over one event ahead.
// 3. `frames_followed` goes forward through those. It puts each event on its nearest row, and holds
//    back a row that's still over one event ahead of the last, as one after a stand can be.
// 4. `hoof_on` places the hoof on each row, from the frame that the row follows.
import ./hoof_rules {
  hoof_does_not_slide, hooves_never_go_back, hooves_never_slide, poses_never_go_back,
  poses_never_slide,
}
import ./legs { Leg, each_leg }
import ./rates { Rates, a_later_row_is_farther, rows_come_in_order }
import ./track { Hoof }
import ./walk { Pose }

// There's a row for each moment before the last pose. `standing` says which frames are in a stand.
pub fn resampled(poses: [Pose], standing: [Bool], rates: Rates) -> List<Pose> {
  require poses.size == standing.size > 0
  claim (result.size - 1) * rates.page < (poses.size - 1) * rates.export <= result.size * rates.page
  claim every row, pose in result {
    0 <= rates.frame_of(row) < poses.size - 1
      and pose.body
        == rates.place_of(row, poses[rates.frame_of(row)].body, poses[rates.frame_of(row) + 1].body)
  }

  claim if rates.export == rates.page { result == poses[..poses.size - 1] }
  claim if poses_never_slide(poses) { poses_never_slide(result) }
  claim if poses_never_go_back(poses) { poses_never_go_back(result) }
  claim if rates.export >= rates.page {
    every row, pose in result {
      every leg: Leg {
        lies_between(
          pose.hooves.at(leg),
          poses[rates.frame_of(row)].hooves.at(leg),
          poses[rates.frame_of(row) + 1].hooves.at(leg),
          row,
          rates,
        )
      }
    }
  }

  hooves = each_leg(leg => hooves_on_rows(poses.map(pose => pose.hooves.at(leg)), standing, rates))
  List.filled_by(rates.first_row(poses.size - 1), row => {
    frame = rates.frame_at(row)
    Pose {
      body: rates.place_at(row, poses[frame].body, poses[frame + 1].body),
      hooves: each_leg(leg => hooves.at(leg)[row]),
    }
  })
}

fn hooves_on_rows(hooves: [Hoof], standing: [Bool], rates: Rates) -> List<Hoof> {
  proved require hooves.size == standing.size > 0
  claim has_a_row_for_each_moment(result.size, hooves.size, rates)
  claim if rates.export == rates.page { result == hooves[..hooves.size - 1] }
  claim if hooves_never_slide(hooves) { hooves_never_slide(result) }
  claim if hooves_never_go_back(hooves) { hooves_never_go_back(result) }
  claim if rates.export >= rates.page {
    every row, hoof in result {
      lies_between(hoof, hooves[rates.frame_of(row)], hooves[rates.frame_of(row) + 1], row, rates)
    }
  }

  followed = frames_followed(count_events(hooves), standing, rates)
  placed = List.filled_by(followed.size, row => hoof_on(row, followed[row], hooves, rates))
  prove every row in 1..placed.size {
    if hooves_never_go_back(hooves) { placed[row - 1].x <= placed[row].x }
  } by {
    rows_come_in_order(rates, row - 1)
    if hooves_never_go_back(hooves) {
      spec own = rates.frame_of(row)
      if rates.frame_of(row - 1) == own {
        a_later_row_is_farther(rates, row - 1, hooves[own].x, hooves[own + 1].x)
      }

      later_is_no_farther_back(hooves, followed[row - 1], followed[row])
    }
  }

  placed
}

// How many times a hoof has landed or lifted by each frame.
fn count_events(hooves: [Hoof]) -> List<Int> {
  proved require hooves.size > 0
  claim result.size == hooves.size and counts_up(result)
  claim if hooves_never_slide(hooves) {
    every later in 0..result.size {
      every earlier in 0..=later {
        are_events_apart(hooves[earlier], hooves[later], result[later] - result[earlier])
      }
    }
  }

  var events: List<Int> = [0]
  for frame in 1..hooves.size {
    is_event = hooves[frame].is_planted() != hooves[frame - 1].is_planted()
    events.push(events[frame - 1] + if is_event { 1 } else { 0 })
  }

  events
}

// Each row's own frame, except that a swing or a stance with no row takes the one before it, unless
// that's in a stand. Taking the row after would put its end over a row late.
fn hurried_frames(events: [Int], standing: [Bool], rates: Rates) -> List<Int> {
  proved require events.size == standing.size > 0 and counts_up(events)
  claim has_a_row_for_each_moment(result.size, events.size, rates)
  claim every row, frame in result { rates.frame_of(row) <= frame < events.size - 1 }
  claim every row in 0..result.size - 1 {
    result[row] == rates.frame_of(row) or result[row] < result[row + 1]
  }

  claim if rates.export >= rates.page {
    every row, frame in result { frame == rates.frame_of(row) }
  }

  var frames = List.filled_by(rates.first_row(events.size - 1), row => rates.frame_at(row))
  for row in reverse 0..frames.size - 1 {
    invariant every at, frame in frames { rates.frame_of(at) <= frame < events.size - 1 }

    proof rows_come_in_order(rates, row)
    var frame = frames[row]
    if standing[frame] { continue }
    while events[frames[row + 1]] - events[frame] > 1 {
      invariant frame == frames[row] or frames[row] < frame < frames[row + 1]

      frame += 1
    }

    frames[row] = frame
  }

  frames
}

// The frame that each row follows, with at most one event from a row to the next.
fn frames_followed(events: [Int], standing: [Bool], rates: Rates) -> List<Int> {
  proved require events.size == standing.size > 0 and counts_up(events)
  claim has_a_row_for_each_moment(result.size, events.size, rates)
  claim every frame in result { 0 <= frame < events.size }
  claim every row in 1..result.size { may_follow(result[row - 1], result[row], row, events, rates) }

  claim if rates.export >= rates.page {
    every row, frame in result { is_next_to(row, frame, rates) }
  }

  var frames = hurried_frames(events, standing, rates)
  spec hurried = frames
  for row in 1..frames.size {
    invariant every done in 1..row {
      may_follow(frames[done - 1], frames[done], done, events, rates)
    }

    invariant if row <= frames.size {
      frames[row - 1] <= hurried[row - 1]
        or (frames[row - 1] == rates.frame_of(row - 1) + 1 and is_early(row - 1, rates))
    }

    proof rows_come_in_order(rates, row - 1)

    // A landing or a lift goes on the nearest row, but a stand keeps all of its rows.
    own = rates.frame_at(row)
    var frame = frames[row]
    if frame == own and rates.is_nearest_to_next_frame(row) and not standing[own] { frame += 1 }

    // It waits if the swing or the stance before it still has no row.
    spec wanted = frame
    while events[frame] - events[frames[row - 1]] > 1 {
      invariant frames[row - 1] <= frame <= wanted and (frame == wanted or frame > frames[row - 1])

      frame -= 1
    }

    frames[row] = frame
  }

  frames
}

// A hoof is down or up as it is on the frame that its row follows. It's just where that frame has
// it, unless it's in the air and the row is next to that frame.
fn hoof_on(row: Int, followed: Int, hooves: [Hoof], rates: Rates) -> Hoof {
  (hoof, frame) = (hooves[followed], rates.frame_at(row))
  is_next_to_it = followed == frame or (followed == frame + 1 and rates.part_at(row) > 0)
  if hoof.is_planted() or not is_next_to_it { return hoof }

  (from, to) = (hooves[frame], hooves[frame + 1])
  Hoof {
    ..hoof,
    x: rates.place_at(row, from.x, to.x),
    height: max(1, rates.place_at(row, from.height, to.height)),
  }
}

// The rest of this file is for the claims.

// A hoof is on the print that it has on the frame before or after. Or else it's in the air on one
// of them, and in proportion between the two, though never less than a millimeter up.
spec fn lies_between(hoof: Hoof, from: Hoof, to: Hoof, row: Int, rates: Rates) -> Bool {
  if hoof.height == 0 { return hoof == from or hoof == to }
  (from.height > 0 or to.height > 0)
    and hoof.x == rates.place_of(row, from.x, to.x)
    and hoof.height == max(1, rates.place_of(row, from.height, to.height))
}

spec fn has_a_row_for_each_moment(rows: Int, frames: Int, rates: Rates) -> Bool {
  (rows - 1) * rates.page < (frames - 1) * rates.export <= rows * rates.page
    and every row in 0..rows { 0 <= rates.frame_of(row) < frames - 1 }
}

proof fn later_is_no_farther_back(hooves: [Hoof], earlier: Int, later: Int) {
  require hooves_never_go_back(hooves) and 0 <= earlier <= later < hooves.size
  decreases later - earlier
  claim every i in earlier..=later {
    hooves[i].x <= hooves[later].x and hooves[earlier].x <= hooves[i].x
  }

  claim if earlier + 1 < later { hooves[earlier + 1].x <= hooves[later - 1].x }

  if earlier < later {
    later_is_no_farther_back(hooves, earlier + 1, later)
    later_is_no_farther_back(hooves, earlier, later - 1)
  }
}

// It takes a lift and a landing to get from one print to another.
spec fn are_events_apart(before: Hoof, after: Hoof, events: Int) -> Bool {
  (events > 0 or before.is_planted() == after.is_planted())
    and (events > 1 or hoof_does_not_slide(before, after))
}

spec fn counts_up(events: [Int]) -> Bool {
  (every i in 1..events.size { events[i] - events[i - 1] <= 1 }) and every later in 0..events.size {
    every earlier in 0..later { events[earlier] <= events[later] }
  }
}

spec fn is_early(row: Int, rates: Rates) -> Bool {
  rates.part_of(row) > 0 and 2 * (rates.export - rates.part_of(row)) < rates.page
}

// Two rows share a frame only if both are next to it.
spec fn may_follow(before: Int, frame: Int, row: Int, events: [Int], rates: Rates) -> Bool {
  0 <= before <= frame < events.size
    and events[frame] - events[before] <= 1
    and (before < frame or (is_next_to(row - 1, frame, rates) and is_next_to(row, frame, rates)))
}

spec fn is_next_to(row: Int, frame: Int, rates: Rates) -> Bool {
  frame == rates.frame_of(row) or (frame == rates.frame_of(row) + 1 and rates.part_of(row) > 0)
}
