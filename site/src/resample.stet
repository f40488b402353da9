// Turns her poses on the page's frames into her poses on an export's rows.
import ./legs { each_leg }
import ./rates { Rates }
import ./track { Hoof }
import ./walk { Pose }

// There's a row for each moment before the last pose. `standing` says which frames are in a stand.
pub fn resampled(poses: [Pose], standing: [Bool], rates: Rates) -> List<Pose> {
  require poses.size == standing.size > 0

  hooves = each_leg(leg => hooves_on_rows(poses.map(pose => pose.hooves.at(leg)), standing, rates))
  List.filled_by(rates.first_row(poses.size - 1), row => {
    frame = rates.frame_at(row)
    Pose {
      body: rates.between(row, poses[frame].body, poses[frame + 1].body),
      hooves: each_leg(leg => hooves.at(leg)[row]),
    }
  })
}

fn hooves_on_rows(hooves: [Hoof], standing: [Bool], rates: Rates) -> List<Hoof> {
  frames = frames_followed(changes_of(hooves), standing, rates)
  List.filled_by(frames.size, row => hoof_on(row, frames[row], hooves, rates))
}

// A hoof is down or up as it is on the frame that its row follows. It's just where that frame has
// it, unless it's in the air and the row is next to that frame.
fn hoof_on(row: Int, followed: Int, hooves: [Hoof], rates: Rates) -> Hoof {
  (hoof, frame) = (hooves[followed], rates.frame_at(row))
  is_next_to_it = followed == frame or (followed == frame + 1 and rates.past(row) > 0)
  if hoof.is_planted() or not is_next_to_it { return hoof }

  (from, to) = (hooves[frame], hooves[frame + 1])
  Hoof {
    ..hoof,
    x: rates.between(row, from.x, to.x),
    height: max(1, rates.between(row, from.height, to.height)),
  }
}

// How many times a hoof has landed or lifted by each frame.
fn changes_of(hooves: [Hoof]) -> List<Int> {
  var changes: List<Int> = [0]
  for frame in 1..hooves.size {
    has_changed = hooves[frame].is_planted() != hooves[frame - 1].is_planted()
    changes.push(changes[frame - 1] + if has_changed { 1 } else { 0 })
  }

  changes
}

// The frame that each row follows. A hoof lands or lifts at most once from one row to the next,
// since it would slide if a swing fell between them, and lose a print if a stance did.
fn frames_followed(changes: [Int], standing: [Bool], rates: Rates) -> List<Int> {
  var frames = hurried_frames(changes, standing, rates)
  for row in 1..frames.size {
    // A landing or a lift goes on the nearest row, but a stand keeps all of its rows.
    own = rates.frame_at(row)
    var frame = frames[row]
    if frame == own and rates.is_nearest_to_next_frame(row) and not standing[own] { frame += 1 }

    // It waits if the swing or the stance before it still has no row.
    while changes[frame] - changes[frames[row - 1]] > 1 { frame -= 1 }

    frames[row] = frame
  }

  frames
}

// Each row's own frame, except that a swing or a stance with no row takes the one before it, unless
// that's in a stand. Taking the row after would put its end over a row late.
fn hurried_frames(changes: [Int], standing: [Bool], rates: Rates) -> List<Int> {
  var frames = List.filled_by(rates.first_row(changes.size - 1), row => rates.frame_at(row))
  for row in reverse 0..frames.size - 1 {
    var frame = frames[row]
    if standing[frame] { continue }
    while changes[frames[row + 1]] - changes[frame] > 1 { frame += 1 }

    frames[row] = frame
  }

  frames
}
