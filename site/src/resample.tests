import ./rates { ExportRate, FrameRate }

// A hoof is drawn with a character for each frame: "_" if it's down, "^" if it's up, and "S" in a
// stand. It goes 100 mm in each frame of a swing, 60 mm up. The last frame only ends the rows.
fn rows_of(drawn: Str, page: FrameRate, export: ExportRate) -> List<Hoof> {
  var poses = List<Pose>(), x = 0
  for frame, mark in drawn.bytes {
    if frame > 0 and (mark == '^' or drawn[frame - 1] == '^') { x += 100 }
    hoof = Hoof { x, height: if mark == '^' { 60 } else { 0 }, progress: 0 }
    poses.push(Pose { body: 0, hooves: each_leg(_ => hoof) })
  }

  resampled(poses, drawn.bytes.map(mark => mark == 'S'), Rates { page, export })
    .map(pose => pose.hooves.left_hind)
}

fn redrawn(drawn: Str, page: FrameRate, export: ExportRate) -> Text {
  rows_of(drawn, page, export).map(hoof => if hoof.is_planted() { "_" } else { "^" }).join("")
}

fn places(drawn: Str, page: FrameRate, export: ExportRate) -> List<(Int, Int)> {
  rows_of(drawn, page, export).map(hoof => (hoof.x, hoof.height))
}

test "a hoof stays on its print until it lifts, and then moves in proportion" {
  expect places("_^^__", 12, 24)
    == [(0, 0), (0, 0), (100, 60), (150, 60), (200, 60), (250, 30), (300, 0), (300, 0)]
}

test "a hoof lifts and lands on the nearest row, or the later of two that are as near" {
  // At 25 fps frames 2 and 4 are rows 2.08 and 4.17, and at 60 frames 1 and 3 are 2.5 and 7.5.
  expect redrawn("__^^___", 24, 25) == "__^^___"
  expect places("__^^___", 24, 25)[2..5] == [(92, 55), (188, 60), (300, 0)]
  expect redrawn("_^^__", 24, 60) == "___^^^^^__"
}

test "a row that's right on a frame shows that frame, even if it's the nearest to a landing" {
  expect places("^^^^^^_____", 30, 12) == [(0, 60), (250, 60), (500, 60), (600, 0)]
}

test "a swing between two rows takes the first, so that the hoof doesn't slide" {
  expect places("___^_____", 24, 12) == [(0, 0), (100, 60), (200, 0), (200, 0)]
  expect redrawn("___^^______", 30, 12) == "_^__"
}

test "a stance between two rows takes the first, so that no print is lost" {
  expect places("^^^_^^^^^", 24, 12) == [(0, 60), (300, 0), (400, 60), (600, 60)]
}

test "a swing keeps its only row, though that's the nearest to its landing" {
  expect places("__^________", 30, 12) == [(0, 0), (150, 30), (200, 0), (200, 0)]
}

test "quick steps in a row each get a row" {
  expect places("_______^_^___", 24, 12).map(it => it.0) == [0, 0, 100, 200, 300, 400]
  expect places("___^^^^____^^_^______", 30, 12).map(it => it.0)
    == [0, 50, 500, 600, 800, 900, 1000, 1000]
}

test "a hoof never lifts in a stand, to be nearer or to make room for a swing" {
  expect redrawn("SS^^___", 24, 25) == "___^___"
  expect places("SSS^_____", 24, 12) == [(0, 0), (0, 0), (100, 60), (200, 0)]
}

test "a hoof that's barely off the ground isn't planted" {
  hooves = [Hoof { x: 0, height: 1, progress: 0 }, Hoof { x: 10, height: 0, progress: 0 }]
  expect hooves_on_rows(hooves, [false, false], Rates { page: 12, export: 60 })
      .map(hoof => (hoof.x, hoof.height))
    == [(0, 1), (2, 1), (4, 1), (6, 1), (8, 1)]
}
