import ./samples { AnyGait }

test "a cow goes back to her own clips after any changes of length, and no other cow moves" (
  sample: AnyGait,
  cow: Cow,
  lengths: List<Frames>,
) {
  start = Film().with_gait(cow, sample.gait())
  var film = copy start
  for frames in lengths {
    film = film.with_length(cow, film.gait(cow), frames)
    expect film.gait(cow) == sample.gait().retimed(frames)
    expect json.decode<Film>(json.encode(film)) == film
  }

  expect film.with_length(cow, film.gait(cow), sample.frames) == start
}

test "an edit to her clips is never lost to a later change of length" (
  sample: AnyGait,
  grip: Grip,
  amount: i8,
  first: Frames,
  second: Frames,
) {
  retimed = Film().with_length(:daisy, sample.gait(), first)
  edited = retimed.with_grip_moved(:daisy, retimed.gait(:daisy), grip, amount)
  if edited == retimed { return }
  expect edited.with_length(:daisy, edited.gait(:daisy), second).gait(:daisy)
    == grip.move(retimed.gait(:daisy), amount).retimed(second)
}
