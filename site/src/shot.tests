import json
import ./film { Film }
import ./samples { shot_of }

fn actions_of(shot: Shot) -> List<Action> { shot.parts.map(part => part.action) }

test "a film from before there were shots gives each cow a stand, her own strides and a stand" {
  role = """
    \{"own":\{"frames":18,"stride":2100,"clips":\{"left_hind":\{"start":0,"planted":8},
    "left_fore":\{"start":9,"planted":8},"right_hind":\{"start":9,"planted":8},
    "right_fore":\{"start":0,"planted":8}}},"target":\{"preset":"gallop"},"percent":0}
    """
  film =
    json.decode<Film>("\{\"frame_rate\":25,\"daisy\":{role},\"clover\":{role},\"bess\":{role}}")
  for cow in Cow.all {
    expect film.role(cow) == Film().bess
    expect actions_of(film.shot(cow)) == [:stand(24), :strides(:cow(cow), 4), :stand(24)]
    expect film.shot(cow).parts.all(part => part.change == 3)
  }
}

test "a shot keeps from 1 to 10 parts, and is saved, whatever is added and removed" (
  edits: List<(Action?, u8)>,
) {
  var shot = Shot(:daisy), expected = actions_of(shot)
  for (added, place) in edits {
    if added is some(action) {
      shot = shot.with_added(action) else shot
      if expected.size < 10 { expected.push(action) }
    } else {
      at = Int(place) % expected.size
      shot = shot.without(shot.parts[at].id) else shot
      if expected.size > 1 { _ = expected.remove(at) }
    }

    expect actions_of(shot) == expected
  }

  film = Film().with_shot(:bess, shot)
  expect json.decode<Film>(json.encode(film)) == film
}

test "an eleventh part is refused, and the only part stays" {
  expect shot_of(List.filled(10, usual_stand)).with_added(usual_stand) is none
  expect shot_of([usual_stand]).without(0) is none
}

test "a saved shot that's out of range isn't loaded" {
  saved = json.encode(Film())
  (good, bad) = each(
    (`"stand":24`, `"stand":601`),
    (`"daisy"},4]`, `"daisy"},0]`),
    (`"change":3`, `"change":9`),
    (`"id":2`, `"id":1`),
  )
  expect saved.contains(good) and json.try_decode<Film>(saved.replace(good, bad)) is none
}
