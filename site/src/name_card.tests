import test_tabs
import ./pages { choose_cow, drag_lane, go_to_frame, open_paused, open_shot, text_of }

with test_tabs

test "the card describes the walk" {
  tab = open_paused()
  expect text_of(tab, "#gait-name, #soundness") == "Walk | with no limp"
  expect text_of(tab, ".beat") == "LH | LF | RH | RF"
  expect text_of(tab, "#speed") == "1.13 m/s, 1.33 s a stride"
  expect text_of(tab, ".tracking") == "in the fore print | in the fore print"
}

test "moving both fore clips a quarter of a cycle turns the walk into a trot" {
  tab = open_paused()
  drag_lane(tab, "Left fore clip", 12.0, 20.0)
  drag_lane(tab, "Right fore clip", 4.0, 12.0)
  expect text_of(tab, "#gait-name") == "Trot" and text_of(tab, ".beat") == "LH RF | LF RH"
  expect text_of(tab, ".tracking")
    == "37 cm short of the fore print | 37 cm short of the fore print"
}

test "a shortened clip is a limp, and keeps its name all the way round the loop" {
  tab = open_paused()
  for _ in 0..3 { tab.press_in("Right fore clip", "down") }
  expect text_of(tab, ".tracking") == "in the fore print | 8 cm past the fore print"
  for _ in 0..32 {
    tab.press_in("All four clips", "right")
    expect text_of(tab, "#gait-name, #soundness") == "Walk | with a slight limp on the right fore"
  }
}

test "the shorter her stride, the farther she falls short of the fore print" {
  tab = open_paused()
  for (cow, stride, left, right) in [
    ("Clover", "930", 46, 44),
    ("Clover", "920", 47, 44),
    ("Clover", "650", 66, 64),
    ("Daisy", "800", 52, 52),
    ("Daisy", "400", 82, 82),
  ] {
    choose_cow(tab, cow)
    tab.type("Stride length", stride)
    expect text_of(tab, ".tracking")
      == "{left} cm short of the fore print | {right} cm short of the fore print"
  }
}

test "in a shot's change, the card gives the figures of the stride that's showing" {
  tab = open_shot()
  tab.type("Part 1", "Daisy")
  tab.type("Part 2", "Clover")
  expect text_of(tab, "#shot-total") == "434 frames, 18.08 s, 16.05 m"
  go_to_frame(tab, 162)
  expect text_of(tab, "#soundness, #speed")
    == "with a slight limp on the left hind | 0.99 m/s, 1.42 s a stride"
  expect text_of(tab, ".tracking") == "13 cm short of the fore print | 9 cm short of the fore print"
}
