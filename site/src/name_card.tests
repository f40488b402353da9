import test_tabs
import ./pages { drag_lane, open_paused, text_of }

with test_tabs

test "the card describes the walk" {
  tab = open_paused()
  expect text_of(tab, "#gait-name, #soundness") == "Walk | with no limp"
  expect text_of(tab, ".beat") == "LH | LF | RH | RF"
  expect text_of(tab, "#speed") == "1.13 m/s, 1.33 s a stride"
  expect text_of(tab, ".tracking") == "in the fore print | in the fore print"
}

test "moving both fore clips a quarter of a cycle turns the walk into a trot" {
  tab = open_paused()
  drag_lane(tab, "Left fore clip", 12.0, 20.0)
  drag_lane(tab, "Right fore clip", 4.0, 12.0)
  expect text_of(tab, "#gait-name") == "Trot" and text_of(tab, ".beat") == "LH RF | LF RH"
  expect text_of(tab, ".tracking")
    == "37 cm short of the fore print | 37 cm short of the fore print"
}

test "a shortened clip is a limp, and keeps its name all the way round the loop" {
  tab = open_paused()
  for _ in 0..3 { tab.press_in("Right fore clip", "down") }
  expect text_of(tab, ".tracking") == "in the fore print | 8 cm past the fore print"
  for _ in 0..32 {
    tab.press_in("All four clips", "right")
    expect text_of(tab, "#gait-name, #soundness") == "Walk | with a slight limp on the right fore"
  }
}
