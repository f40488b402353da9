import test_tabs
import ./pages { clips_of, hold_lane, open_paused, text_of }

with test_tabs

test "the keys step and play" {
  tab = open_paused()
  for key in [".", ".", ".", ","] { tab.press(key) }
  expect text_of(tab, "#frame") == "Frame 3 of 32"
  tab.press_in("Left hind clip", "space")
  expect tab.is_visible("Pause")
}

test "Space still presses the button that has the focus" {
  tab = open_paused()
  tab.press_in("Next frame", "space")
  expect text_of(tab, "#frame") == "Frame 2 of 32" and tab.is_visible("Play")
}

test "Undo in the middle of a drag takes back just that drag" {
  tab = open_paused()
  tab.press_in("Right fore clip", "up")
  hold_lane(tab, "Left hind clip", 10.0, 12.0)
  tab.press("ctrl+z")
  tab.point_at("Left hind clip", 400.0, 10.0)
  tab.pointer_up()
  expect clips_of(tab) == "1+21 9+21 17+21 25+22"
  tab.press("ctrl+shift+z")
  expect clips_of(tab) == "3+21 9+21 17+21 25+22"
}

test "the help's recipe makes a slight limp" {
  tab = open_paused()
  tab.press("?")
  expect tab.is_visible("How it works")
  tab.click("Close")
  for _ in 0..3 { tab.press_in("Right hind clip", "down") }
  tab.type("Stride length", "1280")
  expect text_of(tab, "#soundness") == "with a slight limp on the right hind"
  expect text_of(tab, ".tracking")
    == "16 cm short of the fore print | 22 cm short of the fore print"
}
