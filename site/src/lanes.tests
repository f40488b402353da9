import test_tabs { BrowserTab, css }
import ./pages { attribute_of, clips_of, drag_lane, hold_lane, open_paused, text_of }

with test_tabs

test "a clip is dragged by its middle, and wraps round the end of its lane" {
  tab = open_paused()
  drag_lane(tab, "Left fore clip", 12.0, 20.2)
  expect clips_of(tab) == "1+21 17+21 17+21 25+21"

  lane = tab.bounding_box("Left fore clip")
  ends = tab.bounding_boxes(css(".leg-left_fore .clip")).flat_map(box => [box.x, box.x + box.width])
  expect ends.map(x => ((x - lane.x) / lane.width * 32.0).round()) == [-16.0, 5.0, 16.0, 37.0]
}

test "each end of a clip is dragged alone, even where it has wrapped" {
  tab = open_paused()
  drag_lane(tab, "Right fore clip", 12.8, 9.8)
  drag_lane(tab, "Left fore clip", 8.2, 6.2)
  expect clips_of(tab) == "1+21 7+23 17+21 25+18"
  expect text_of(tab, ".leg-right_fore .sum") == "18 down + 14 up = 32"
}

test "an end that's dragged too far leaves one frame, and can come back" {
  tab = open_paused()
  hold_lane(tab, "Left fore clip", 28.8, 1.0)
  expect text_of(tab, ".leg-left_fore .sum") == "1 down + 31 up = 32"
  tab.point_at("Left fore clip", tab.bounding_box("Left fore clip").width * 27.8 / 32.0, 90.0)
  tab.pointer_up()
  expect text_of(tab, ".leg-left_fore .sum") == "20 down + 12 up = 32"
}

test "the bottom lane moves all four" {
  tab = open_paused()
  drag_lane(tab, "All four clips", 20.0, 10.0)
  expect clips_of(tab) == "23+21 31+21 7+21 15+21"
}

test "Escape or an interrupted touch puts a clip back" {
  tab = open_paused()
  hold_lane(tab, "Left hind clip", 10.0, 15.0)
  expect clips_of(tab) == "6+21 9+21 17+21 25+21"
  tab.press("escape")
  tab.point_at("Left hind clip", 400.0, 10.0)
  tab.pointer_up()
  expect clips_of(tab) == "1+21 9+21 17+21 25+21"

  tab.finger_down("Left hind clip", 100.0, 10.0)
  tab.finger_move("Left hind clip", 300.0, 10.0)
  expect clips_of(tab) != "1+21 9+21 17+21 25+21"
  tab.cancel_touch()
  expect clips_of(tab) == "1+21 9+21 17+21 25+21"
}

test "the arrow keys move and resize a clip" {
  tab = open_paused()
  tab.press_in("Left hind clip", "left")
  tab.press_in("Left fore clip", "up")
  tab.press_in("Right hind clip", "down")
  expect clips_of(tab) == "32+21 9+22 17+20 25+21"
  tab.press_in("All four clips", "right")
  expect clips_of(tab) == "1+21 10+22 18+20 26+21"
  expect text_of(tab, "#frame") == "Frame 1 of 32"
}
