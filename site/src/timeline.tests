import test_tabs { open_blank_tab, wait }
import ./pages { attribute_of, open_paused, text_of }

with test_tabs

test "it plays 24 frames a second, loops, slows down and pauses" {
  tab = open_paused()
  tab.click("Play")
  wait(2035ms)
  tab.click("Pause")
  wait(1s)
  expect text_of(tab, "#frame") == "Frame 17 of 32"
  tab.type("Playback speed", "Quarter speed")
  tab.click("Play")
  wait(1100ms)
  expect text_of(tab, "#frame") == "Frame 23 of 32"
}

test "it starts paused for someone who has asked for less motion" {
  tab = open_blank_tab()
  tab.set_reduced_motion(true)
  tab.visit("/")
  wait(1s)
  expect text_of(tab, "#frame") == "Frame 1 of 32"
}

test "the lanes and the top view agree on which hooves are down" {
  tab = open_paused()
  expect text_of(tab, ".span") == "3 | 2 | 3 | 2 | 3 | 2 | 3 | 2"
  expect text_of(tab, ".name.down") == "Left hind | Right hind | Right fore"

  // The body moves 46.875 mm a frame. These hooves are 10, 2 and -6 frames from mid stance.
  expect attribute_of(tab, ".support", "points") == "-92 -200, 653 120, -842 200"
  tab.click("Previous frame")
  expect text_of(tab, "#frame") == "Frame 32 of 32"
  expect text_of(tab, ".name.down") == "Right hind | Right fore"
  expect attribute_of(tab, ".support", "points") == "700 120, -795 200"
}

test "scrubbing pauses, follows the pointer, and stops at the end of the ruler" {
  tab = open_paused()
  tab.click("Play")
  width = tab.bounding_box("Playhead").width
  tab.point_at("Playhead", width * 8.5 / 32.0, 10.0)
  tab.pointer_down()
  expect text_of(tab, "#frame") == "Frame 9 of 32" and tab.is_visible("Play")
  tab.point_at("Playhead", width + 50.0, 10.0)
  tab.pointer_up()
  tab.point_at("Playhead", 10.0, 10.0)
  expect text_of(tab, "#frame") == "Frame 32 of 32"
}
