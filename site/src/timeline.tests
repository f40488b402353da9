import test_tabs { BoundingBox, BrowserTab, css, open_blank_tab, wait }
import ./legs { Leg }
import ./pages { attribute_of, clips_of, drag_lane, open_paused, text_of }

with test_tabs

test "her loop plays 24 frames a second, goes round, slows down and pauses" {
  tab = open_paused()
  tab.click("Play")
  wait(2035ms)
  tab.click("Pause")
  wait(1s)
  expect text_of(tab, "#frame") == "Frame 17 of 32"
  tab.type("Playback speed", "Quarter speed")
  tab.click("Play")
  wait(1100ms)
  expect text_of(tab, "#frame") == "Frame 23 of 32"
}

test "the page starts paused for someone who has asked for less motion" {
  tab = open_blank_tab()
  tab.set_reduced_motion(true)
  tab.visit("/")
  wait(1s)
  expect text_of(tab, "#frame") == "Frame 1 of 32"
}

test "the lanes and the top view agree on which hooves are down" {
  tab = open_paused()
  expect text_of(tab, ".span") == "3 | 2 | 3 | 2 | 3 | 2 | 3 | 2"
  expect text_of(tab, ".name.down") == "Left hind | Right hind | Right fore"

  // The body moves 46.875 mm a frame. These hooves are 10, 2 and -6 frames from mid stance.
  expect attribute_of(tab, ".support", "points") == "-92 -200, 653 120, -842 200"
  tab.click("Previous frame")
  expect text_of(tab, "#frame") == "Frame 32 of 32"
  expect text_of(tab, ".name.down") == "Right hind | Right fore"
  expect attribute_of(tab, ".support", "points") == "700 120, -795 200"
}

test "scrubbing pauses, follows the pointer, and stops at the end of the ruler" {
  tab = open_paused()
  tab.click("Play")
  width = tab.bounding_box("Playhead").width
  tab.point_at("Playhead", width * 8.5 / 32.0, 10.0)
  tab.pointer_down()
  expect text_of(tab, "#frame") == "Frame 9 of 32" and tab.is_visible("Play")
  tab.point_at("Playhead", width + 50.0, 10.0)
  tab.pointer_up()
  tab.point_at("Playhead", 10.0, 10.0)
  expect text_of(tab, "#frame") == "Frame 32 of 32"
}

test "her loop plays at the film's frame rate" {
  tab = open_paused()
  tab.type("Frame rate", "12 fps")
  tab.click("Play")
  wait(1060ms)
  expect text_of(tab, "#frame") == "Frame 13 of 32"
}

test "the playhead and the counts of hooves line up with the frames" {
  tab = open_paused()
  for _ in 0..6 { tab.press_in("Playhead", "right") }

  lane = tab.bounding_box("All four clips")
  playhead = tab.bounding_box(css(".playhead"))
  expect ((playhead.x + playhead.width / 2.0 - lane.x) / lane.width * 32.0).is_near(6.5, 0.05)
  lengths = tab.bounding_boxes(css(".span")).map(box => (box.width / lane.width * 32.0).round())
  expect lengths == [5.0, 3.0, 5.0, 3.0, 5.0, 3.0, 5.0, 3.0]
}

// Steps on to the first frame of the stride that's this far through her transition.
fn step_to_stride(tab: BrowserTab, percent: Str) {
  tab.click("Play as a transition")
  tab.click("Pause")
  while tab.value("Amount of blend") != percent { tab.click("Next frame") }
}

test "in a transition, a lane counts the frames that its hoof is really down for" {
  tab = open_paused()
  tab.type("Blend toward", "Gallop")
  step_to_stride(tab, "20")
  sum = text_of(tab, ".leg-right_hind .sum")
  var down = 0
  for _ in 0..28 {
    down += tab.count(css(".foot.planted.leg-right_hind"))
    tab.click("Next frame")
  }

  expect sum == "{down} down + {28 - down} up = 28"
}

// Which of some boxes in a lane, if any, is drawn over the middle of a frame.
fn box_over(boxes: [BoundingBox], lane: BoundingBox, frame: Int, frames: Int) -> Int? {
  x = lane.x + (F64(frame) + 0.5) / F64(frames) * lane.width
  boxes.find_where(box => box.x < x < box.x + box.width)
}

test "on each frame of a transition, the lanes show the hooves that the top view does" {
  set_time_limit(180s)
  tab = open_paused()
  tab.click(css(".presets button", text: "Amble"))
  tab.type("Blend toward", each("Trot", "Gallop"))
  step_to_stride(tab, "20")
  lane = tab.bounding_box("All four clips")
  for _ in 0..5 {
    frames = tab.value("Cycle length").to_int() else panic("a cycle has a length")
    clips = Leg.all.map(leg => tab.bounding_boxes(css(".leg-{leg.name} .clip")))
    (spans, counts) = (tab.bounding_boxes(css(".span")), tab.texts(css(".span")))
    for frame in 0..frames {
      down = Leg.all.filter(leg => tab.count(css(".foot.planted.leg-{leg.name}")) == 1)
      expect Leg.all.filter(leg => box_over(clips[Int(leg)], lane, frame, frames) is not none)
        == down
      expect box_over(spans, lane, frame, frames).map(i => counts[i]) == "{down.size}"
      tab.click("Next frame")
    }
  }
}

test "in a transition, a clip's end is taken hold of where it's drawn" {
  tab = open_paused()
  tab.type("Blend toward", "Gallop")
  step_to_stride(tab, "20")
  expect clips_of(tab) == "1+16 9+16 13+16 21+16"

  // This much is left of the right hind's last step. The stride's own clip ends with its cycle.
  drag_lane(tab, "Right hind clip", 3.8, 5.8)
  expect clips_of(tab) == "1+16 9+16 13+18 21+16"
}

test "the ruler ignores the right mouse button and the up arrow" {
  tab = open_paused()
  tab.resize(1280, 800)
  tab.right_click("Playhead")
  expect text_of(tab, "#frame") == "Frame 1 of 32"
  tab.press_in("Playhead", "up")
  expect text_of(tab, "#frame") == "Frame 1 of 32"
}
