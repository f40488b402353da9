import test_tabs { BrowserTab, css }
import ./pages { attribute_of, open_shot, status_of, text_of }
import ./samples { film_of, going_lame }

with test_tabs

test "the strip shows the parts, the joins and the playhead to scale" {
  tab = open_shot(going_lame)
  expect text_of(tab, ".sections span") == "Daisy × 4 | Change | Clover × 5 | Stop | Stand"
  strip = tab.bounding_box("Whole shot")
  expect tab.bounding_boxes(css(".sections span"))
      .map(box => (box.width / strip.width * 494.0).round())
    == [128.0, 102.0, 180.0, 36.0, 48.0]
  tab.press_in("Whole shot", "pageup")
  expect ((tab.bounding_box(css(".cursor")).x + 1.0 - strip.x) / strip.width * 494.0).is_near(
    32.5,
    0.1,
  )
}

test "the strip shows when each hoof is down" {
  tab = open_shot(film_of([:strides(:preset(:trot), 1), :stand(5)]))
  expect attribute_of(tab, ".strip .leg-left_hind", "d") == "M 0 0.5 h 8 M 18 0.5 h 8 M 36 0.5 h 5"
  expect attribute_of(tab, ".strip .leg-left_fore", "d") == "M 9 1.5 h 8 M 27 1.5 h 14"
}

test "the strip is scrubbed by the keys" {
  tab = open_shot()
  for (key, status) in [
    ("left", "Frame 1 of 240 | Standing"),
    ("pageup", "Frame 25 of 240 | Starting"),
    ("right", "Frame 26 of 240 | Starting"),
    ("pagedown", "Frame 25 of 240 | Starting"),
    ("end", "Frame 240 of 240 | Standing"),
    ("pageup", "Frame 240 of 240 | Standing"),
    ("pagedown", "Frame 217 of 240 | Standing"),
    ("left", "Frame 216 of 240 | Stopping"),
    ("home", "Frame 1 of 240 | Standing"),
  ] {
    tab.press_in("Whole shot", key)
    expect status_of(tab) == "Play | {status}"
  }
}

test "scrubbing the strip by the mouse pauses her, and the ruler stays within her stride" {
  tab = open_shot()
  tab.click("Play")
  width = tab.bounding_box("Whole shot").width
  tab.point_at("Whole shot", 20.0, 10.0)
  tab.pointer_down()
  tab.point_at("Whole shot", width + 50.0, 10.0)
  expect status_of(tab) == "Play | Frame 240 of 240 | Standing"
  tab.point_at("Whole shot", width * 99.5 / 240.0, 10.0)
  tab.pointer_up()
  tab.point_at("Whole shot", 10.0, 10.0)
  expect status_of(tab) == "Play | Frame 100 of 240 | Walk"
  tab.point_at("Playhead", 1.0, 10.0)
  tab.pointer_down()
  tab.point_at("Playhead", -40.0, 10.0)
  expect status_of(tab) == "Play | Frame 89 of 240 | Walk"
}

test "on a phone, the shot fits, and a finger scrubs it and moves a part" {
  tab = open_shot(going_lame)
  tab.resize(360, 1500)
  expect not tab.overflows_horizontally(css("html"))
  width = tab.bounding_box("Whole shot").width
  tab.finger_down("Whole shot", 20.0, 10.0)
  tab.finger_move("Whole shot", width * 0.85, 10.0)
  tab.finger_up()
  expect text_of(tab, "#gait-name") == "Stopping"
  tab.tap("Move Stand for 48 frames")
  tab.tap("Move 4 strides of Daisy")
  expect text_of(tab, ".sections span") == "Stand | Start | Daisy × 4 | Change | Clover × 5"
}

test "the strip ignores the right mouse button, and an arrow that's pressed with Ctrl" {
  tab = open_shot()
  tab.resize(1280, 800)
  tab.right_click("Whole shot")
  expect text_of(tab, "#frame") == "Frame 1 of 240"
  for key in ["up", "up", "down"] { tab.press_in("Whole shot", key) }
  expect text_of(tab, "#frame") == "Frame 2 of 240"
  tab.press_in("Whole shot", "ctrl+right")
  expect text_of(tab, "#frame") == "Frame 2 of 240"
}
