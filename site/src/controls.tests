import test_tabs { css }
import ./pages { clips_of, go_to_frame, open_paused, text_of }

with test_tabs

test "a preset replaces the clips, the cycle and the stride" {
  tab = open_paused()
  tab.click(css(".presets button", text: "Canter"))
  expect clips_of(tab) == "1+6 5+6 5+6 9+6"
  expect tab.value("Stride length") == "2600" and tab.value("Cycle length") == "16"
  expect text_of(tab, "#gait-name") == "Canter, right lead"
  expect text_of(tab, ".span") == "1 | 3 | 2 | 3 | 1 | 0"
  expect text_of(tab, ".presets [aria-pressed=true]") == "Canter"
}

test "the speed follows the stride, the cycle and the frame rate" {
  tab = open_paused()
  tab.type("Stride length", "1200")
  tab.type("Cycle length", "48")
  tab.type("Frame rate", "30 fps")
  expect tab.is_visible("1.20 m") and tab.is_visible("48 frames")
  expect text_of(tab, "#speed") == "0.75 m/s, 1.60 s a stride"
  expect clips_of(tab) == "1+32 13+32 25+32 37+32"
}

test "changing the cycle a frame at a time doesn't wear the pattern away" {
  tab = open_paused()
  for frames in reverse 8..32 { tab.type("Cycle length", "{frames}") }
  expect clips_of(tab) == "1+5 3+5 5+5 7+5"
  tab.type("Cycle length", "32")
  expect clips_of(tab) == "1+21 9+21 17+21 25+21"
  tab.press_in("Left fore clip", "up")
  tab.type("Cycle length", "64")
  expect clips_of(tab) == "1+42 17+44 33+42 49+42"
}

test "the playhead keeps its place when the cycle shrinks under it" {
  tab = open_paused()
  tab.click("Previous frame")
  tab.type("Cycle length", "8")
  expect text_of(tab, "#frame") == "Frame 8 of 8"
}

test "a stride that's out of reach gets a warning, which can put it right" {
  tab = open_paused()
  tab.type("Stride length", "3000")
  tab.click("Shorten the stride to 2.00 m")
  expect tab.value("Stride length") == "2000" and tab.count(css(".reach")) == 0
}

test "a slight limp stays slight as the cycle is shortened" {
  tab = open_paused()
  tab.click(css(".presets button", text: "Hind limp"))
  tab.type("Cycle length", "30")
  expect text_of(tab, "#soundness") == "with a slight limp on the left hind"
}

test "a preset becomes her own gait, even if her blend already looks like it" {
  preset = each(Preset.all)
  tab = open_paused()
  tab.type("Blend toward", preset.label)
  tab.type("Amount of blend", "100")
  tab.click(css(".presets button", text: preset.label))
  tab.type("Blend toward", "Clover's own gait")
  expect text_of(tab, ".presets [aria-pressed=true]") == preset.label
  expect tab.value("Amount of blend") == "0"
}

test "a preset starts again, even if her retimed gait already looks like it" {
  tab = open_paused()
  tab.type("Cycle length", "64")
  tab.press_in("Left fore clip", "left")
  tab.type("Cycle length", "32")
  expect text_of(tab, ".presets [aria-pressed=true]") == "Walk"
  tab.click(css(".presets button", text: "Walk"))
  tab.type("Cycle length", "64")
  expect clips_of(tab) == "1+42 17+42 33+42 49+42"
}

test "in a shot, the warning about her reach shows only in her full strides" {
  set_time_limit(120s)
  tab = open_paused()
  tab.type("Stride length", "3000")
  tab.click("Shot")
  for frame in [1, 25, 56, 57, 184, 185, 217] {
    go_to_frame(tab, frame)
    expect tab.is_visible("Her legs can't reach this far.") == (frame is 57 | 184)
  }
}
