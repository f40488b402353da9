import test_tabs { BrowserTab, css, wait }
import ./gait { Gait }
import ./pages { choose_cow, clips_of, go_to_frame, open_paused, open_shot, status_of, text_of }
import ./presets { Preset }
import ./samples { film_of }

with test_tabs

fn step_by_keys(tab: BrowserTab, frames: Int) {
  for _ in 0..frames.abs() {
    tab.press(if frames < 0 { "," } else { "." })
  }
}

test "a shot plays once, pauses on its last frame, and then plays from its first" {
  set_time_limit(120s)
  tab = open_shot()
  tab.set_frame_rate(12)
  expect status_of(tab) == "Play | Frame 1 of 240 | Standing"
  tab.click("Play")
  wait(9s)
  expect tab.is_visible("Pause")
  wait(2s)
  expect status_of(tab) == "Play | Frame 240 of 240 | Standing"
  step_by_keys(tab, 1)
  step_by_keys(tab, -24)
  expect status_of(tab) == "Play | Frame 216 of 240 | Stopping"
  step_by_keys(tab, 24)
  tab.click("Play")
  expect status_of(tab) == "Pause | Frame 1 of 240 | Standing"
}

test "the card and the lanes follow her from a stand into her stride" {
  tab = open_shot()
  step_by_keys(tab, -1)
  step_by_keys(tab, 23)
  expect status_of(tab) == "Play | Frame 24 of 240 | Standing" and text_of(tab, ".span") == "4"
  expect text_of(tab, ".leg-right_hind .sum") == "24 down + 0 up = 24"
  expect tab.count(css(".print")) == 4
  step_by_keys(tab, 1)
  expect status_of(tab) == "Play | Frame 25 of 240 | Starting"
  expect text_of(tab, ".ruler span").starts_with("25 | 29") and text_of(tab, ".playhead") == "25"
  step_by_keys(tab, 32)
  expect text_of(tab, "#gait-name, #soundness") == "Walk | with no limp"
  expect text_of(tab, ".span") == "3 | 2 | 3 | 2 | 3 | 2 | 3 | 2"
}

test "a shot of a single frame stays on it" {
  tab = open_shot(film_of([:stand(1)]))
  tab.click("Hoof paths")
  tab.click("Play")
  wait(200ms)
  expect status_of(tab) == "Play | Frame 1 of 1 | Standing"
}

test "her gait can't be edited while her shot is showing, and the page leads back" {
  too_long = Gait { ..Preset.walk.gait(), stride: 3000 }
  tab = open_shot(film_of([:strides(:cow(:daisy), 2)], gait: too_long))
  controls = css(".presets, input[type=range], .lane[tabindex], [aria-label=Blend], .reach button")
  expect tab.count(controls) == 0 and text_of(tab, ".reach") == "Her legs can't reach this far."
  expect tab.is_visible("To edit her clips, stride or blend, choose Loop.")
  tab.click("Loop")
  expect tab.count(controls) == 11 and clips_of(tab) == "1+21 9+21 17+21 25+21"
}

test "the loop and the shot each wait where they were left" {
  tab = open_paused()
  step_by_keys(tab, 5)
  tab.click("Shot")
  step_by_keys(tab, 2)
  choose_cow(tab, "Clover")
  expect status_of(tab) == "Play | Frame 3 of 264 | Standing"
  choose_cow(tab, "Daisy")
  tab.click("Play")
  wait(100ms)
  tab.click("Loop")
  wait(1s)
  expect status_of(tab) == "Play | Frame 6 of 32 | Walk"
}

test "the ruler's arrow steps out of a stand, and the card describes a start and a stop" {
  tab = open_shot()
  go_to_frame(tab, 24)
  tab.press_in("Playhead", "right")
  expect text_of(tab, "#frame, .description")
    == "Frame 25 of 240 | She gathers speed, over half the length of a stride."
  go_to_frame(tab, 185)
  expect text_of(tab, ".description") == "She loses speed, over half the length of a stride."
  expect text_of(tab, "#speed, .tracking, .beat") == ""
}

test "a shot at half speed goes on 12 frames in each second" {
  set_time_limit(120s)
  tab = open_shot()
  tab.type("Playback speed", "Half speed")
  tab.click("Play")

  // This is half a frame, so that each reading falls between two.
  wait(42ms)
  for frame in [13, 25, 37, 49] {
    wait(1s)
    expect text_of(tab, "#frame") == "Frame {frame} of 240"
  }
}
