import test_tabs { BrowserTab, wait }
import ./pages { choose_cow, clips_of, drag_lane, open_paused, text_of }

with test_tabs

test "the slider goes from a walk to a trot, and back with nothing lost" {
  tab = open_paused()
  tab.type("Amount of blend", "50")
  expect clips_of(tab) == "1+14 10+14 14+14 23+14" and tab.is_visible("1.80 m")
  tab.type("Amount of blend", "100")
  expect clips_of(tab) == "1+8 10+8 10+8 1+8" and text_of(tab, "#gait-name") == "Trot"
  tab.type("Blend toward", "Fore limp")
  expect text_of(tab, "#soundness") == "with a slight limp on the right fore"
  tab.type("Amount of blend", "0")
  expect clips_of(tab) == "1+21 9+21 17+21 25+21"
}

test "editing a blend makes it her own gait, but a mere click on a clip doesn't" {
  tab = open_paused()
  tab.type("Amount of blend", "50")
  drag_lane(tab, "Left hind clip", 5.0, 5.2)
  expect tab.value("Amount of blend") == "50"
  drag_lane(tab, "Left hind clip", 5.0, 6.0)
  expect tab.value("Amount of blend") == "0" and clips_of(tab) == "2+14 10+14 14+14 23+14"
}

test "a transition goes to the target and back by itself, and changes nothing that's saved" {
  set_time_limit(120s)
  tab = open_paused()
  tab.set_frame_rate(12)
  tab.click("Play as a transition")

  // Its cycles last 32, 29, 26, 24 and 21 frames, and then 18 four times.
  wait(3s)
  expect tab.value("Amount of blend") == "40" and tab.value("Cycle length") == "26"
  wait(3s)
  expect tab.value("Amount of blend") == "100" and text_of(tab, "#gait-name") == "Trot"
  drag_lane(tab, "Left hind clip", 4.0, 4.2)
  wait(3s)
  expect tab.value("Amount of blend") == "80"
  tab.click("End the transition")
  expect clips_of(tab) == "1+21 9+21 17+21 25+21" and tab.is_disabled("Undo")
}

test "an edit ends a transition, and applies to the gait that was showing" {
  tab = open_paused()
  tab.set_frame_rate(12)
  tab.click("Play as a transition")
  wait(6s)
  tab.press_in("Left hind clip", "up")
  wait(6s)
  expect clips_of(tab) == "1+9 10+8 10+8 1+8" and tab.is_visible("Play as a transition")
}

test "a transition starts from her own gait, wherever the slider was" {
  tab = open_paused()
  tab.type("Amount of blend", "50")
  tab.click("Play as a transition")
  expect clips_of(tab) == "1+21 9+21 17+21 25+21" and tab.value("Amount of blend") == "0"
  tab.click("End the transition")
  expect tab.value("Amount of blend") == "50"
}

// What the card calls the chosen cow at each quarter of her blend, ending with none.
fn names_along_the_blend(tab: BrowserTab) -> List<Text> {
  var names = List<Text>()
  for percent in [100, 75, 50, 25, 0] {
    tab.type("Amount of blend", "{percent}")
    names.push(text_of(tab, "#gait-name, #soundness"))
  }

  names
}

test "shifting a cow, or the cow that she blends toward, renames none of her blends" {
  tab = open_paused()
  tab.type("Blend toward", "Bess's own gait")
  names = names_along_the_blend(tab)
  expect names[0] == "Trot | with no limp" and names[4] == "Walk | with no limp"
  for _ in 0..11 { tab.press_in("All four clips", "right") }
  expect names_along_the_blend(tab) == names and clips_of(tab) == "12+21 20+21 28+21 4+21"
  choose_cow(tab, "Bess")
  for _ in 0..3 { tab.press_in("All four clips", "left") }
  expect clips_of(tab) == "16+8 7+8 7+8 16+8"
  choose_cow(tab, "Daisy")
  expect names_along_the_blend(tab) == names
}

test "shifting a blend renames neither her nor a cow that blends toward her" {
  tab = open_paused()
  tab.type("Amount of blend", "100")
  choose_cow(tab, "Clover")
  tab.type("Amount of blend", "100")
  expect text_of(tab, "#gait-name") == "Walk"
  choose_cow(tab, "Daisy")
  tab.press_in("All four clips", "right")
  expect text_of(tab, "#gait-name") == "Trot" and clips_of(tab) == "2+8 11+8 11+8 2+8"
  choose_cow(tab, "Clover")
  expect text_of(tab, "#gait-name") == "Walk"
}

test "shifting her in the middle of a transition doesn't rename her" {
  tab = open_paused()
  tab.set_frame_rate(12)
  tab.click("Play as a transition")
  wait(6s)
  tab.press_in("All four clips", "right")
  expect text_of(tab, "#gait-name") == "Trot" and clips_of(tab) == "2+8 11+8 11+8 2+8"
  expect text_of(tab, "[role=tab]") == "Daisy Walk | Clover Walk, limping | Bess Trot"
}

test "no name on the page changes as a cow is shifted, whatever she's doing" {
  set_time_limit(120s)
  tab = open_paused()
  tab.set_frame_rate(12)
  choose_cow(tab, "Clover")
  tab.type("Amount of blend", "100")
  choose_cow(tab, each("Daisy", "Bess"))
  tab.type("Amount of blend", each("0", "60"))
  transition_time = each(0s, 2s, 5s)
  if transition_time > 0s {
    tab.click("Play as a transition")
    wait(transition_time)
    tab.click("Pause")
  }

  names = text_of(tab, "[role=tab], #gait-name, #soundness")
  for key in ["right", "right", "left", "left", "left"] {
    clips = clips_of(tab)
    tab.press_in("All four clips", key)
    expect clips_of(tab) != clips and text_of(tab, "[role=tab], #gait-name, #soundness") == names
  }
}

test "dragging the bottom lane of a blend leaves her own gait under it" {
  tab = open_paused()
  tab.type("Amount of blend", "50")
  drag_lane(tab, "All four clips", 5.0, 12.0)
  expect tab.value("Amount of blend") == "50" and clips_of(tab) == "8+14 17+14 21+14 5+14"
  tab.type("Amount of blend", "0")
  expect clips_of(tab) == "10+21 18+21 26+21 2+21"
}
