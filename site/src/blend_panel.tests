import test_tabs
import ./pages { clips_of, drag_lane, open_paused, text_of }

with test_tabs

test "the slider goes from a walk to a trot, and back with nothing lost" {
  tab = open_paused()
  tab.type("Amount of blend", "50")
  expect clips_of(tab) == "1+14 10+14 14+14 23+14" and tab.is_visible("1.80 m")
  tab.type("Amount of blend", "100")
  expect clips_of(tab) == "1+8 10+8 10+8 1+8" and text_of(tab, "#gait-name") == "Trot"
  tab.type("Blend toward", "Fore limp")
  expect text_of(tab, "#soundness") == "with a slight limp on the right fore"
  tab.type("Amount of blend", "0")
  expect clips_of(tab) == "1+21 9+21 17+21 25+21"
}

test "editing a blend makes it her own gait, but a mere click on a clip doesn't" {
  tab = open_paused()
  tab.type("Amount of blend", "50")
  drag_lane(tab, "Left hind clip", 5.0, 5.2)
  expect tab.value("Amount of blend") == "50"
  drag_lane(tab, "Left hind clip", 5.0, 6.0)
  expect tab.value("Amount of blend") == "0" and clips_of(tab) == "2+14 10+14 14+14 23+14"
}
