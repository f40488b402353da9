import test_tabs { BrowserTab, css, open_tab }
import ./pages { choose_cow, clips_of, hold_lane, open_paused, text_of }

with test_tabs

const walk_clips = "1+21 9+21 17+21 25+21"

test "each cow keeps her own gait, even after a reload" {
  tab = open_paused()
  expect text_of(tab, "[role=tab]") == "Daisy Walk | Clover Walk, limping | Bess Trot"
  choose_cow(tab, "Clover")
  expect text_of(tab, "#soundness") == "with a slight limp on the left hind"
  expect text_of(tab, ".tracking")
    == "20 cm short of the fore print | 16 cm short of the fore print"
  tab.press_in("Left hind clip", "down")
  tab.reload()
  expect clips_of(tab) == walk_clips
  tab.type("Blend toward", "Clover's own gait")
  tab.type("Amount of blend", "100")
  expect clips_of(tab) == "1+21 10+25 18+26 28+25"
  expect text_of(tab, "#soundness") == "with a marked limp on the left hind"
}

test "a whole drag is one step, and undoing it turns to that cow" {
  tab = open_paused()
  hold_lane(tab, "Left hind clip", 10.0, 12.0)
  tab.point_at("Left hind clip", tab.bounding_box("Left hind clip").width / 2.0, 10.0)
  tab.pointer_up()
  choose_cow(tab, "Bess")
  tab.click("Undo")
  expect clips_of(tab) == walk_clips and tab.is_disabled("Undo")
  tab.click("Redo")
  expect clips_of(tab) == "7+21 9+21 17+21 25+21" and tab.is_disabled("Redo")
}

test "a slider's whole drag is one step" {
  tab = open_paused()
  tab.point_at("Stride length", 20.0, 10.0)
  tab.pointer_down()
  for x in [60.0, 150.0, 310.0] { tab.point_at("Stride length", x, 10.0) }
  tab.pointer_up()
  expect tab.value("Stride length") == "3600"
  tab.click("Undo")
  expect tab.value("Stride length") == "1500" and tab.is_disabled("Undo")
}

test "turning to another cow in the middle of a drag leaves her alone" {
  tab = open_paused()
  hold_lane(tab, "Left hind clip", 10.0, 12.0)
  tab.press_in("Daisy Walk", "end")
  tab.point_at("Left hind clip", 400.0, 10.0)
  tab.pointer_up()
  expect clips_of(tab) == "1+8 10+8 10+8 1+8"
}

test "a second finger takes over from the first" {
  tab = open_paused()
  frame = tab.bounding_box("Left hind clip").width / 32.0
  tab.finger_down("Left hind clip", 5.0 * frame, 10.0)
  tab.finger_move("Left hind clip", 8.0 * frame, 10.0)
  tab.finger_down("Left fore clip", 20.0 * frame, 10.0, finger: 2)
  tab.finger_move("Left hind clip", 12.0 * frame, 10.0)
  tab.finger_up()
  tab.finger_move("Left fore clip", 22.0 * frame, 10.0, finger: 2)
  tab.finger_up(finger: 2)
  expect clips_of(tab) == "4+21 11+21 17+21 25+21"
}

test "neither Undo nor a drag that's under way erases another tab's work" {
  first = open_paused()
  first.type("Stride length", "1400")
  hold_lane(first, "Left hind clip", 10.0, 12.0)
  second = open_paused()
  second.press_in("Right fore clip", "up")
  first.pointer_up()
  expect clips_of(first) == "1+21 9+21 17+21 25+22" and clips_of(second) == clips_of(first)
  expect first.is_disabled("Undo")
}

test "a saved clip that doesn't fit its cycle isn't loaded" {
  tab = open_tab("/")
  tab.press_in("Left hind clip", "down")
  stored = tab.stored(:local, "film") else panic("the edit was saved")
  tab.store(:local, "film", stored.replace(`"planted":20`, `"planted":32`))
  tab.reload()
  expect tab.is_visible("Your saved gaits couldn't be read, so the cows have started over.")
  expect clips_of(tab) == walk_clips
}

test "lengthening one cow's cycle doesn't give her another's clips" {
  tab = open_paused()
  choose_cow(tab, "Bess")
  tab.click(css(".presets button", text: "Walk"))
  tab.type("Cycle length", "8")
  choose_cow(tab, "Daisy")
  tab.press_in("Left fore clip", "right")
  tab.type("Cycle length", "8")
  choose_cow(tab, "Bess")
  tab.type("Cycle length", "32")
  expect clips_of(tab) == walk_clips
}

type Detour = another_cow | undone_edit | undone_retiming | another_tab | reload | stride | blend

// Both walks round to the same clips in 8 frames, so only what's remembered can tell them apart.
fn shorten_a_different_walk(tab: BrowserTab) {
  tab.click(css(".presets button", text: "Walk"))
  tab.press_in("Left fore clip", "right")
  tab.type("Cycle length", "8")
  tab.press("enter")
}

test "a shortened cycle goes back to the clips that she had, whatever is done in between" {
  tab = open_paused()
  tab.type("Cycle length", "8")
  tab.press("enter")
  match each(Detour.all) {
    :another_cow => {
      choose_cow(tab, "Bess")
      shorten_a_different_walk(tab)
      choose_cow(tab, "Daisy")
    }
    :undone_edit => {
      shorten_a_different_walk(tab)
      for _ in 0..3 { tab.click("Undo") }
    }
    :undone_retiming => {
      tab.type("Cycle length", "9")
      tab.click("Undo")
    }
    :another_tab => {
      other = open_paused()
      choose_cow(other, "Bess")
      shorten_a_different_walk(other)
    }
    :reload => tab.reload()
    :stride => tab.type("Stride length", "1000")
    :blend => for percent in ["50", "0"] { tab.type("Amount of blend", percent) }
  }

  expect clips_of(tab) == "1+5 3+5 5+5 7+5"
  tab.type("Cycle length", "32")
  expect clips_of(tab) == walk_clips
}

test "sliding a blend's cycle away and back changes nothing" {
  tab = open_paused()
  tab.type("Amount of blend", "50")
  tab.hover("Cycle length")
  tab.pointer_down()
  width = tab.bounding_box("Cycle length").width
  for x in [0.0, width, 0.31 * width] { tab.point_at("Cycle length", x, 10.0) }
  tab.pointer_up()
  expect tab.value("Cycle length") == "25" and tab.value("Amount of blend") == "50"
}

test "a film that was saved with no record of retiming still opens" {
  tab = open_tab("/")
  part = """
    \{"own":\{"frames":8,"stride":900,"clips":\{"left_hind":\{"start":0,"planted":5},
    "left_fore":\{"start":2,"planted":5},"right_hind":\{"start":4,"planted":5},
    "right_fore":\{"start":6,"planted":5}}},"target":\{"preset":"trot"},"percent":0}
    """
  tab.store(
    :local,
    "film",
    "\{\"frame_rate\":24,\"daisy\":{part},\"clover\":{part},\"bess\":{part}}",
  )
  tab.reload()
  tab.type("Cycle length", "16")
  expect clips_of(tab) == "1+10 5+10 9+10 13+10"
}

test "an interrupted touch doesn't leave a stride on show that isn't saved" {
  tab = open_paused()
  tab.finger_down("Stride length", 100.0, 10.0)
  tab.finger_move("Stride length", 200.0, 10.0)
  tab.cancel_touch()
  shown = tab.value("Stride length")
  tab.reload()
  expect tab.value("Stride length") == shown
}

test "scrolling a phone from a slider doesn't change her stride" {
  tab = open_paused()
  tab.resize(390, 600)
  tab.focus("Stride length")
  tab.finger_down("Stride length", 250.0, 10.0)
  tab.finger_move("Stride length", 250.0, 200.0)
  tab.finger_up()
  expect tab.value("Stride length") == "1500"
}

test "no control edits her with a touch that scrolls the page or is interrupted" {
  set_time_limit(120s)
  control =
    each("Stride length", "Cycle length", "Amount of blend", "Left hind clip", "All four clips")
  tab = open_paused()
  tab.resize(390, 600)
  tab.focus(control)
  tab.finger_down(control, 250.0, 10.0)
  if each(true, false) {
    tab.finger_move(control, 250.0, -90.0)
    tab.finger_up()
  } else {
    tab.finger_move(control, 200.0, 10.0)
    tab.cancel_touch()
  }

  expect clips_of(tab) == walk_clips and tab.is_disabled("Undo")
  expect ["Stride length", "Cycle length", "Amount of blend"].map(slider => tab.value(slider))
    == ["1500", "32", "0"]
}

test "a finger that's lifted from a slider does set it" {
  tab = open_paused()
  tab.finger_down("Stride length", 100.0, 10.0)
  tab.finger_move("Stride length", 310.0, 10.0)
  tab.finger_up()
  tab.reload()
  expect tab.value("Stride length") == "3600"
}
