import test_tabs { css, open_tab, wait }
import ./pages { open_paused, open_shot }
import ./presets { Preset }

test "the cow is walking when the page opens" with test_tabs {
  tab = open_tab("/")
  before = tab.attribute(css(".leg-left_hind .hoof"), "transform")
  wait(500ms)
  expect tab.attribute(css(".leg-left_hind .hoof"), "transform") != before
}

test "the page fits a phone, a tablet and a laptop" with test_tabs {
  tab = open_paused()
  tab.click(css(".presets button", text: "Gallop"))
  for width in [360, 700, 1000, 1280] {
    tab.resize(width, 800)
    expect not tab.overflows_horizontally(css("html"))
  }
}

test "the sliders stay where they are, whatever the gait is called" with test_tabs {
  tab = open_paused()
  top = tab.bounding_box("Stride length").y
  for preset in Preset.all {
    tab.click(css(".presets button", text: preset.label))
    for _ in 0..3 {
      tab.press_in("Right hind clip", "down")
      tab.press_in("Right fore clip", "down")
    }

    expect tab.bounding_box("Stride length").y == top
  }
}

test "nothing that's done at random breaks the page" with test_tabs {
  set_time_limit(180s)
  tab = open_paused()
  tab.set_frame_rate(4)
  tab.run_random_steps(120)
}

test "nor does anything that's done at random to a shot" with test_tabs {
  set_time_limit(180s)
  tab = open_shot()
  tab.set_frame_rate(4)
  tab.run_random_steps(80)
}
