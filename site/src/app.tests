import test_tabs { css, open_tab, wait }
import ./pages { open_paused, open_shot, text_of }
import ./presets { Preset }

test "the cow is walking when the page opens" with test_tabs {
  tab = open_tab("/")
  before = tab.attribute(css(".leg-left_hind .hoof"), "transform")
  wait(500ms)
  expect tab.attribute(css(".leg-left_hind .hoof"), "transform") != before
}

test "the page fits a phone, a tablet and a laptop" with test_tabs {
  tab = open_paused()
  tab.click(css(".presets button", text: "Gallop"))
  for width in [360, 700, 1000, 1280] {
    tab.resize(width, 800)
    expect not tab.overflows_horizontally(css("html"))
  }
}

test "the sliders stay where they are, whatever the gait is called" with test_tabs {
  set_time_limit(120s)
  tab = open_paused()
  top = tab.bounding_box("Stride length").y
  for preset in Preset.all {
    tab.click(css(".presets button", text: preset.label))
    for _ in 0..3 {
      tab.press_in("Right hind clip", "down")
      tab.press_in("Right fore clip", "down")
    }

    expect tab.bounding_box("Stride length").y == top
  }
}

test "nothing that's done at random to her loop breaks the page" with test_tabs {
  set_time_limit(180s)
  tab = open_paused()
  tab.set_frame_rate(4)
  tab.run_random_steps(120)
}

test "nothing that's done at random to a shot breaks the page" with test_tabs {
  set_time_limit(180s)
  tab = open_shot()
  tab.set_frame_rate(4)
  tab.run_random_steps(80)
}

// README.md shows these steps and these figures, so change the two together.
test "README.md's example gives Daisy a slight limp, and exports it" with test_tabs {
  tab = open_paused()
  for _ in 0..3 { tab.press_in("Left hind clip", "down") }
  tab.type("Stride length", "1300")
  expect text_of(tab, ".leg-left_hind .sum") == "18 down + 14 up = 32"
  expect text_of(tab, "#gait-name, #soundness, #speed")
    == "Walk | with a slight limp on the left hind | 0.97 m/s, 1.33 s a stride"
  expect text_of(tab, ".tracking")
    == "21 cm short of the fore print | 15 cm short of the fore print"

  tab.click("Export")
  expect text_of(tab, "#export-summary") == "32 frames at 24 fps: 1.300 m in 1.33 s"
  tab.click("Download CSV")
  file = tab.downloads()[0]
  expect file.name == "daisy-hooves.csv"
  expect file.text()
    .lines()[1]
    .starts_with("1,0.0000,0.000,-0.215,0.200,0.000,1,0.327,0.120,0.072,0,")
}
