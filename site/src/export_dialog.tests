import json
import test_tabs { BrowserTab, css }
import ./film { Film }
import ./pages { attribute_of, choose_cow, open_paused, open_shot, text_of }
import ./samples { going_lame, longest_shot }

with test_tabs

fn download_json(tab: BrowserTab) -> Export {
  tab.click("Download JSON")
  json.decode<Export>(tab.downloads()[0].body)
}

test "the table and the CSV file have a row for each frame" {
  tab = open_paused()
  tab.type("Stride length", "1600")
  tab.click("Next frame")
  tab.click("Export")
  tab.type("Strides", "2")
  expect text_of(tab, "#export-summary") == "64 frames at 24 fps: 3.200 m in 2.67 s"

  // The body moves 50 mm a frame. The left fore is a third through a swing from -140 to 1460.
  expect tab.texts(css("tbody tr"))
    .has("1 0.000 -0.060 planted 0.274 ↑ 0.092 -0.860 planted 0.660 planted")
  tab.click("Download CSV")
  file = tab.downloads()[0]
  lines = file.text().lines()
  expect file.name == "daisy-hooves.csv" and lines.size == 65
  expect lines[0].starts_with(
    "frame,seconds,body_x,left_hind_x,left_hind_y,left_hind_z,left_hind_planted,left_fore_x,"
  )
  expect lines[1]
    == "1,0.0000,0.000,-0.060,0.200,0.000,1,0.274,0.120,0.092,0,-0.860,-0.200,0.000,1,0.660,-0.120,0.000,1"
  expect lines[33]
    == "33,1.3333,1.600,1.540,0.200,0.000,1,1.874,0.120,0.092,0,0.740,-0.200,0.000,1,2.260,-0.120,0.000,1"
}

test "the JSON file is of the chosen cow, at the chosen rate" {
  tab = open_paused()
  choose_cow(tab, "Clover")
  tab.type("Frame rate", "25 fps")
  tab.click("Export")
  file = download_json(tab)
  expect tab.downloads()[0].name == "clover-hooves.json"
  expect file.strides.map(stride => stride.gait) == ["Walk with a slight limp on the left hind"]
  expect file.frames.size == 36 and file.frames[25].seconds == 1.0
  expect Leg.all.map(leg => file.frames.count(frame => frame.hooves.at(leg).planted))
    == [22, 25, 26, 25]
}

test "a transition is exported from her own gait to the target" {
  set_time_limit(120s)
  tab = open_paused()
  tab.click("Play as a transition")
  tab.click("Export")
  file = download_json(tab)
  expect file.strides.map(stride => stride.first_frame) == [1, 33, 65, 94, 120, 144, 165, 183]
  expect file.strides[0].gait == "Walk with no limp" and file.strides[7].gait == "Trot with no limp"
  expect text_of(tab, "#export-summary") == "200 frames at 24 fps: 14.400 m in 8.33 s"
}

test "there's nothing to download until the number of strides makes sense" {
  set_time_limit(120s)
  tab = open_paused()
  tab.click("Export")
  for typed in ["", "0", "101", "2.5", "two"] {
    tab.type("Strides", typed)
    expect tab.is_disabled("Download CSV") and tab.is_disabled("Download JSON")
    expect text_of(tab, "#export-summary") == "Enter a whole number from 1 to 100."
  }
}

fn close(tab: BrowserTab, is_by_escape: Bool) {
  if is_by_escape { tab.press("escape") } else { tab.click("Close") }
}

test "a refused number of strides leaves no notice on the page once the dialog is closed" {
  set_time_limit(120s)
  tab = open_paused()
  before = tab.screen()
  tab.click("Export")
  tab.type("Strides", each("200", "0"))
  expect tab.is_visible("Enter a whole number from 1 to 100.")
  close(tab, each(true, false))
  expect tab.screen() == before
}

test "no refused text for Strides outlasts the dialog, however the field is left" {
  set_time_limit(180s)
  tab = open_paused()
  before = tab.screen()
  for i, typed in ["101", "-1", "2.5", "two", "", "99999999999999999999"] {
    for step in 0..4 {
      tab.click("Export")
      tab.type("Strides", typed)
      match step {
        0 => tab.press("tab")
        1 => tab.press("enter")
        2 => tab.type("Export rate", "60 fps")
        else => tab.click(css("#export-title"))
      }

      expect tab.texts(css("#export-summary, [role=alert]"))
        == ["Enter a whole number from 1 to 100."]
      close(tab, (i + step) % 2 == 0)
      expect tab.screen() == before
    }
  }
}

test "the number of strides can have spaces round it, or another script's digits" {
  set_time_limit(120s)
  tab = open_paused()
  tab.click("Export")
  for (typed, rows) in [(" 2 ", 64), ("１２", 384), ("٣", 96)] {
    tab.type("Strides", typed)
    expect text_of(tab, "#export-summary").starts_with("{rows} frames")
  }
}

test "the longest export is whole" {
  set_time_limit(120s)
  tab = open_paused()
  tab.type("Cycle length", "64")
  tab.click("Export")
  tab.type("Strides", "100")
  tab.click("Download CSV")
  expect tab.downloads()[0].text().lines().size == 6401
}

test "the whole shot is exported while it's showing, with each hoof where the picture has it" {
  set_time_limit(120s)
  tab = open_shot()
  tab.click("Export")
  expect text_of(tab, "#export-summary") == "240 frames at 24 fps: 7.500 m in 10.00 s"
  file = download_json(tab)
  expect file.strides[..3].map(it => it.gait) == ["Standing", "Starting", "Walk with no limp"]
  tab.click("Close")

  // These are some frames of each stride, as it begins. Near a stand, a far leg is then moved
  // whole.
  for stride in file.strides {
    for row in file.frames[stride.first_frame - 1..][..3] {
      expect text_of(tab, "#frame") == "Frame {row.frame} of 240"
      for leg in Leg.all {
        hoof = row.hooves.at(leg)
        expect attribute_of(tab, ".leg-{leg.name} .hoof", "transform")
          .starts_with("translate({(hoof.x - row.body_x).units + 70} {hoof.z.units})")
      }

      tab.press_in("Whole shot", "right")
    }

    tab.press_in("Whole shot", "pageup")
  }
}

test "the longest shot is shown and exported whole" {
  set_time_limit(180s)
  tab = open_shot(longest_shot)
  tab.press_in("Whole shot", "end")
  expect text_of(tab, "#frame, #shot-total")
    == "Frame 17408 of 17408 | 17,408 frames, 725.33 s, 408.00 m"
  tab.click("Export")
  tab.click("Download CSV")
  expect tab.downloads()[0].text().lines().size == 17409
}

test "the export rate applies to the summary, the table and both files" {
  set_time_limit(120s)
  tab = open_paused()
  tab.click("Export")
  expect tab.texts(css("dialog option")) == [12, 24, 25, 30, 50, 60].map(rate => "{rate} fps")
  tab.type("Export rate", "60 fps")
  expect text_of(tab, "#export-summary") == "80 frames at 60 fps: 1.500 m in 1.33 s"
  expect tab.texts(css("tbody tr"))
    .any(it => it.starts_with("2 0.018 -0.092 planted 0.361 ↑ 0.088"))
  file = download_json(tab)
  expect file.frames_per_second == 60 and file.frames.size == 80
  tab.type("Export rate", "12 fps")
  tab.click("Download CSV")
  lines = tab.downloads()[1].text().lines()
  expect lines.size == 17 and lines[16].starts_with("16,1.2500,1.406,")
}

test "she covers the same ground in the same time, even if the last row runs past the end" {
  set_time_limit(120s)
  tab = open_paused()
  tab.click("Export")
  for (rate, rows) in [(12, 16), (24, 32), (25, 34), (30, 40), (50, 67), (60, 80)] {
    tab.type("Export rate", "{rate} fps")
    expect text_of(tab, "#export-summary") == "{rows} frames at {rate} fps: 1.500 m in 1.33 s"
  }

  tab.click("Close")
  choose_cow(tab, "Bess")
  tab.click("Export")
  tab.type("Strides", "4")
  tab.type("Export rate", "25 fps")
  expect text_of(tab, "#export-summary") == "75 frames at 25 fps: 8.400 m in 3.00 s"
}

test "a transition there and back covers the same ground in the same time at 24 and 60 fps" {
  set_time_limit(120s)
  tab = open_paused()
  tab.click("Play as a transition")
  tab.click("Export")
  tab.type("Strides", "16")
  expect text_of(tab, "#export-summary") == "400 frames at 24 fps: 28.800 m in 16.67 s"
  tab.type("Export rate", "60 fps")
  expect text_of(tab, "#export-summary") == "1000 frames at 60 fps: 28.800 m in 16.67 s"
}

test "a shot is exported at 50 fps, and its list keeps the page's frames" {
  set_time_limit(120s)
  tab = open_shot(going_lame)
  tab.click("Export")
  tab.type("Export rate", "50 fps")
  expect text_of(tab, "#export-summary") == "1030 frames at 50 fps: 17.350 m in 20.58 s"
  expect download_json(tab).frames.size == 1030
  expect text_of(tab, "#shot-total") == "494 frames, 20.58 s, 17.35 m"
}

test "the export rate begins as the page's each time, and isn't an edit" {
  set_time_limit(120s)
  tab = open_paused()
  tab.type("Frame rate", "30 fps")
  saved = tab.stored(:local, "film")
  tab.click("Export")
  expect tab.value("Export rate") == "30"
  tab.type("Export rate", "60 fps")
  rows = download_json(tab).frames
  expect rows.size == 64 and rows[2].seconds == 0.0333 and rows[2].body_x == 0.046
  tab.click("Close")
  expect tab.value("Frame rate") == "30" and tab.stored(:local, "film") == saved
  tab.click("Export")
  expect tab.value("Export rate") == "30"
  tab.click("Close")
  tab.click("Undo")
  expect tab.value("Frame rate") == "24" and tab.is_disabled("Undo")
}

test "keys that are pressed on the export rate don't reach the page" {
  set_time_limit(120s)
  tab = open_paused()
  tab.type("Frame rate", "30 fps")
  tab.click("Export")
  for key in [".", "ctrl+z", "space"] { tab.press_in("Export rate", key) }

  expect text_of(tab, ".play, #frame") == "Play | Frame 1 of 32"
  expect text_of(tab, "#export-summary") == "32 frames at 30 fps: 1.500 m in 1.07 s"
}

test "the longest shot is exported whole at five rows to a frame" {
  set_time_limit(300s)
  tab = open_shot(Film { ..longest_shot, frame_rate: 12 })
  tab.click("Export")
  tab.type("Export rate", "60 fps")
  expect text_of(tab, "#export-summary") == "87040 frames at 60 fps: 408.000 m in 1450.67 s"
  tab.click("Download CSV")
  lines = tab.downloads()[0].text().lines()
  expect lines.size == 87041 and lines[87040].starts_with("87040,1450.6500,407.995,")
}

test "a transition waits while her shot is exported, and is exported once her loop is back" {
  set_time_limit(120s)
  tab = open_paused()
  for button in ["Play as a transition", "Pause", "Shot", "Export"] { tab.click(button) }
  expect text_of(tab, "#export-summary") == "240 frames at 24 fps: 7.500 m in 10.00 s"
  tab.click("Close")
  tab.click("Loop")
  expect tab.is_visible("End the transition")
  tab.click("Export")
  expect tab.value("Strides") == "8"
  tab.type("Export rate", "25 fps")
  expect text_of(tab, "#export-summary") == "209 frames at 25 fps: 14.400 m in 8.33 s"
}
