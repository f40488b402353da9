// Steps and questions that the page tests share.
import json
import test_tabs { BrowserTab, css, open_tab }
import ./film { Film }
import ./legs { Leg }

// Opens the page, and stops it on its first frame.
pub fn open_paused() -> BrowserTab {
  tab = open_tab("/")
  tab.click("Pause")
  while not text_of(tab, "#frame").starts_with("Frame 1 of") { tab.click("Previous frame") }

  tab
}

pub fn text_of(tab: BrowserTab, selector: Str) -> Text { tab.texts(css(selector)).join(" | ") }

// The Play button's label, the frame and the card's title, as in "Play | Frame 1 of 32 | Walk".
pub fn status_of(tab: BrowserTab) -> Text { text_of(tab, ".play, #frame, #gait-name") }

pub fn attribute_of(tab: BrowserTab, selector: Str, name: Str) -> Text {
  tab.attribute(css(selector), name) else panic("it has no such attribute")
}

// Each clip's first frame and its length, from the top lane down, as in "1+21 9+21 17+21 25+21".
pub fn clips_of(tab: BrowserTab) -> Text {
  clips = Leg.all.map(leg => {
    spoken = attribute_of(tab, ".leg-{leg.name} .lane", "aria-valuetext")
    spoken.replace("{leg.label} lands on frame ", "").replace(" and stays for ", "+")
  })

  clips.join(" ")
}

// Presses on a lane and moves along it without letting go. The positions are in frames.
pub fn hold_lane(tab: BrowserTab, lane: Str, from: F64, to: F64) {
  frames = tab.attribute(lane, "aria-valuemax")?.to_float() else panic("a lane has a length")
  frame_width = tab.bounding_box(lane).width / frames
  tab.point_at(lane, from * frame_width, 15.0)
  tab.pointer_down()
  tab.point_at(lane, to * frame_width, 15.0)
}

pub fn drag_lane(tab: BrowserTab, lane: Str, from: F64, to: F64) {
  hold_lane(tab, lane, from, to)
  tab.pointer_up()
}

pub fn choose_cow(tab: BrowserTab, name: Str) { tab.click(css("[role=tab]", showing: name)) }

// Opens the page on Daisy's shot, as if this film had been saved.
pub fn open_shot(film: Film = Film()) -> BrowserTab {
  tab = open_paused()
  tab.store(:local, "film", json.encode(film))
  tab.click("Shot")
  tab
}

// Goes to a frame of the shot by the strip's keys. Frames count from 1, as the page shows them.
pub fn go_to_frame(tab: BrowserTab, frame: Int) {
  tab.press_in("Whole shot", "home")
  while shown_frame(tab) < frame { tab.press("pageup") }
  while shown_frame(tab) > frame { tab.press("left") }
}

fn shown_frame(tab: BrowserTab) -> Int {
  attribute_of(tab, ".strip", "aria-valuenow").to_int() else panic("a frame is a number")
}
