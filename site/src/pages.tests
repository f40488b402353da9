// Steps and questions that the page tests share.
import test_tabs { BrowserTab, css, open_tab }

// Opens the page, and stops it on its first frame.
pub fn open_paused() -> BrowserTab {
  tab = open_tab("/")
  tab.click("Pause")
  while not text_of(tab, "#frame").starts_with("Frame 1 of") { tab.click("Previous frame") }

  tab
}

pub fn text_of(tab: BrowserTab, selector: Str) -> Text { tab.texts(css(selector)).join(" | ") }

pub fn attribute_of(tab: BrowserTab, selector: Str, name: Str) -> Text {
  tab.attribute(css(selector), name) else panic("it has no such attribute")
}
