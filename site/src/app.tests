import test_tabs { css, open_tab, wait }

test "the cow is walking when the page opens" with test_tabs {
  tab = open_tab("/")
  before = tab.attribute(css(".leg-left_hind .hoof"), "transform")
  wait(500ms)
  expect tab.attribute(css(".leg-left_hind .hoof"), "transform") != before
}
