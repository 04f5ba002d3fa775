import test_tabs { css, open_tab }

test "the keys pause, undo and show their own list" with test_tabs {
  set_time_limit(3m)
  tab = open_tab("/")
  tab.press("p")
  expect tab.attribute("Pause", "aria-pressed") == "true"
  tab.click("Patchwork")
  expect tab.count(css(".members label")) == 6
  tab.press("ctrl+z")
  expect tab.count(css(".members label")) == 2
  tab.press("?")
  expect tab.is_visible("Pause or play")
}
