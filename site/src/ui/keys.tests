import test_tabs { css, open_tab }
import ../viewer

test "the keys pause, undo and show their own list" with test_tabs {
  set_time_limit(3m)
  tab = open_tab("/")
  tab.press("p")
  expect tab.attribute("Pause", "aria-pressed") == "true"
  tab.click("Patchwork")
  expect viewer.countries(tab).size == 6
  tab.press("ctrl+z")
  expect viewer.countries(tab).size == 2
  tab.press("?")
  expect tab.is_visible("Pause or play")
}
