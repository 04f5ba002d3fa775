import test_tabs { BrowserTab, css, open_tab }
import ../viewer

with test_tabs

fn is_pressed(tab: BrowserTab, button: Str) -> Bool {
  tab.attribute(button, "aria-pressed") == "true"
}

test "the keys pause, undo and show their own list" {
  set_time_limit(3m)
  tab = open_tab("/")
  tab.press("p")
  expect is_pressed(tab, "Pause")
  tab.click("Patchwork")
  expect viewer.countries(tab).size == 6
  tab.press("ctrl+z")
  expect viewer.countries(tab).size == 2
  tab.press("?")
  expect tab.is_visible("Pause or play")
}

test "H, P and S each turn their own button on and off, and leave nothing to undo" {
  set_time_limit(3m)
  tab = open_tab("/")
  for (key, speed) in [
    ("h", "Hurry"), ("h", "Play"), ("h", "Hurry"), ("p", "Pause"), ("p", "Play"), ("p", "Pause"),
    ("h", "Hurry"),
  ] {
    tab.press(key)
    expect ["Pause", "Play", "Hurry"].filter(button => is_pressed(tab, button)) == [speed]
  }

  for is_on in [true, false] {
    tab.press("s")
    expect is_pressed(tab, "Supply lines") == is_on
  }

  expect tab.is_disabled("Undo")
}

test "Escape drops the line that's being drawn, and only a second one closes the card" {
  set_time_limit(4m)
  tab = viewer.open_quietly()
  viewer.click_label(tab, "Kerf")
  tab.focus(css("canvas"))
  tab.press("space")
  viewer.press_times(tab, "up", 5)
  tab.press("escape")
  expect tab.is_visible("Kerf, in Rubria") and not tab.is_visible("Things to try")
  tab.press("escape")
  expect tab.count(css(".inspector")) == 0 and tab.is_visible("Things to try")
  expect tab.is_disabled("Undo")
}
