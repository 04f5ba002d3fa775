// What counts as one step to undo.
import test_tabs { BrowserTab, css, open_tab }
import ../viewer

with test_tabs

const duty = "Duty at every crossing"

test "each use of a slider is a step to undo" {
  tab = open_tab("/")
  tab.type(duty, "60")
  tab.type("Tables enter free if the club added", "90")
  tab.click("Undo")
  expect tab.texts(css(".slider b")) == ["60%", "60%"]
  tab.click("Undo")
  expect tab.texts(css(".slider b")) == ["25%", "60%"]
  tab.click("Redo")
  expect tab.value(duty) == "60"
}

test "Undo goes back a hundred steps, and no further" {
  set_time_limit(4m)
  tab = open_tab("/")
  tab.click("Pause")
  for _ in 0..101 { tab.click("Verdany") }
  for _ in 0..100 {
    expect tab.is_enabled("Undo")
    tab.click("Undo")
  }

  expect tab.is_disabled("Undo") and tab.is_checked("Verdany")
}

// Leaves the pointer down.
fn drag(tab: BrowserTab, slider: Str) {
  tab.point_at(slider, 230.0, 8.0)
  tab.pointer_down()
  tab.point_at(slider, 260.0, 8.0)
}

// The slider goes with its card, so it never hears the release.
fn cut_a_drag_short(tab: BrowserTab) {
  viewer.click_label(tab, "25% between Norwick and Spindle")
  drag(tab, "Duty at this crossing")
  tab.press("escape")
  tab.pointer_up()
}

test "closing a customs house's card while its slider is held doesn't spoil the next Undo" {
  set_time_limit(3m)
  tab = viewer.open_quietly()
  cut_a_drag_short(tab)
  tab.click("Patchwork")
  tab.type(duty, "60")
  tab.click("Undo")
  expect (viewer.countries(tab).size, tab.value(duty)) == (6, "25")
}

test "two drags of one slider are two steps, and so are the keys on either side of an Undo" {
  set_time_limit(3m)
  tab = open_tab("/")
  drag(tab, duty)
  tab.pointer_up()
  dragged = tab.value(duty)
  tab.point_at(duty, 20.0, 8.0)
  tab.pointer_down()
  tab.pointer_up()
  expect dragged != "25" and tab.value(duty) != dragged
  for key in ["ctrl+z", "right", "ctrl+z"] { tab.press_in(duty, key) }
  expect tab.value(duty) == dragged
}

test "running a slider along with the arrow keys doesn't push a map out of Undo's reach" {
  set_time_limit(3m)
  tab = open_tab("/")
  tab.click("Patchwork")
  for key in ["right", "left"] {
    for _ in 0..55 { tab.press_in(duty, key) }
  }

  for _ in 0..2 { tab.click("Undo") }
  expect viewer.countries(tab).size == 2
}

test "whatever follows a drag that was cut short, Undo takes back the next drag and nothing else" {
  set_time_limit(6m)
  tab = viewer.open_quietly()
  for slider in [duty, "Tables enter free if the club added"] {
    for between in ["Pause", "Patchwork", "Rubria", "Undo"] {
      tab.click("A club")
      cut_a_drag_short(tab)
      tab.click(between)
      before = viewer.settings(tab)
      drag(tab, slider)
      tab.pointer_up()
      expect viewer.settings(tab) != before and tab.is_disabled("Redo")
      tab.click("Undo")
      expect viewer.settings(tab) == before
    }
  }
}
