import test_tabs { BrowserTab, css, wait }
import ../viewer

with test_tabs

// This goes by the browser's own measurements, where lettering.stet only has estimates.
fn expect_all_apart(tab: BrowserTab) {
  count = tab.count(css(".country-name, .town-name, .rate"))
  boxes = List.filled_by(count, k => tab.bounding_box(css(".map > button:nth-of-type({k + 1})")))
  for later, box in boxes {
    expect box.overlaps(tab.bounding_box(css("canvas")))
    for earlier in boxes[..later] { expect not earlier.overlaps(box) }
  }
}

test "where two borders run close together, no label hides another" {
  set_time_limit(4m)
  tab = viewer.open()
  tab.set_gpu_drawing(false)
  expect tab.count(css(".leaders line")) == 0
  viewer.draw(tab, [vec2(77, 2), vec2(77, 54)])
  expect tab.count(css(".leaders line")) > 0
  expect_all_apart(tab)

  tab.press_in("Verdany, on the map", "enter")
  tab.type("Tariff on legs", "100")
  expect tab.texts(css(".rate")).has("25–100%")
  expect_all_apart(tab)

  tab.resize(390, 800)
  wait(300ms)
  expect_all_apart(tab)
}

test "nor does a label hide another when it has the mark of a ban" {
  set_time_limit(4m)
  tab = viewer.open()
  tab.set_gpu_drawing(false)
  viewer.draw(tab, [vec2(77, 2), vec2(77, 54)])
  tab.press_in("Verdany, on the map", "enter")
  tab.click("Ban tables")
  marked = tab.count(css(".rate svg"))
  expect 0 < marked < tab.count(css(".rate"))
  expect_all_apart(tab)

  tab.resize(390, 800)
  wait(300ms)
  expect_all_apart(tab)
}
