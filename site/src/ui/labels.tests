import test_tabs { BrowserTab, css, wait }
import ../viewer { is_painted }

with test_tabs

test "the map names each town and rate, and a member's towns fly the club's flag" {
  set_time_limit(12m)
  tab = viewer.open()
  expect tab.texts(css(".town-name")) == Town.all.map(town => Text(town.title))
  tab.type("Duty at every crossing", "40")
  expect tab.texts(css(".rate")).join(" ") == "40% 40% 40% 40% 40% 40% 40%"

  tab.click("Rubria")
  wait(200ms)
  flag = vec2(-4.55, -5.5)
  expect is_painted(tab, Town.kerf.at() + flag, 0x1b2f73)
  expect not is_painted(tab, Town.millrace.at() + flag, 0x1b2f73)
}

// This goes by the browser's own measurements, where lettering.stet only has estimates.
fn expect_all_apart(tab: BrowserTab) {
  count = tab.count(css(".country-name, .town-name, .rate"))
  boxes = List.filled_by(count, k => tab.bounding_box(css(".map > button:nth-of-type({k + 1})")))
  for later, box in boxes {
    expect box.overlaps(tab.bounding_box(css("canvas")))
    for earlier in boxes[..later] { expect not earlier.overlaps(box) }
  }
}

test "where two borders run close together, no label hides another" {
  set_time_limit(4m)
  tab = viewer.open_quietly()
  expect tab.count(css(".leaders line")) == 0
  viewer.draw(tab, [vec2(77, 2), vec2(77, 54)])
  expect tab.count(css(".leaders line")) > 0
  expect_all_apart(tab)

  viewer.pick_country(tab, "Verdany")
  tab.type("Tariff on legs", "100")
  expect tab.texts(css(".rate")).has("25–100%")
  expect_all_apart(tab)

  viewer.resize(tab, 390, 800)
  expect_all_apart(tab)
}

test "nor does a label hide another when it has the mark of a ban" {
  set_time_limit(4m)
  tab = viewer.open_quietly()
  viewer.draw(tab, [vec2(77, 2), vec2(77, 54)])
  viewer.ban(tab, "Verdany", :table)
  marked = tab.count(css(".rate svg"))
  expect 0 < marked < tab.count(css(".rate"))
  expect_all_apart(tab)

  viewer.resize(tab, 390, 800)
  expect_all_apart(tab)
}
