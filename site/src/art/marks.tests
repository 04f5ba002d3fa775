import test_tabs { wait }
import ../map/towns { Town }
import ../viewer { is_painted }

with test_tabs

test "a selected town gets a pointer, and its marked route moves when the duty rises" {
  set_time_limit(12m)
  tab = viewer.open()
  to_yewdale = roads.all.size - 1
  between_dots = roads.point(to_yewdale, F32(roads.all[to_yewdale].paces) * 0.56)
  viewer.tap(tab, Town.kerf.at())
  expect is_painted(tab, Town.kerf.at() - vec2(0, 8.1), 0xff9d00)
  expect not is_painted(tab, between_dots, 0xff9d00)

  tab.type("Duty at every crossing", "100")
  wait(200ms)
  expect is_painted(tab, between_dots, 0xff9d00)
}

test "a supply line runs from Plankford to Whittle, in the seller's color" {
  set_time_limit(12m)
  tab = viewer.open()
  over_the_lake = on_arc(Town.plankford.at(), Town.whittle.at(), 0.66)
  expect not is_painted(tab, over_the_lake, nations.Nation.verdany.flag)
  tab.click("Supply lines")
  wait(200ms)
  expect is_painted(tab, over_the_lake, nations.Nation.verdany.flag)
}

test "a selected customs house has a pointer for as long as it stands" {
  set_time_limit(12m)
  tab = viewer.open()
  tip = customs_houses.booth_place(viewer.first_law().crossings[4].post) - vec2(0, 6.9)
  viewer.click_label(tab, "25% between Plankford and Mortise")
  wait(200ms)
  expect is_painted(tab, tip, 0xff9d00)
  tab.click("Open roads")
  wait(200ms)
  expect not is_painted(tab, tip, 0xff9d00)
}
