import test_tabs { BrowserTab, css }
import ../viewer

with test_tabs

fn rates(tab: BrowserTab) -> List<Text> {
  tab.texts(css(".rates tr > *")).chunks(3).map(row => row.join(" | "))
}

test "a customs house shows each good's rate each way, and its label has the range" {
  set_time_limit(3m)
  tab = viewer.open()
  tab.set_gpu_drawing(false)
  tab.press_in("Rubria, on the map", "enter")
  tab.type("Tariff on boards", "40")
  expect tab.texts(css(".rate")) == List.filled(7, Text("25–40%"))

  tab.click("25–40% between Norwick and Spindle")
  tab.type("Duty at every crossing", "10")
  expect tab.texts(css(".rate")) == List.filled(7, Text("10–40%"))
  expect rates(tab) == [
    "Good | Into Rubria | Into Verdany",
    "timber | 10% | 10%",
    "boards | Rubria's 40% | 10%",
    "legs | 10% | 10%",
    "tables | 10% | 10%",
  ]

  // The tariff is still Rubria's when the crossing charges the same.
  tab.type("Duty at this crossing", "40")
  expect tab.texts(css(".rate"))[..2] == ["40%", "10–40%"]
  expect rates(tab)[2] == "boards | Rubria's 40% | 40%"

  expect tab.count(css(".exemption")) == 0
  tab.click("Verdany")
  expect tab.texts(css(".exemption"))
    == ["A table enters Verdany free if the club added 60% of it."]
}
