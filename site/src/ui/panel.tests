import shading { vec2 }
import test_tabs { css, open_tab, wait }
import ../map/towns { Town }
import ../viewer { is_painted }

with test_tabs

const duty = "Duty at every crossing"

test "a lesson brings its own countries and club, and can be undone" {
  tab = open_tab("/")
  expect tab.texts(css(".members label")) == ["Verdany", "Rubria"]
  tab.click("A club")
  expect ["Verdany", "Rubria", "Azuria"].map(name => tab.is_checked(name)) == [false, true, true]
  tab.click("Undo")
  expect tab.texts(css(".members label")) == ["Verdany", "Rubria"]
  expect not tab.is_checked("Rubria")
}

test "each use of a slider is a step to undo" {
  tab = open_tab("/")
  tab.type(duty, "60")
  tab.type("Tables enter free if the club added", "90")
  tab.click("Undo")
  expect tab.texts(css(".slider b")) == ["60%", "60%"]
  tab.click("Undo")
  expect tab.texts(css(".slider b")) == ["25%", "60%"]
  tab.click("Redo")
  expect tab.value(duty) == "60"
}

test "the map names each town and rate, and a member's towns fly the club's flag" {
  set_time_limit(3m)
  tab = viewer.open()
  expect tab.texts(css(".town-name")) == Town.all.map(town => Text(town.title))
  tab.type(duty, "40")
  expect tab.texts(css(".rate")).join(" ") == "40% 40% 40% 40% 40% 40% 40%"

  tab.click("Rubria")
  wait(200ms)
  flag = vec2(-4.55, -5.5)
  expect is_painted(tab, Town.kerf.at() + flag, 0x1b2f73)
  expect not is_painted(tab, Town.millrace.at() + flag, 0x1b2f73)
}
