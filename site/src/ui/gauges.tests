import test_tabs { css, open_tab, wait }
import ../viewer

with test_tabs

test "the figures are the books' own, and fall to no duty when the roads are opened" {
  set_time_limit(3m)
  tab = open_tab("/")
  tab.set_frame_rate(4)
  first = viewer.first_world().books.figures()
  price = first.table_price else panic("tables are sold on the first screen")
  expect tab.texts(css(".figures dd"))
    == [parts.dollars(price), "{first.tables}", "${(first.duty / 100).with_commas()}"]

  tab.click("Open roads")
  tab.click("Hurry")
  wait(9s)
  expect tab.texts(css(".figures dd"))[2] == "$0"
}
