import test_tabs { BrowserTab, css, open_tab, wait }
import ../map/towns
import ../viewer

fn shown(tab: BrowserTab) -> List<Text> { viewer.rows(tab, ".gains tbody tr", 5) }

fn is_marked(tab: BrowserTab) -> Bool { tab.is_visible("Out of date…") }

fn open_paused() -> BrowserTab {
  tab = open_tab("/")
  tab.set_frame_rate(4)
  tab.click("Pause")
  expect tab.is_visible("Working it out…")
  wait(1s)
  tab
}

const first_rows: List<Text> = [
  "Verdany | 57 ▼3 | $85.89 ▲$15.71 | $4,214 ▲$1,784 | $316 ▲$316",
  "Rubria | 20 ▲1 | $70.85 ▲$2.85 | $1,613 ▼$1,505 | $223 ▲$223",
  "The island | 78 ▼2 | $81.95 ▲$12.31 | $5,827 ▲$279 | $538 ▲$538",
]

test "the first screen says who gains from its border, and why tables are dearer" with test_tabs {
  set_time_limit(3m)
  tab = open_paused()
  expect shown(tab) == first_rows and not tab.is_visible("Working it out…")
  expect tab.texts(css(".verdict")) == [
    "On the whole island, a table is $12.31 dearer than under free trade: $6.93 of duty, and $5.38 of making and carrying.",
  ]
}

// This is README.md's example.
test "a duty of 60% moves more work to Verdany, and collects less" with test_tabs {
  set_time_limit(3m)
  tab = open_paused()
  (added, duty) = (css(".gains td:nth-child(4) .amount"), css(".gains td:nth-child(5) .amount"))
  expect tab.texts(added)[..2] == ["$4,214", "$1,613"] and tab.texts(duty).last() == "$538"
  tab.type("Duty at every crossing", "60")
  wait(1s)
  expect tab.texts(added)[..2] == ["$5,259", "$744"] and tab.texts(duty).last() == "$276"
  expect tab.texts(css(".verdict")) == [
    "On the whole island, a table is $13.34 dearer than under free trade: $3.65 of duty, and $9.69 of making and carrying.",
  ]
}

test "with no duty nothing has changed, and a country with no shoppers has a dash" with test_tabs {
  set_time_limit(3m)
  (tab, island) = (open_paused(), "The island | 80 ±0 | $69.64 ±$0.00 | $5,548 ±$0 | $0 ±$0")
  tab.click("Open roads")
  wait(1s)
  expect shown(tab) == [island.replace("The island", "Verdany"), island]

  tab.click("Patchwork")
  tab.type("Duty at every crossing", "0")
  wait(1s)
  expect shown(tab).last() == island and tab.count(css(".gains :is(.rise, .fall)")) == 0
  expect tab.texts(css(".gains tbody tr > :nth-child(3)"))[3..6] == ["–", "–", "–"]
  expect tab.texts(css(".verdict"))
    == ["On the whole island, a table costs the same as under free trade."]
}

test "the figures follow a tariff while the world is paused, and come back with Undo"
    with test_tabs {
  set_time_limit(3m)
  tab = open_paused()
  viewer.pick_row(tab, "Rubria")
  running = tab.texts(css(".figures dd"))
  tab.type("Tariff on legs", "60")
  expect is_marked(tab) and shown(tab) == first_rows
  wait(1s)
  expect not is_marked(tab) and shown(tab) != first_rows
  expect tab.texts(css(".figures dd")) == running

  tab.click("Undo")
  expect is_marked(tab) and tab.is_checked("Charge legs as the crossing")
  wait(1s)
  expect not is_marked(tab) and shown(tab) == first_rows
}

test "a member that bans tables and makes none buys none, until Undo" with test_tabs {
  set_time_limit(3m)
  tab = open_paused()
  tab.click("A club")
  wait(1s)
  viewer.pick_row(tab, "Azuria")
  tab.click("Ban tables")
  expect is_marked(tab)
  wait(1s)
  expect shown(tab)[2].starts_with("Azuria | 0 ▼20 | – | ") and not is_marked(tab)

  tab.click("Undo")
  wait(1s)
  expect shown(tab)[2].starts_with("Azuria | 20 ±0 | $71.46 ")
}

test "whenever a change comes, figures that aren't marked are for the rate on screen"
    with test_tabs {
  set_time_limit(4m)
  tab = open_paused()
  always(
    () => is_marked(tab)
      or (shown(tab) == first_rows) == (tab.value("Duty at every crossing") == "25"),
    () => {
      // The changes come before the work has begun, in the middle of it, and after it.
      for gap in [100ms, 205ms, 300ms] {
        for rate in ["60", "25"] {
          tab.type("Duty at every crossing", rate)
          wait(gap)
        }
      }
    },
  )

  expect not is_marked(tab)
}

test "a row that's out of date can't open a country that has gone" with test_tabs {
  set_time_limit(3m)
  tab = open_paused()
  expect not tab.is_disabled("Rubria, in the table")
  tab.click("Open roads")
  expect is_marked(tab) and tab.is_disabled("Rubria, in the table")
}

test "eight countries fit a small window, and any part of a row opens its card" with test_tabs {
  set_time_limit(4m)
  tab = viewer.open_quietly()
  tab.click("Patchwork")
  for town in [towns.Town.norwick, :whittle] { viewer.ring(tab, town) }
  tab.type("Duty at every crossing", "70")
  wait(1s)
  expect shown(tab).size == 9
  expect tab.bounding_box(css(".gains table")).width <= tab.bounding_box(css(".gains")).width
  expect not tab.overflows_horizontally(css("aside"))

  tab.scroll_by(css("aside"), 0.0, 2000.0)
  tab.point_at(css(".gains tbody tr:nth-child(8)"), 250.0, 10.0)
  tab.pointer_down()
  tab.pointer_up()
  wait(200ms)
  expect tab.texts(css(".inspector h2")) == ["Slatia's tariffs"]
  card = tab.bounding_box(css(".inspector"))
  expect card.y > -1.0 and card.y + card.height < 641.0

  // There's room to watch the whole table while setting a tariff.
  expect card.height + tab.bounding_box(css(".gains")).height < 640.0
}

test "the sentence adds up when making is cheaper, and when nothing is sold" {
  expect explain(PriceChange { total: -30, duty: 10, making: -40 })
    == "On the whole island, a table is $0.30 cheaper than under free trade: $0.10 of duty, less $0.40 saved on making and carrying."
  expect explain(PriceChange { total: 0, duty: 10, making: -10 })
    == "On the whole island, a table costs the same as under free trade: $0.10 of duty, less $0.10 saved on making and carrying."
  expect explain(none).starts_with("Nobody")
}

test "only the panel scrolls, though the table pushes the challenges out of the window"
    with test_tabs {
  set_time_limit(3m)
  tab = open_paused()
  tab.resize(1200, 640)
  tab.click("A club")
  tab.click("Hurry")
  wait(5s)
  expect tab.count(css(".goals .met")) == 1
  tab.scroll_by(css("html"), 0.0, 500.0)
  expect tab.bounding_box(css("canvas")).y == 0.0
}
