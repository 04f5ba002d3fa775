import shading { vec2 }
import test_tabs { BrowserTab, css }
import ../art/customs_houses
import ../viewer

with test_tabs

fn rates(tab: BrowserTab) -> List<Text> { viewer.rows(tab, ".rates tr", 3) }

test "a customs house can be given its own rate, or have its border removed" {
  set_time_limit(3m)
  tab = viewer.open_quietly()
  post = viewer.first_law().crossings[4].post
  viewer.tap(tab, customs_houses.booth_place(post) - vec2(0, 1.5))
  expect tab.is_visible("On the road between Plankford and Mortise.")
  expect tab.has_text(
    css(".takings"),
    "taken {dollars(viewer.first_world().books.till(post).cents)} from",
  )

  tab.type("Duty at this crossing", "80")
  expect tab.texts(css(".rate")).join(" ") == "25% 25% 25% 25% 80% 25% 25%"

  viewer.click_label(tab, "25% between Norwick and Spindle")
  tab.click("Unite Verdany and Rubria")
  expect tab.count(css(".rate")) == 0
}

test "a customs house shows each good's rate each way, and its label has the range" {
  set_time_limit(3m)
  tab = viewer.open_quietly()
  viewer.pick_country(tab, "Rubria")
  tab.type("Tariff on boards", "40")
  expect tab.texts(css(".rate")) == List.filled(7, Text("25–40%"))

  viewer.click_label(tab, "25–40% between Norwick and Spindle")
  tab.type("Duty at every crossing", "10")
  expect tab.texts(css(".rate")) == List.filled(7, Text("10–40%"))
  expect rates(tab) == [
    "Good | Into Rubria | Into Verdany",
    "timber | 10% | 10%",
    "boards | Rubria's 40% | 10%",
    "legs | 10% | 10%",
    "tables | 10% | 10%",
  ]

  // The tariff is still Rubria's when the crossing charges the same.
  tab.type("Duty at this crossing", "40")
  expect tab.texts(css(".rate"))[..2] == ["40%", "10–40%"]
  expect rates(tab)[2] == "boards | Rubria's 40% | 40%"

  expect tab.count(css(".exemption, .in-transit")) == 0
  tab.click("Verdany")
  expect tab.texts(css(".exemption"))
    == ["A table enters Verdany free if the club added 60% of it."]
}

test "a ban is on each card and marks each label, until everything is banned and they read Closed" {
  set_time_limit(4m)
  tab = viewer.open_quietly()
  expect tab.count(css(".rate svg")) == 0
  viewer.ban(tab, "Verdany", :table)
  expect tab.texts(css(".rate")) == List.filled(7, Text("25%")) and tab.count(css(".rate svg")) == 7
  for crossing in viewer.first_law().crossings {
    viewer.click_label(tab, "25% and a ban between {roads.ends_of(crossing.post.road)}")
    expect rates(tab)[1..4] == ["timber | 25% | 25%", "boards | 25% | 25%", "legs | 25% | 25%"]

    // The columns go by the way that the road runs.
    expect [rates(tab)[0], rates(tab)[4]]
      == if crossing.after == 1 {
        ["Good | Into Rubria | Into Verdany", "tables | 25% | Banned"]
      } else {
        ["Good | Into Verdany | Into Rubria", "tables | Banned | 25%"]
      }
  }

  // A member that bans tables doesn't promise to let them in free.
  for member in ["Verdany", "Rubria"] { tab.click(member) }
  expect tab.texts(css(".exemption")) == ["A table enters Rubria free if the club added 60% of it."]

  for name in ["Verdany", "Rubria"] {
    viewer.pick_country(tab, name)
    for good in Good.all.filter(good => not tab.is_checked("Ban {good.plural}")) {
      expect not tab.texts(css(".rate")).has("Closed")
      tab.click("Ban {good.plural}")
    }
  }

  expect tab.texts(css(".rate")) == List.filled(7, Text("Closed"))
  viewer.click_label(tab, "Closed between Norwick and Spindle")
  expect rates(tab)[1..] == Good.all.map(good => "{good.plural} | Banned | Banned")
  expect tab.count(css(".in-transit")) == 1
}

test "Undo brings back a card that went with its customs house, but not one that a union closed" {
  set_time_limit(4m)
  tab = viewer.open_quietly()
  viewer.click_label(tab, "25% between Norwick and Spindle")
  tab.click("Open roads")
  expect tab.count(css(".inspector")) == 0 and tab.is_visible("Things to try")
  tab.click("Undo")
  expect tab.is_visible("On the road between Norwick and Spindle.")
  tab.click("Unite Verdany and Rubria")
  tab.click("Undo")
  expect tab.count(css(".rate")) == 7 and tab.count(css(".inspector")) == 0
}
