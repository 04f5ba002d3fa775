// What the page shows after a reload.
import shading { vec2 }
import test_tabs { BrowserTab, css, open_tab, wait }
import ../map/nations
import ../map/roads
import ../rules/goods { Good }
import ../viewer

with test_tabs

test "a reload keeps the borders, the rates and the club" {
  set_time_limit(3m)
  tab = viewer.open_quietly()
  viewer.draw(tab, [vec2(50, 25), vec2(50, 60)])
  tab.click("Azuria")
  viewer.click_label(tab, "25% between Norwick and Spindle")
  tab.type("Duty at this crossing", "80")
  tab.click("Close")
  before = viewer.settings(tab)
  tab.reload()
  wait(300ms)
  expect viewer.settings(tab) == before
}

// ## Under bans

fn ban_everything(tab: BrowserTab, countries: Size) {
  wait(1s)
  for country in 0..countries {
    viewer.pick_row(tab, nations.title(country))
    for good in Good.all { tab.click("Ban {good.plural}") }
  }

  tab.click("Close")
}

test "nothing has crossed a closed border, at a reload or a minute after it" {
  set_time_limit(12m)
  tab = viewer.open_quietly()
  tab.set_frame_rate(4)
  ban_everything(tab, 2)
  tab.click("Hurry")
  wait(40s)
  for member in ["Verdany", "Rubria"] { tab.click(member) }
  tab.reload()
  for time in [1s, 1m] {
    wait(time)
    expect tab.texts(css(".rate")) == List.filled(7, Text("Closed"))
    for crossing in viewer.first_law().crossings {
      tab.press_in("Closed between {roads.ends_of(crossing.post.road)}", "enter")
      expect tab.texts(css(".takings"))
        == ["It has taken $0.00 from 0 wagons, and let 0 club tables through free."]
    }

    tab.click("Close")
    expect tab.texts(css(".figures dd"))[2] == "$0"
    expect tab.texts(css(".goals li:not(.met)")).has(Goal.duty_free.title)
  }
}

test "a closed patchwork has sold nothing and taken no duty, from a reload's first frame" {
  set_time_limit(3m)
  tab = open_tab("/")
  tab.set_frame_rate(4)
  tab.click("Patchwork")
  tab.type("Duty at every crossing", "100")
  ban_everything(tab, 6)
  tab.reload()
  always(() => tab.texts(css(".figures dd")) == ["–", "0", "$0"], () => wait(5s))
}
