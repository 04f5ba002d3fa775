import shading { vec2 }
import test_tabs { css, wait }
import ./art/customs_houses
import ./map/towns { Town }
import ./rules/customs { Tariff }
import ./ui/parts { dollars }
import ./viewer
import ./map/lessons { Lesson }

with test_tabs

test "a town lists its offers from the cheapest, and a higher duty reorders them" {
  set_time_limit(3m)
  tab = viewer.open_quietly()
  viewer.tap(tab, Town.kerf.at())
  expect tab.is_visible("Kerf, in Rubria")
  expect tab.texts(css(".offers tbody tr:first-child > *"))
    == ["Firwood", "$9.00", "$6.24", "$2.25", "$17.49"]
  tab.type("Duty at every crossing", "100")
  expect tab.texts(css(".offers tbody tr:first-child > *"))
    == ["Yewdale", "$17.00", "$1.76", "$0.00", "$18.76"]
}

test "a picked customs house follows its rate, and goes with its border, as a country does" {
  var changed = Lesson.one_border.policy()
  crossing = copy changed.law.crossings[0]
  picks: List<Selection> = [:crossing(crossing), :country(0), :country(1), :town(3)]
  changed.set_rate(crossing.post, 80)
  expect picks.filter_map(pick => pick.under(changed))
    == [:crossing(Crossing { ..crossing, rate: 80 }), :country(0), :country(1), :town(3)]
  expect picks.filter_map(pick => pick.under(Policy())) == [:country(0), :town(3)]
}

test "a wagon's marked route runs from the road that it's on to its buyer" {
  economy = viewer.first_world().economy
  expect economy.wagons.any(wagon => wagon.hop.to != wagon.buyer)

  // The world may be paused, so the law may have closed every border since its last tick.
  law = Law { ..viewer.first_law(), tariffs: [[each(Tariff.as_crossing, :banned); 4]; 8] }
  for wagon in economy.wagons {
    hops = Selection.wagon(wagon).route(economy, law)
    expect hops.first() == wagon.hop and hops.last()?.to == wagon.buyer
    for k in 1..hops.size { expect hops[k].from == hops[k - 1].to }
  }
}

test "a wagon's papers give each country's share, and the value before duty" {
  set_time_limit(3m)
  tab = viewer.open_quietly()
  (wagon, place) = viewer.find_wagon(wagon => wagon.item.good == :table and wagon.item.duty > 0)
  viewer.tap(tab, place)
  shares = wagon.item.shares(viewer.first_law().owners)
  expect tab.texts(css(".inspector tbody tr > :nth-child(1)")) == ["Verdany", "Rubria"]
  expect tab.texts(css(".inspector tbody tr > :nth-child(2)")) == shares[..2].map(dollars)
  expect tab.has_text(
    css(".worth"),
    "{dollars(shares.sum())} before duty, and has paid {dollars(wagon.item.duty)}",
  )
}

test "a wagon's papers show a duty that it paid at its buyer's door" {
  set_time_limit(3m)
  tab = viewer.open_quietly()
  (_, place) = viewer.find_wagon(wagon => wagon.buyer == Int(Town.millrace) and wagon.hop.road == 0)
  viewer.draw(tab, [vec2(57.8, 2), vec2(57.8, 30)])
  viewer.tap(tab, place)
  expect tab.texts(css(".worth")) == ["It's worth $9.00 before duty, and has paid $0.00."]
  tab.click("Hurry")
  wait(2s)
  expect tab.texts(css(".worth")) == ["It's worth $9.00 before duty, and has paid $2.25."]
}

test "a customs house can be given its own rate, or have its border removed" {
  set_time_limit(3m)
  tab = viewer.open_quietly()
  post = viewer.first_law().crossings[4].post
  viewer.tap(tab, customs_houses.booth_place(post) - vec2(0, 1.5))
  expect tab.is_visible("On the road between Plankford and Mortise.")
  expect tab.has_text(
    css(".takings"),
    "taken {dollars(viewer.first_world().books.till(post).cents)} from",
  )

  tab.type("Duty at this crossing", "80")
  expect tab.texts(css(".rate")).join(" ") == "25% 25% 25% 25% 80% 25% 25%"

  viewer.click_label(tab, "25% between Norwick and Spindle")
  tab.click("Unite Verdany and Rubria")
  expect tab.count(css(".rate")) == 0
}

test "an island that's united under Rubria is painted red" {
  set_time_limit(3m)
  tab = viewer.open_quietly()
  viewer.draw(tab, [vec2(50, 25), vec2(50, 60)])
  viewer.click_label(tab, "25% between Norwick and Spindle")
  tab.click("Unite Verdany and Rubria")
  viewer.click_label(tab, "25% between Firwood and Millrace")

  // The ground is only painted when a border moves.
  tab.set_gpu_drawing(true)
  tab.click("Unite Azuria and Rubria")
  wait(200ms)
  expect viewer.countries(tab) == ["Rubria"]
  expect viewer.tint_at(tab, 48, 12) == :red
}
