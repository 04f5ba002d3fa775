import test_tabs { BrowserTab, css, wait }
import ../viewer

with test_tabs

test "a town lists its offers from the cheapest, and a higher duty reorders them" {
  set_time_limit(3m)
  tab = viewer.open_quietly()
  viewer.tap(tab, Town.kerf.at())
  expect tab.is_visible("Kerf, in Rubria")
  expect tab.texts(css(".offers tbody tr:first-child > *"))
    == ["Firwood", "$9.00", "$6.24", "$2.25", "$17.49"]
  tab.type("Duty at every crossing", "100")
  expect tab.texts(css(".offers tbody tr:first-child > *"))
    == ["Yewdale", "$17.00", "$1.76", "$0.00", "$18.76"]
}

test "a town's offers count its country's tariff" {
  set_time_limit(3m)
  tab = viewer.open_quietly()
  viewer.pick_country(tab, "Rubria")
  tab.type("Tariff on timber", "30")
  viewer.tap(tab, Town.kerf.at())
  expect tab.texts(css(".offers tbody tr:first-child > *"))
    == ["Firwood", "$9.00", "$6.24", "$2.70", "$17.94"]
}

// ## Bans

fn suppliers(tab: BrowserTab, town: Town) -> List<Text> {
  tab.press_in(town.title, "enter")
  tab.texts(css(".offers tbody tr > :first-child"))
}

test "a ban on tables cuts Westhaven off from Rubria's, and lets Verdany's out" {
  set_time_limit(4m)
  tab = viewer.open_quietly()
  tab.click("One border")
  viewer.ban(tab, "Verdany", :table)
  expect suppliers(tab, :westhaven) == ["Dovetail"]
  expect suppliers(tab, :eastmart).sorted() == ["Dovetail", "Mortise", "Tenon"]
}

test "a town that's cut off says that a ban keeps the good out, until Undo" {
  set_time_limit(4m)
  tab = viewer.open_quietly()
  tab.click("A club")
  viewer.ban(tab, "Azuria", :table)
  expect suppliers(tab, :southgate) == []
  expect tab.is_visible("A ban keeps tables out.") and not tab.screen().contains("sold out")
  tab.click("Undo")
  expect tab.count(css(".offers tbody tr")) == 3 and not tab.screen().contains("A ban")
}

test "a town is sold out, and not cut off, once nobody has the good in stock" {
  set_time_limit(4m)
  tab = viewer.open_quietly()
  tab.click("Open roads")
  viewer.ban(tab, "Verdany", :legs)
  for town in [Town.dovetail, :tenon, :mortise] { viewer.ring(tab, town) }
  tab.press_in("Dovetail", "enter")
  expect tab.is_visible("A ban keeps legs out.")

  // No joinery can get legs, so the last tables are soon gone.
  tab.set_frame_rate(4)
  tab.click("Hurry")
  wait(15s)
  tab.press_in("Westhaven", "enter")
  expect tab.is_visible("Everyone is sold out.") and not tab.screen().contains("A ban")
}
