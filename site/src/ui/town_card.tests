import test_tabs { BrowserTab, css, wait }
import ../map/lessons { Lesson }
import ../rules/customs { Tariff }
import ../viewer

fn suppliers(tab: BrowserTab, town: Town) -> List<Text> {
  tab.press_in(town.title, "enter")
  tab.texts(css(".offers tbody tr > :first-child"))
}

test "a ban on tables cuts Westhaven off from Rubria's, and lets Verdany's out" with test_tabs {
  set_time_limit(4m)
  tab = viewer.open_quietly()
  tab.click("One border")
  viewer.ban(tab, "Verdany", :table)
  expect suppliers(tab, :westhaven) == ["Dovetail"]
  expect suppliers(tab, :eastmart).sorted() == ["Dovetail", "Mortise", "Tenon"]
}

test "however long that ban lasts, Westhaven is never offered Rubria's tables" {
  set_time_limit(120s)
  var policy = Lesson.one_border.policy(), world = viewer.first_world(), offered = Set<Int>()
  policy.set_tariff(0, :table, :banned)
  for _ in 0..240 {
    for offer in world.economy.offers_to(Int(Town.westhaven), policy.law) {
      offered.add(offer.seller)
    }

    world.advance(policy.law, 0.5)
  }

  expect offered == Set.of([Int(Town.dovetail)])
}

test "Plankford's boards go round Rosany's ban to Whittle, by Southgate and Kerf" {
  var policy = Lesson.patchwork.policy()
  policy.set_every_rate(0)
  (tariff, stops, carriage) = each(
    (Tariff.as_crossing, "Mortise Whittle", 346),
    (Tariff.banned, "Southgate Kerf Whittle", 510),
  )
  policy.set_tariff(5, :boards, tariff)
  var world = viewer.first_world()
  while world.economy.shops[Int(Town.plankford)].shelf.is_empty() {
    world.advance(viewer.first_law(), 0.05)
  }

  offer = world.economy.offers_to(Int(Town.whittle), policy.law)
      .first_where(offer => offer.seller == Int(Town.plankford))
    else panic("Plankford has boards")
  expect offer.route.hops.map(hop => Text(towns.named(hop.to).title)).join(" ") == stops
  expect offer.route.cost == carriage
}

test "a town that's cut off says that a ban keeps the good out, until Undo" with test_tabs {
  set_time_limit(4m)
  tab = viewer.open_quietly()
  tab.click("A club")
  viewer.ban(tab, "Azuria", :table)
  expect suppliers(tab, :southgate) == []
  expect tab.is_visible("A ban keeps tables out.") and not tab.screen().contains("sold out")
  tab.click("Undo")
  expect tab.count(css(".offers tbody tr")) == 3 and not tab.screen().contains("A ban")
}

test "a town is sold out, and not cut off, once nobody has the good in stock" with test_tabs {
  set_time_limit(4m)
  tab = viewer.open_quietly()
  tab.click("Open roads")
  viewer.ban(tab, "Verdany", :legs)
  for town in [Town.dovetail, :tenon, :mortise] { viewer.ring(tab, town) }
  tab.press_in("Dovetail", "enter")
  expect tab.is_visible("A ban keeps legs out.")

  // No joinery can get legs, so the last tables are soon gone.
  tab.set_frame_rate(4)
  tab.click("Hurry")
  wait(15s)
  tab.press_in("Westhaven", "enter")
  expect tab.is_visible("Everyone is sold out.") and not tab.screen().contains("A ban")
}
