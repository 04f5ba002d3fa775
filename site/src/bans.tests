// What a ban does to the real island's offers and loads.
import ./map/lessons { Lesson }
import ./map/policy { Policy }
import ./map/roads
import ./map/towns { Town }
import ./rules/customs { Law, Tariff, Tariffs }
import ./rules/economy { Economy }
import ./rules/units { most_countries, ticks_per_second }
import ./viewer

test "however long Verdany bans tables, Westhaven is never offered Rubria's" {
  set_time_limit(120s)
  var policy = Lesson.one_border.policy(), world = viewer.first_world(), offered = Set<Int>()
  policy.set_tariff(0, :table, :banned)
  for _ in 0..240 {
    for offer in world.economy.offers_to(Int(Town.westhaven), policy.law) {
      offered.add(offer.seller)
    }

    world.advance(policy.law, 0.5)
  }

  expect offered == Set.of([Int(Town.dovetail)])
}

test "Plankford's boards go round Rosany's ban to Whittle, by Southgate and Kerf" {
  var policy = Lesson.patchwork.policy()
  policy.set_every_rate(0)
  (tariff, stops, carriage) = each(
    (Tariff.as_crossing, "Mortise Whittle", 346),
    (Tariff.banned, "Southgate Kerf Whittle", 510),
  )
  policy.set_tariff(5, :boards, tariff)
  var world = viewer.first_world()
  while world.economy.shops[Int(Town.plankford)].shelf.is_empty() {
    world.advance(viewer.first_law(), 0.05)
  }

  offer = world.economy.offers_to(Int(Town.whittle), policy.law)
      .first_where(offer => offer.seller == Int(Town.plankford))
    else panic("Plankford has boards")
  expect offer.route.hops.map(hop => Text(towns.named(hop.to).title)).join(" ") == stops
  expect offer.route.cost == carriage
}

test "every load that's on the road when bans come still arrives" (
  lesson: Lesson,
  tariffs: [Tariffs; most_countries],
) {
  set_time_limit(120s)
  law = Law { ..lesson.policy().law, tariffs }
  var economy = Economy(roads.all, towns.workshops(), 7)
  for _ in 0..30 * ticks_per_second { _ = economy.tick(Policy().law) }
  var awaited = economy.wagons.map(wagon => wagon.id)
  expect awaited.size > 10
  while not awaited.is_empty() {
    for event in economy.tick(law) {
      if event is :arrived(wagon) { awaited.retain(id => id != wagon.id) }
    }

    expect economy.now < 180 * ticks_per_second
  }
}
