import ./map/lessons { Lesson }
import ./map/policy { Policy }
import ./map/towns { Town }
import ./rules/books { Till }
import ./rules/customs { Crossing, Post, Tariffs }
import ./rules/goods { Item }
import ./rules/units { Percent, most_countries }
import ./rules/wagon { Inspection }

fn fortune_of(world: World, town: Town) -> F32 { world.fortune[Int(town)] }

test "a high duty moves joinery to the west and makes tables dearer, until the border goes" {
  set_time_limit(120s)
  var walled = Lesson.one_border.policy(), world = World(Policy().law)
  walled.set_every_rate(60)
  expect fortune_of(world, :dovetail) < 0.25
  expect world.books.figures().table_price is some(price) and price < 7200

  world.advance(walled.law, 90.0)
  expect fortune_of(world, :dovetail) > 0.75
  expect (world.books.figures().table_price else 0) > 7800

  world.advance(Policy().law, 120.0)
  expect fortune_of(world, :dovetail) < 0.25
  expect world.books.figures().table_price is some(price) and price < 7200
}

fn items_in(economy: Economy) -> List<Item> {
  economy.wagons.map(wagon => wagon.item)
    + economy.shops.flat_map(shop => shop.yard + shop.shelf.map(stock => stock.item))
}

test "while the law keeps changing, every cent that customs takes is in some item's price" {
  set_time_limit(120s)
  var economy = Economy(roads.all, towns.workshops(), 7), taken = 0, used_up = 0
  changes: List<(Lesson, Percent)> = [
    (:patchwork, 10), (:the_club, 100), (:open_roads, 0), (:the_club, 25),
  ]
  for (lesson, rate) in changes {
    var policy = lesson.policy()
    policy.set_every_rate(rate)
    for _ in 0..25 * ticks_per_second {
      for event in economy.tick(policy.law) {
        match event {
          :inspected(seen) => taken += seen.verdict.cents()
          :table_sold(_, item) | :cleared_out(item) => used_up += item.duty
          :ordered(_, _) | :arrived(_) | :priced_out(_) => {}
        }
      }
    }

    expect taken == used_up + items_in(economy).sum(item => item.duty)
  }

  expect used_up > 0
}

test "the world trades under the whole of the law, and each till holds what its wagons paid" {
  set_time_limit(120s)
  var club = Lesson.the_club.policy(), world = World(Policy().law), twin = copy world.economy
  club.set_threshold(each(30, 90))
  world.advance(club.law, 60.0)

  var seen = List<Inspection>()
  for _ in 0..60 * ticks_per_second {
    for event in twin.tick(club.law) {
      if event is :inspected(it) { seen.push(it) }
    }
  }

  expect world.economy.wagons == twin.wagons and seen.size > 30
  for crossing in club.law.crossings {
    verdicts = seen.filter(it => it.crossing == crossing).map(it => it.verdict)
    expect world.books.till(crossing.post) == Till {
      cents: verdicts.sum(verdict => verdict.cents()),
      charged: verdicts.count(verdict => verdict is :charged(_)),
      exempted: verdicts.count(verdict => verdict is :exempt),
    }
  }
}

test "a border that's removed takes its coins with it, even while the world is paused" {
  law = Lesson.one_border.policy().law
  var world = World(law)
  expect law.crossings.any(crossing => world.books.till(crossing.post).cents > 0)
  world.advance(Policy().law, 0.0)
  expect law.crossings.all(crossing => world.books.till(crossing.post) == Till {})
}

test "however long a frame is, a wagon is last seen with every duty that it paid" {
  set_time_limit(120s)
  (first, frame) = (World(Policy().law), each(0.05, 0.35, 1.0))
  last_hops = first.economy.wagons.filter(wagon => wagon.hop.to == wagon.buyer)
  expect last_hops.size > 10
  for from_end in [1, 2, 7, 19] {
    var law = copy Policy().law, world = copy first, papers = copy last_hops
    for road, ends in roads.all {
      for pace in [from_end - 1, ends.paces - from_end] {
        law.crossings.push(Crossing { post: Post { road, pace }, before: 0, after: 1, rate: 50 })
      }
    }

    while papers.any(seen => world.economy.find_wagon(seen.id) is not none) {
      world.advance(law, frame)
      for edit seen in papers { seen = world.latest_of(seen.id) else continue }
    }

    for k, was in last_hops {
      houses = [from_end - 1, roads.all[was.hop.road].paces - from_end].count(at => at >= was.paces)
      expect papers[k].item.duty == houses * (was.item.value / 2)
      expect papers[k].item.record == was.item.record
    }
  }
}

test "a world that begins with its border closed has no crossings, and trade resumes after" {
  set_time_limit(120s)
  open = Lesson.one_border.policy().law
  closed = Law { ..open, tariffs: [[:banned; 4]; most_countries] }
  var world = World(closed)
  expect world.books.figures().crossings == 0
  world.advance(closed, 40.0)
  expect world.books.figures().crossings == 0 and world.books.figures().tables > 50
  world.advance(open, 60.0)
  expect world.books.figures().crossings > 12
}

// The towns that a good can be taken to from this one, without entering a country that bans it.
fn towns_in_reach(start: TownId, good: Good, law: Law) -> Set<TownId> {
  var reached = Set.of([start])
  for _ in 0..town_count {
    for index, road in roads.all {
      houses = law.crossings.filter(crossing => crossing.post.road == index)
      if reached.has(road.from) and houses.all(house => not law.bans(house.after, good)) {
        reached.add(road.to)
      }

      if reached.has(road.to) and houses.all(house => not law.bans(house.before, good)) {
        reached.add(road.from)
      }
    }
  }

  reached
}

// The item is in this town, and each of its parts was in the town that next worked on it.
fn expect_lawful(item: Item, town: TownId, law: Law) {
  makers = item.record.filter(work => work.job is :making(_)).map(work => work.town)
  for stage, maker in makers {
    expect towns_in_reach(maker, Good.all[stage], law).has(makers.get(stage + 1) else town)
  }
}

test "whatever is banned, a world opens with no wagon, stock, sale or duty that passed a ban" (
  lesson: Lesson,
  tariffs: [Tariffs; most_countries],
) {
  set_time_limit(120s)
  law = Law { ..lesson.policy().law, tariffs }
  world = World(law)
  for wagon in world.economy.wagons { expect_lawful(wagon.item, wagon.hop.to, law) }
  for town, shop in world.economy.shops {
    for item in shop.yard + shop.shelf.map(stock => stock.item) { expect_lawful(item, town, law) }
  }

  for entry in world.books.recent {
    if entry.event is :table_sold(town, item) { expect_lawful(item, town, law) }
  }

  for seen in world.books.inspections() {
    expect Good.all.any(good => not law.bans(seen.crossing.entered(seen.is_forward), good))
  }
}

test "with no ban, a world's history is free trade, and it opens with wagons and coins" {
  set_time_limit(120s)
  law = each(Lesson.one_border, :the_club, :patchwork).policy().law
  var twin = Economy(roads.all, towns.workshops(), shoppers_seed)
  for _ in 0..100 * ticks_per_second { _ = twin.tick(Policy().law) }
  for _ in 0..30 * ticks_per_second { _ = twin.tick(law) }
  world = World(law)
  expect world.economy.wagons == twin.wagons and twin.wagons.size > 20
  expect law.crossings.any(crossing => world.books.till(crossing.post).cents > 0)
}

test "a ban brings no duty or exemption into a world's history" {
  set_time_limit(120s)
  var policy = Lesson.the_club.policy()
  policy.set_tariff(0, :timber, :banned)
  policy.set_tariff(1, :boards, :rate(40))
  world = World(policy.law)

  // The books' recent entries cover just the 30 seconds under the whole law.
  seen = world.books.inspections()
  tills = policy.law.crossings.map(crossing => world.books.till(crossing.post))
  expect tills.sum(till => till.cents) == seen.sum(it => it.verdict.cents()) > 0
  expect tills.sum(till => till.exempted) == seen.count(it => it.verdict is :exempt) > 0
}
