import ./customs { Post, Tariff }
import ./samples
import ./units { Percent }

// There are two ways from town 1 to town 2: straight there, or round by town 3.
const roads = [
  Road { from: 1, to: 0, paces: 10 },
  Road { from: 1, to: 2, paces: 10 },
  Road { from: 1, to: 3, paces: 10 },
  Road { from: 2, to: 3, paces: 10 },
]

type Pace = Int where 0 <= it < 10

fn law_with(posts: [(Pace, Percent)]) -> Law {
  var law = samples.law()
  for road, (pace, rate) in posts {
    (before, after) = (law.owners[roads[road].from], law.owners[roads[road].to])
    law.crossings.push(Crossing { post: Post { road, pace }, before, after, rate })
  }

  law
}

fn route_for(item: Item, law: Law) -> routes.Route {
  routes.cheapest(transport.network(roads, law, item), 0, 2) else panic("the towns are joined")
}

fn set_out(item: Item, law: Law) -> Wagon {
  Wagon { id: 0, item, seller: 0, buyer: 2, hop: route_for(item, law).hops[0] }
}

fn drive(take wagon: Wagon, law: Law) -> Item {
  loop {
    _ = wagon.roll(roads[wagon.hop.road], law)
    if wagon.paces == 10 and wagon.reach_town(roads, law) { return wagon.item }
  }
}

test "an item arrives at exactly the price that was quoted" (
  good: goods.Good,
  outside: u16,
  inside: u16,
  posts: [(Pace, Percent); 4],
) {
  (item, law) = (samples.item(good, [(0, outside), (1, inside)]), law_with(posts))
  expect drive(set_out(item, law), law).price() == item.price() + route_for(item, law).cost
}

test "a wagon pays where the border is, when it travels against the road's direction" {
  law = law_with([(2, 50)])
  var wagon = set_out(samples.item(:legs, [(0, 1000)]), law)
  for _ in 0..7 { expect wagon.roll(roads[0], law) is none }
  expect wagon.roll(roads[0], law)?.verdict == :charged(500)
}

test "a road that three borders cross charges at each, even at its first and last pace" {
  is_forward = each(true, false)
  law = samples.law(crossings: [
    Crossing { post: Post { road: 1, pace: 0 }, before: 1, after: 0, rate: 1 },
    Crossing { post: Post { road: 1, pace: 1 }, before: 0, after: 3, rate: 20 },
    Crossing { post: Post { road: 1, pace: 9 }, before: 3, after: 2, rate: 50 },
  ])

  item = samples.item(:legs, [(1, 1000)])
  hop = transport.network(roads, law, item)[if is_forward { 2 } else { 3 }]
  var wagon = Wagon { id: 0, item, seller: hop.from, buyer: hop.to, hop }, paid = List<Cents>()
  for _ in 0..10 { paid.push(wagon.roll(roads[1], law)?.verdict.cents() else 0) }
  expect (if is_forward { paid } else { paid.reversed() }) == [10, 200, 0, 0, 0, 0, 0, 0, 0, 500]
  expect (hop.duty, wagon.item.duty) == (710, 710)
}

test "a border that's drawn while a wagon is on the road charges it only if it's ahead" {
  var wagon = set_out(samples.item(:legs, [(0, 1000)]), law_with([]))
  for _ in 0..5 { _ = wagon.roll(roads[0], law_with([])) }

  // The wagon goes against the road's direction, so it has passed paces 9 to 5.
  expect drive(wagon, law_with([(4, 50)])).duty == 500
  expect drive(wagon, law_with([(5, 50)])).duty == 0
}

test "a wagon that has set out goes round a new duty, and carriage is the seller's work" {
  wagon = set_out(samples.item(:legs, [(0, 1000)]), law_with([]))
  delivered = drive(wagon, law_with([(5, 0), (5, 50)]))
  expect delivered.duty == 0
  expect delivered.record.last() == Work { town: 0, job: :carriage, cents: 60 }
}

// Takes legs worth $40 from country 0 to country 1, where 2 is in the way and has this tariff. The
// way through 2 is 20 paces long, and the way round it is `detour` paces longer.
fn legs_past(tariff: Tariff, detour: Size) -> Item {
  ways = [
    Road { from: 0, to: 2, paces: 10 },
    Road { from: 1, to: 2, paces: 10 },
    Road { from: 0, to: 1, paces: 20 + detour },
  ]
  var law = samples.law()
  for road, way in ways {
    law.crossings.push(Crossing {
      post: Post { road, pace: 5 },
      before: way.from,
      after: way.to,
      rate: 0,
    })
  }

  law.tariffs[2][Int(goods.Good.legs)] = tariff
  item = samples.item(:legs, [(0, 4000)])
  route = routes.cheapest(transport.open_network(ways, law, item), 0, 1)
    else panic("the towns are joined")
  var wagon = Wagon { id: 0, item, seller: 0, buyer: 1, hop: route.hops[0] }
  loop {
    road = ways[wagon.hop.road]
    _ = wagon.roll(road, law)
    if wagon.paces == road.paces and wagon.reach_town(ways, law) { return wagon.item }
  }
}

test "a wagon pays the tariff of a country that it passes through, unless going round costs less" {
  (through, round) = (legs_past(:rate(50), 1001), legs_past(:rate(50), 999))
  expect (through.value, through.duty) == (4040, 2000)
  expect through.receipts == [0, 0, 2000, 0, 0, 0, 0, 0]
  expect (round.value, round.duty) == (4040 + 1998, 0)
}

test "a wagon goes round a country that bans its load, however far that is" {
  round = legs_past(:banned, 100_000)
  expect (round.value, round.duty) == (4040 + 200_000, 0)
}

// ## A ban that comes after a wagon has set out

test "a wagon goes round a new ban if it can" {
  wagon = set_out(samples.item(:legs, [(0, 1000)]), law_with([]))
  var law = samples.law(crossings: [
    Crossing { post: Post { road: 1, pace: 3 }, before: 1, after: 3, rate: 0 },
    Crossing { post: Post { road: 1, pace: 6 }, before: 3, after: 2, rate: 0 },
  ])
  expect drive(wagon, law).value == 1040
  law.tariffs[3][Int(goods.Good.legs)] = :banned
  expect drive(wagon, law).value == 1060
}

test "a wagon that can't avoid a new ban still arrives, and pays the crossing's rate" {
  wagon = set_out(samples.item(:legs, [(0, 1000)]), law_with([]))
  var law = law_with([(5, 10), (5, 20), (5, 50), (5, 50)])

  // It's already on the road into country 1, and its buyer is in 2.
  law.tariffs[each(1, 2)][Int(goods.Good.legs)] = :banned
  delivered = drive(wagon, law)
  expect delivered.value == 1040 and delivered.receipts[..3] == [0, 100, 200]
}
