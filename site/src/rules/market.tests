import ./customs { Crossing, Post }
import ./samples
import ./units { Percent }
import ./workshop { Stock }

// The buyer is town 2. Town 0 is 100 cents of carriage away from it, and town 1 is 200.
const roads = [Road { from: 0, to: 2, paces: 50 }, Road { from: 2, to: 1, paces: 100 }]

fn law_with(rate: Percent) -> Law {
  samples.law(crossings: [
    Crossing { post: Post { road: 0, pace: 9 }, before: 0, after: 2, rate },
    Crossing { post: Post { road: 1, pace: 9 }, before: 2, after: 1, rate },
  ])
}

fn chosen(law: Law, good: Good, stock: [(TownId, Cents)]) -> (TownId, Cents)? {
  var shops = [Workshop { trade: :joinery, wage: 0 }; town_count]
  for (town, cents) in stock {
    shops[town].shelf.push(Stock { item: samples.item(good, [(town, cents)]), made_at: 0 })
  }

  inquiry = Inquiry { buyer: 2, good, roads, law }
  inquiry.choose(shops).map(offer => (offer.seller, offer.delivered()))
}

test "a nearer supplier wins if carriage outweighs its higher price" {
  expect chosen(law_with(0), :legs, [(0, 1099), (1, 1000)]) == (0, 1199)
  expect chosen(law_with(0), :legs, [(0, 1101), (1, 1000)]) == (1, 1200)
}

test "a tie goes to the town that's listed first" {
  expect chosen(law_with(0), :legs, [(1, 1000), (0, 1100)]) == (0, 1200)
}

test "a duty diverts tables to a dearer maker in the club, but not legs" {
  stock: List<(TownId, Cents)> = [(0, 1000), (1, 1100)]
  expect chosen(law_with(0), :table, stock) == (0, 1100)
  expect chosen(law_with(30), :table, stock) == (1, 1300)
  expect chosen(law_with(30), :legs, stock) == (0, 1400)
}

test "a cheap item is found behind a dear one on the same shelf" {
  expect chosen(law_with(0), :legs, [(0, 5000), (0, 900), (1, 1000)]) == (0, 1000)
}

test "nothing is chosen if nothing can be delivered" {
  expect chosen(law_with(0), :legs, []) is none
  expect chosen(law_with(0), :legs, [(7, 1000)]) is none
}

test "a buyer's own tariff turns it to a dearer supplier, and the seller's tariff doesn't" {
  stock: List<(TownId, Cents)> = [(0, 1000), (1, 1100)]
  var law = law_with(0)
  _ = law.crossings.pop()
  law.tariffs[0][Int(Good.legs)] = :rate(100)
  expect chosen(law, :legs, stock) == (0, 1100)
  law.tariffs[2][Int(Good.legs)] = :rate(30)
  expect chosen(law, :legs, stock) == (1, 1300)
  expect chosen(law, :boards, stock) == (0, 1100)
}

test "a buyer's ban keeps out that good alone, and the seller's ban doesn't keep it in" {
  stock: List<(TownId, Cents)> = [(0, 1000), (1, 1100)]
  var law = law_with(0)
  law.tariffs[0][Int(Good.legs)] = :banned
  expect chosen(law, :legs, stock) == (0, 1100)
  law.tariffs[2][Int(Good.legs)] = :banned
  expect chosen(law, :legs, stock) is none
  expect chosen(law, :boards, stock) == (0, 1100)
}

test "a ban covers the club's tables" {
  var law = law_with(30)
  expect chosen(law, :table, [(1, 1100)]) == (1, 1300)
  law.tariffs[2][Int(Good.table)] = :banned
  expect chosen(law, :table, [(1, 1100)]) is none
}

test "a banned good is still sold inside the country, but not by a road that leaves it and returns" {
  var law = samples.law()
  law.owners = [0; town_count]
  law.tariffs[0][Int(Good.legs)] = :banned
  stock: List<(TownId, Cents)> = [(0, 1000), (1, 5000)]
  expect chosen(law, :legs, stock) == (0, 1100)
  law.crossings = [
    Crossing { post: Post { road: 0, pace: 9 }, before: 0, after: 3, rate: 0 },
    Crossing { post: Post { road: 0, pace: 20 }, before: 3, after: 0, rate: 0 },
  ]
  expect chosen(law, :legs, stock) == (1, 5200)
}
