import ./customs { Crossing, Post }
import ./samples

// Town 2 is between towns 0 and 1, and each is in a country of its own.
const roads = [Road { from: 0, to: 2, paces: 50 }, Road { from: 2, to: 1, paces: 100 }]

fn two_borders() -> Law {
  samples.law(crossings: [
    Crossing { post: Post { road: 0, pace: 9 }, before: 0, after: 2, rate: 30 },
    Crossing { post: Post { road: 1, pace: 9 }, before: 2, after: 1, rate: 30 },
  ])
}

test "it's the country that a wagon enters that decides the duty" {
  hops = network(roads, two_borders(), samples.item(:table, [(2, 1000)]))
  expect hops.map(hop => (hop.from, hop.to, hop.duty))
    == [(0, 2, 0), (2, 0, 300), (2, 1, 0), (1, 2, 0)]
}

test "a ban closes the lanes into its country, to its own good alone" {
  var law = two_borders()
  law.tariffs[2][Int(Good.legs)] = :banned
  expect closed_lanes(law, :legs)
    == [Lane { road: 0, is_forward: true }, Lane { road: 1, is_forward: false }]
  expect closed_lanes(law, :boards) == []
  expect open_network(roads, law, samples.item(:legs, [(0, 1000)])).map(hop => (hop.from, hop.to))
    == [(2, 0), (2, 1)]
}
