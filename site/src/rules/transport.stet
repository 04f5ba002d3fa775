// The roads: what it costs to take an item along each, and which of them a ban closes to it.
import ./customs { Law, owed }
import ./goods { Good, Item }
import ./routes { Hop, Lane }
import ./units { Cents, Country, TownId }

const cents_per_pace = 2

pub data Road { from: TownId, to: TownId, paces: Size } where paces > 0

// Each customs house is on one of the roads, and no two share a post.
pub spec fn fits(law: Law, roads: [Road]) -> Bool {
  law.has_distinct_posts() and every crossing in law.crossings {
    roads.get(crossing.post.road) is some(road) and crossing.post.pace < road.paces
  }
}

// ## Costs

// What it would cost to take this item along each road, in each direction.
pub fn network(roads: [Road], law: Law, item: Item) -> List<Hop> {
  claim every hop in result { is_true_hop(hop, roads, law, item) }
  claim every road in 0..roads.size {
    result.any(hop => hop.road == road and hop.is_forward)
      and result.any(hop => hop.road == road and not hop.is_forward)
  }

  var hops = List<Hop>()
  for road, ends in roads {
    carriage = ends.paces * cents_per_pace
    for is_forward in [true, false] {
      (from, to) = if is_forward { (ends.from, ends.to) } else { (ends.to, ends.from) }
      duty = duty_along(law, item, road, is_forward)
      hops.push(Hop { road, is_forward, from, to, carriage, duty })
    }
  }

  hops
}

// The hop joins its road's two towns, and costs the road's carriage and all of its duties.
pub spec fn is_true_hop(hop: Hop, roads: [Road], law: Law, item: Item) -> Bool {
  road = roads.get(hop.road) else return false
  ends = if hop.is_forward { (hop.from, hop.to) } else { (hop.to, hop.from) }
  ends == (road.from, road.to)
    and hop.carriage == road.paces * cents_per_pace
    and hop.duty == all_duties(law, item, hop.road, hop.is_forward)
}

pub spec fn all_duties(law: Law, item: Item, road: Size, is_forward: Bool) -> Int {
  law.crossings.sum(crossing => {
    if crossing.post.road == road { owed(law, item, crossing, is_forward) } else { 0 }
  })
}

fn duty_along(law: Law, item: Item, road: Size, is_forward: Bool) -> Cents {
  claim result == all_duties(law, item, road, is_forward)

  var total: Cents = 0
  for crossing in law.crossings {
    if crossing.post.road != road { continue }
    total += law.assess(item, crossing.entered(is_forward), crossing.rate).cents()
  }

  total
}

// ## Bans

// A lane is closed to a good if it would take that good into a country that bans it.
pub fn closed_lanes(law: Law, good: Good) -> List<Lane> {
  claim every hop: Hop { result.has(hop.lane()) == meets_ban(hop, law, good) }

  // Every quote comes here, and most goods aren't banned anywhere. Without this shortcut, settling
  // a map that has hundreds of customs houses is about 8% more work.
  if law.tariffs.all(tariffs => tariffs[Int(good)] is not :banned) { return [] }

  var lanes = List<Lane>()
  for crossing in law.crossings {
    road = crossing.post.road
    if law.bans(crossing.after, good) { lanes.push(Lane { road, is_forward: true }) }
    if law.bans(crossing.before, good) { lanes.push(Lane { road, is_forward: false }) }
  }

  lanes
}

// Somewhere along its road, the hop enters a country that bans this good.
pub spec fn meets_ban(hop: Hop, law: Law, good: Good) -> Bool {
  any crossing in law.crossings {
    entering = if hop.is_forward { crossing.after } else { crossing.before }
    crossing.post.road == hop.road and law.tariffs[entering][Int(good)] == :banned
  }
}

// The network, less these lanes.
pub fn network_without(closed: [Lane], roads: [Road], law: Law, item: Item) -> List<Hop> {
  claim result == network(roads, law, item).filter(hop => not closed.has(hop.lane()))

  // Usually none is closed, and there's no need to go through the hops.
  var hops = network(roads, law, item)
  if not closed.is_empty() { hops.retain(hop => not closed.has(hop.lane())) }
  hops
}

// The network, less the lanes that are closed to this item.
pub fn open_network(roads: [Road], law: Law, item: Item) -> List<Hop> {
  spec whole = network(roads, law, item)
  claim every hop: Hop {
    result.has(hop) == (whole.has(hop) and not meets_ban(hop, law, item.good))
  }

  // Even the order is the same, which is what settles a tie between two routes.
  claim if every country: Country { not law.bans(country, item.good) } { result == whole }

  network_without(closed_lanes(law, item.good), roads, law, item)
}
