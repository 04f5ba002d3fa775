// The cheapest way from one town to another.
import ./units { Cents, TownId, town_count }

// A trip along one road in one direction, and what it costs to take a particular item that way.
pub data Hop {
  road: Size,
  is_forward: Bool,
  from: TownId,
  to: TownId,
  carriage: Cents,
  duty: Cents,
}

// One direction of one road.
pub data Lane { road: Size, is_forward: Bool }

pub fn Hop.lane(self) -> Lane { Lane { road: @road, is_forward: @is_forward } }

pub data Route { hops: List<Hop> = [], cost: Cents = 0 }

// The cheapest route that has been found so far to each town.
type Found = [Route?; town_count]

pub spec fn cost_of(way: [Hop]) -> Int { way.sum(hop => hop.carriage + hop.duty) }

// Whether `way` is a chain of the network's hops that leads from one town to the other.
pub spec fn leads(network: [Hop], way: [Hop], from: TownId, to: TownId) -> Bool {
  claim if result and way.first() is some(first) { first.from == from and network.has(first) }
  claim if result {
    every hop in way { network.has(hop) }
  }

  last = way.last() else return from == to
  last.to == to and network.has(last) and leads(network, way[..way.size - 1], from, last.from)
}

pub fn cheapest(network: [Hop], from: TownId, to: TownId) -> Route? {
  claim if result is some(route) {
    leads(network, route.hops, from, to) and route.cost == cost_of(route.hops)
  }

  claim every way: List<Hop> {
    if leads(network, way, from, to) { result is some(route) and route.cost <= cost_of(way) }
  }

  found = search(network, from)
  prove every way: List<Hop> {
    if leads(network, way, from, to) { reaches(found, to, cost_of(way)) }
  } by {
    nothing_is_cheaper(network, found, way, from, to)
  }

  found[to]
}

// Extends the routes that it has, until no hop improves on any of them.
fn search(network: [Hop], from: TownId) -> Found {
  claim are_real(network, result, from) and reaches(result, from, 0)
  claim every hop in network { not improves(result, hop) }

  var found: Found = [none; town_count]
  found[from] = Route {}
  while network.any(hop => improves(found, hop)) {
    for hop in network {
      if improves(found, hop) and found[hop.from] is some(route) {
        found[hop.to] = Route {
          hops: route.hops + [hop],
          cost: route.cost + hop.carriage + hop.duty,
        }
      }
    }
  }

  found
}

fn improves(found: Found, hop: Hop) -> Bool {
  start = found[hop.from] else return false
  best = found[hop.to] else return true
  start.cost + hop.carriage + hop.duty < best.cost
}

spec fn reaches(found: Found, town: TownId, budget: Int) -> Bool {
  found[town] is some(route) and route.cost <= budget
}

spec fn are_real(network: [Hop], found: Found, from: TownId) -> Bool {
  every town: TownId {
    if found[town] is some(route) {
      leads(network, route.hops, from, town) and route.cost == cost_of(route.hops)
    }
  }
}

proof fn nothing_is_cheaper(network: [Hop], found: Found, way: [Hop], from: TownId, to: TownId) {
  require reaches(found, from, 0)
  require every hop in network { not improves(found, hop) }
  claim if leads(network, way, from, to) { reaches(found, to, cost_of(way)) }

  if way.last() is some(last) {
    nothing_is_cheaper(network, found, way[..way.size - 1], from, last.from)
  }
}
