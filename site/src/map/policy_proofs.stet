// What follows from a Policy's claims.
part of policy

// Whatever has been drawn, a road's crossings lead from its first town's country to its last's.
pub proof fn crossings_lead_from_town_to_town(policy: Policy, road: Size) {
  require road < roads.all.size

  spec crossings = policy.law.crossings
  spec first_country = policy.law.owners[roads.all[road].from]
  spec last_country = policy.law.owners[roads.all[road].to]

  claim if crossings.all(crossing => crossing.post.road != road) { first_country == last_country }

  // Each crossing leaves the country that the one before it entered, or else the first town's.
  claim every k, crossing in crossings {
    if crossing.post.road == road {
      crossing.before == (previous_on_road(crossings, k)?.after else first_country)
    }
  } by {
    start = (previous_on_road(crossings, k)?.post.pace else -1) + 1
    same_country_between(policy, road, start, crossing.post.pace)
  }

  // The road's last crossing enters the last town's country.
  claim every k, crossing in crossings {
    if crossing.post.road == road
        and (k + 1 == crossings.size or crossings[k + 1].post.road != road) {
      crossing.after == last_country
    }
  } by {
    same_country_between(policy, road, crossing.post.pace + 1, roads.all[road].paces)
  }

  same_country_between(policy, road, 0, roads.all[road].paces)
}

spec fn previous_on_road(crossings: [Crossing], k: Size) -> Crossing? {
  if 0 < k < crossings.size and crossings[k - 1].post.road == crossings[k].post.road {
    crossings[k - 1]
  } else {
    none
  }
}

proof fn same_country_between(policy: Policy, road: Size, start: Size, end: Size) {
  require road < roads.all.size and start <= end <= roads.all[road].paces
  claim if policy.law.crossings.all(c => c.post.road != road or not (start <= c.post.pace < end)) {
    country_along(policy.atlas, road, start) == country_along(policy.atlas, road, end)
  }

  if start < end { same_country_between(policy, road, start, end - 1) }
}

// This is what a wagon needs of the law, to be charged at every crossing that it was quoted.
pub proof fn law_fits_the_roads(policy: Policy) { claim transport.fits(policy.law, roads.all) }

// A ban goes by the customs houses. This says that they leave no gap: on a road that's open to a
// good, no pace takes a wagon from outside a country that bans it to inside.
pub proof fn an_open_road_enters_no_ban(policy: Policy, hop: Hop, good: Good, pace: Size) {
  require hop.road < roads.all.size and pace < roads.all[hop.road].paces
  require not transport.meets_ban(hop, policy.law, good)

  spec near = country_along(policy.atlas, hop.road, pace)
  spec far = country_along(policy.atlas, hop.road, pace + 1)
  claim near == far or not policy.law.bans(if hop.is_forward { far } else { near }, good)
}

// Whatever the route, a country that bans a good is only supplied with it by its own towns.
pub proof fn a_ban_stops_imports(policy: Policy, item: Item, way: [Hop], from: TownId, to: TownId) {
  require leads(transport.open_network(roads.all, policy.law, item), way, from, to)
  require policy.law.bans(policy.law.owners[to], item.good)
  claim policy.law.owners[from] == policy.law.owners[to]

  if way.last() is some(last) {
    began_inside(policy, last, item.good, roads.all[last.road].paces)
    a_ban_stops_imports(policy, item, way[..way.size - 1], from, last.from)
  }
}

// If a wagon on an open road is under a ban after this many paces, it began in that country.
proof fn began_inside(policy: Policy, hop: Hop, good: Good, gone: Size) {
  require hop.road < roads.all.size and gone <= roads.all[hop.road].paces
  require not transport.meets_ban(hop, policy.law, good)

  spec length = roads.all[hop.road].paces
  spec start = country_along(policy.atlas, hop.road, if hop.is_forward { 0 } else { length })
  spec here =
    country_along(policy.atlas, hop.road, if hop.is_forward { gone } else { length - gone })
  claim if policy.law.bans(here, good) { here == start }

  if gone > 0 {
    an_open_road_enters_no_ban(
      policy,
      hop,
      good,
      if hop.is_forward { gone - 1 } else { length - gone },
    )
    began_inside(policy, hop, good, gone - 1)
  }
}
