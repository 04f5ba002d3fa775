// What follows from a Policy's claims.
part of policy

// Whatever has been drawn, a road's crossings lead from its first town's country to its last's.
pub proof fn crossings_lead_from_town_to_town(policy: Policy, road: Size) {
  require road < roads.all.size

  spec crossings = policy.law.crossings
  spec first_country = policy.law.owners[roads.all[road].from]
  spec last_country = policy.law.owners[roads.all[road].to]

  claim if crossings.all(crossing => crossing.post.road != road) { first_country == last_country }

  // Each crossing leaves the country that the one before it entered, or else the first town's.
  claim every k, crossing in crossings {
    if crossing.post.road == road {
      crossing.before == (previous_on_road(crossings, k)?.after else first_country)
    }
  } by {
    start = (previous_on_road(crossings, k)?.post.pace else -1) + 1
    same_country_between(policy, road, start, crossing.post.pace)
  }

  // The road's last crossing enters the last town's country.
  claim every k, crossing in crossings {
    if crossing.post.road == road
        and (k + 1 == crossings.size or crossings[k + 1].post.road != road) {
      crossing.after == last_country
    }
  } by {
    same_country_between(policy, road, crossing.post.pace + 1, roads.all[road].paces)
  }

  same_country_between(policy, road, 0, roads.all[road].paces)
}

spec fn previous_on_road(crossings: [Crossing], k: Size) -> Crossing? {
  if 0 < k < crossings.size and crossings[k - 1].post.road == crossings[k].post.road {
    crossings[k - 1]
  } else {
    none
  }
}

proof fn same_country_between(policy: Policy, road: Size, start: Size, end: Size) {
  require road < roads.all.size and start <= end <= roads.all[road].paces
  claim if policy.law.crossings.all(c => c.post.road != road or not (start <= c.post.pace < end)) {
    country_along(policy.atlas, road, start) == country_along(policy.atlas, road, end)
  }

  if start < end { same_country_between(policy, road, start, end - 1) }
}

// This is what a wagon needs of the law, to be charged at every crossing that it was quoted.
pub proof fn law_fits_the_roads(policy: Policy) { claim market.fits(policy.law, roads.all) }
