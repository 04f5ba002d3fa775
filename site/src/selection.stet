// The things on the map that can be picked for a closer look.
import ./map/policy { Policy }
import ./rules/customs { Crossing, Law }
import ./rules/economy { Economy }
import ./rules/routes { Hop }
import ./rules/units { Country, TownId }
import ./rules/wagon { Wagon }

// A wagon is kept as it was last seen, so that its papers can still be read after it has arrived.
// A customs house is kept as it was when it was picked, and `under` finds it as it is now.
pub type Selection = country(Country) | town(TownId) | crossing(Crossing) | wagon(Wagon)

// The same thing as it stands under this policy, or none if it has gone with a change of borders.
pub fn Selection.under(self, policy: Policy) -> Selection? {
  match self {
    :country(country) => if policy.law.owners.has(country) { self } else { none }
    :crossing(seen) => :crossing(try policy.crossing_at(seen.post))
    :town(_) | :wagon(_) => self
  }
}

// The route that a town's next order would come by, or the rest of a wagon's journey.
pub fn Selection.route(self, economy: Economy, law: Law) -> List<Hop> {
  match self {
    :town(id) => economy.offers_to(id, law).first()?.route.hops else []
    :country(_) | :crossing(_) => []
    :wagon(seen) => {
      wagon = economy.find_wagon(seen.id) else return []
      [wagon.hop] + wagon.hops_ahead(economy.roads, law)
    }
  }
}
