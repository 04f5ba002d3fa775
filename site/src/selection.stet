// The things on the map that can be picked for a closer look.
import shading { Vec2, vec2 }
import ./art/customs_houses
import ./art/wagons
import ./map/towns { Town }
import ./rules/customs { Law, Post }
import ./rules/economy { Economy }
import ./rules/routes { Hop }
import ./rules/units { Country, TownId }
import ./rules/wagon { Wagon }
import ./world { World }

// A wagon is kept as it was last seen, so that its papers can still be read after it has arrived.
pub type Selection = country(Country) | town(TownId) | crossing(Post) | wagon(Wagon)

const reach = 5

// The nearest thing to a place, if any is within reach.
pub fn pick(world: World, law: Law, at: Vec2) -> Selection? {
  var choices = List<(Vec2, Selection)>()
  for id, town in Town.all { choices.push((town.at(), :town(id))) }
  for wagon in world.economy.wagons {
    pose = wagons.pose(world, wagon)
    if pose.opacity > 0.9 { choices.push((pose.at, :wagon(wagon))) }
  }

  for crossing in law.crossings {
    choices.push((customs_houses.booth_place(crossing.post), :crossing(crossing.post)))
  }

  // Each of those places is at the foot of a drawing, and people aim for its middle.
  foot = at + vec2(0, 1.5)
  (place, nearest) = try choices.min_by(choice => (choice.0 - foot).length())
  if (place - foot).length() < reach { nearest } else { none }
}

// The route that a town's next order would come by, or the rest of a wagon's journey.
pub fn Selection.route(self, economy: Economy, law: Law) -> List<Hop> {
  match self {
    :town(id) => economy.offers_to(id, law).first()?.route.hops else []
    :country(_) | :crossing(_) => []
    :wagon(seen) => {
      wagon = economy.find_wagon(seen.id) else return []
      [wagon.hop] + wagon.hops_ahead(economy.roads, law)
    }
  }
}
