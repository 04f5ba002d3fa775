// The words on the map: each country's and town's name, and the rate at each customs house. They're
// buttons, so that a keyboard can reach whatever they label.
import shading { Vec2, vec2 }
import ../art/customs_houses
import ../camera { Camera }
import ../game
import ../map/nations
import ../map/roads
import ../map/towns { Town }
import ../rules/customs { Crossing, Law }
import ../rules/units { Country }
import ./lettering
import ./map_view
import ./parts { InFlagColor }

// These change less often than the policy and the camera do, which spares the search for places.
live borders = game.policy.atlas
live em = lettering.em_at(map_view.viewpoint.scale())
live largest_em = lettering.em_at(Camera { window: map_view.viewpoint.window }.scale())

// A name keeps its place at every zoom.
live names = lettering.country_names(@borders, @largest_em)

// A name lets the pointer through, so that a border can begin on it. The map asks this of a tap.
pub fn country_named_at(place: Vec2) -> Country? {
  @names.first_where(name => name.patch(@em).holds(place))?.country
}

fn rates_text(law: Law, crossing: Crossing) -> Text {
  (lowest, highest) = law.rate_range(crossing)
  if lowest == highest { "{lowest}%" } else { "{lowest}–{highest}%" }
}

pub view Labels() {
  for name in @names {
    <Label
      class="plain country-name"
      aria-label="{nations.title(name.country)}, on the map"
      at={name.at}
      size={lettering.country_size}
      on.click={game.select(:country(name.country))}
    >
      <InFlagColor country={name.country}>{nations.title(name.country)}</InFlagColor>
    </Label>
  }

  for id, town in Town.all key id {
    <Label class="plain town-name" at={town.at() + vec2(0, 3)} on.click={game.select(:town(id))}>
      {town.title}
    </Label>
  }

  for index, crossing in game.policy.law.crossings key index {
    rates = rates_text(game.policy.law, crossing)
    <Label
      class="plain rate"
      aria-label="{rates} between {roads.ends_of(crossing.post.road)}"
      at={customs_houses.booth_place(crossing.post) - vec2(0, 3.2)}
      on.click={game.select(:crossing(crossing.post))}
    >
      {rates}
    </Label>
  }
}

view Label(at: Vec2, size: F32 = 1, children: view(), ...button) {
  pixel = map_view.viewpoint.to_pixel(at)
  height = size * @em * map_view.viewpoint.scale()
  <button style.left="{pixel.x}px" style.top="{pixel.y}px" style.font-size="{height}px" ...>
    children()
  </button>
}
