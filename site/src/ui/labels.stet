// The words on the map: each country's and town's name, and the rate at each customs house. They're
// buttons, so that a keyboard can reach whatever they label.
import shading { Vec2, vec2 }
import ../camera { Camera }
import ../game
import ../map/nations
import ../map/roads
import ../map/towns { Town }
import ../rules/customs { Crossing, Law }
import ../rules/units { Country }
import ./lettering { Sign }
import ./map_view
import ./parts { InFlagColor }

// These change less often than the policy and the camera do, which spares the search for places.
live borders = game.policy.atlas
live em = lettering.em_at(map_view.viewpoint.scale())
live largest_em = lettering.em_at(Camera { window: map_view.viewpoint.window }.scale())

// A name keeps its place at every zoom.
live names = lettering.country_names(@borders, @largest_em)

live rates = game.policy.law.crossings.map(crossing => rates_text(game.policy.law, crossing))

live signs = List.filled_by(@rates.size, index => Sign {
  post: game.policy.law.crossings[index].post,
  letters: @rates[index].char_count(),
})

live sign_patches = lettering.sign_patches(@signs, @names, @em)

// A name lets the pointer through, so that a border can begin on it. The map asks this of a tap.
pub fn country_named_at(place: Vec2) -> Country? {
  @names.first_where(name => name.patch(@em).holds(place))?.country
}

fn rates_text(law: Law, crossing: Crossing) -> Text {
  (lowest, highest) = law.rate_range(crossing)
  if lowest == highest { "{lowest}%" } else { "{lowest}–{highest}%" }
}

pub view Labels() {
  <Leaders/>
  for name in @names {
    <Label
      class="plain country-name"
      aria-label="{nations.title(name.country)}, on the map"
      at={name.at}
      size={lettering.country_size}
      on.click={game.select(:country(name.country))}
    >
      <InFlagColor country={name.country}>{nations.title(name.country)}</InFlagColor>
    </Label>
  }

  for id, town in Town.all key id {
    <Label class="plain town-name" at={town.at() + vec2(0, 3)} on.click={game.select(:town(id))}>
      {town.title}
    </Label>
  }

  for index, sign in @signs key index {
    <Label
      class="plain rate"
      aria-label="{@rates[index]} between {roads.ends_of(sign.post.road)}"
      at={@sign_patches[index].center}
      on.click={game.select(:crossing(sign.post))}
    >
      {@rates[index]}
    </Label>
  }
}

// A line leads from each rate that has moved aside to its customs house.
view Leaders() {
  <svg class="leaders" aria-hidden="true">
    for index, sign in @signs key index {
      if @sign_patches[index] == sign.home(@em) { continue }
      from = map_view.viewpoint.to_pixel(@sign_patches[index].center)
      to = map_view.viewpoint.to_pixel(sign.roof() + vec2(0, 0.5))
      <line x1={from.x} y1={from.y} x2={to.x} y2={to.y}/>
    }
  </svg>
}

view Label(at: Vec2, size: F32 = 1, children: view(), ...button) {
  pixel = map_view.viewpoint.to_pixel(at)
  height = size * @em * map_view.viewpoint.scale()
  <button style.left="{pixel.x}px" style.top="{pixel.y}px" style.font-size="{height}px" ...>
    children()
  </button>
}
