// The words on the map: each town's name, and the rate at each customs house. They're buttons, so
// that a keyboard can reach whatever they label.
import shading { Vec2, vec2 }
import ../art/customs_houses
import ../game
import ../map/roads
import ../map/towns { Town }
import ./map_view

pub view Labels() {
  for id, town in Town.all key id {
    <Label class="plain town-name" at={town.at() + vec2(0, 3)} on.click={game.select(:town(id))}>
      {town.title}
    </Label>
  }

  for index, crossing in game.policy.law.crossings key index {
    <Label
      class="plain rate"
      aria-label="{crossing.rate}% between {roads.ends_of(crossing.post.road)}"
      at={customs_houses.booth_place(crossing.post) - vec2(0, 3.2)}
      on.click={game.select(:crossing(crossing.post))}
    >
      "{crossing.rate}%"
    </Label>
  }
}

view Label(at: Vec2, children: view(), ...button) {
  pixel = map_view.viewpoint.to_pixel(at)
  size = (map_view.viewpoint.scale() * 1.8).clamp(7, 15)
  <button style.left="{pixel.x}px" style.top="{pixel.y}px" style.font-size="{size}px" ...>
    children()
  </button>
}
