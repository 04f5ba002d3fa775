// The words on the map: each town's name, and the rate at each customs house.
import shading { Vec2, vec2 }
import ../art/customs_houses
import ../game
import ../map/towns { Town }
import ./map_view

pub view Labels() {
  for town in Town.all {
    <Label class="town-name" at={town.at() + vec2(0, 3)}>{town.title}</Label>
  }
  for index, crossing in game.policy.law.crossings key index {
    <Label class="rate" at={customs_houses.booth_place(crossing.post) - vec2(0, 3.2)}>"{crossing.rate}%"</Label>
  }
}

view Label(at: Vec2, children: view(), ...span) {
  pixel = map_view.viewpoint.to_pixel(at)
  size = (map_view.viewpoint.scale() * 1.8).clamp(7, 15)
  <span style.left="{pixel.x}px" style.top="{pixel.y}px" style.font-size="{size}px" ...>children()</span>
}
