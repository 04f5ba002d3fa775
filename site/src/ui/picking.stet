// What a tap on the map picks, or Enter with the pen there.
import page
import shading { Vec2, vec2 }
import ../art/customs_houses
import ../art/wagons
import ../game/clock
import ../game/decisions
import ../game/inspector
import ../map/towns { Town }
import ../rules/customs { Law }
import ../selection { Selection }
import ../world { World }
import ./labels
import ./viewport

const reach = 5

// A label wins over anything that's drawn under it. A place that has neither clears the selection.
pub fn pick_at(place: Vec2) {
  if label_at(place) is some(subject) { return inspector.select(subject) }
  inspector.select(drawing_near(place, clock.world, decisions.policy.law))
}

// What the topmost label at this place is for. It goes by the browser's own measurements, since a
// label's patch has room to spare, where a wagon may be passing.
fn label_at(place: Vec2) -> Selection? {
  (map, pixel) = (try page.rect(".map"), viewport.camera.to_pixel(place))
  (x, y) = (map.x + pixel.x, map.y + pixel.y)
  topmost = labels.all.last_where(label => {
    box = page.rect("#{label.id()}") else return false
    box.x <= x <= box.x + box.width and box.y <= y <= box.y + box.height
  })

  topmost?.subject()
}

// The nearest town, wagon or customs house to a place, if any is within reach.
fn drawing_near(at: Vec2, world: World, law: Law) -> Selection? {
  var choices = List<(Vec2, Selection)>()
  for id, town in Town.all { choices.push((town.at(), :town(id))) }
  for wagon in world.economy.wagons {
    pose = wagons.pose(world, wagon)
    if pose.opacity > 0.9 { choices.push((pose.at, :wagon(wagon))) }
  }

  for crossing in law.crossings {
    choices.push((customs_houses.booth_place(crossing.post), :crossing(crossing)))
  }

  // Each of those places is at the foot of a drawing, and people aim for its middle.
  foot = at + vec2(0, 1.5)
  (place, nearest) = try choices.min_by(choice => (choice.0 - foot).length())
  if (place - foot).length() < reach { nearest } else { none }
}
