// Wagons and their horses. Both are seen from the side, whichever way the road runs.
import shading { Rgb, Vec2, direction, sin, smoothstep, srgb, vec2 }
import ../map/roads
import ../rules/units { Owners }
import ../rules/wagon { Wagon }
import ../world { World }
import ./cargo
import ./paints { dark_wood, pale_wood }
import ./pen { Pen }
import ./shape { ink }

pub const size = 0.82
const paces_to_horse = 8.5
const coats: List<Rgb> = [srgb(0x8a5632), srgb(0xe8e0d4), srgb(0xb97f45), srgb(0x5a463c)]

// `opacity` falls to 0 as a wagon goes in among a town's houses.
pub data Pose { at: Vec2, facing: F32, opacity: F32 }

// Where a wagon's wheels are, or the place that's some paces ahead of them. Wagons keep right.
pub fn pose(world: World, wagon: Wagon, ahead: F32 = 0) -> Pose {
  (road, gone) = (wagon.hop.road, world.progress(wagon) + ahead)
  length = F32(roads.all[road].paces)
  paces = if wagon.hop.is_forward { gone } else { length - gone }
  heading = roads.heading(road, paces) * (if wagon.hop.is_forward { 1 } else { -1 })
  Pose {
    at: roads.point(road, paces) + heading.perpendicular() * 1.15 + vec2(0, 0.5),
    facing: if heading.x < 0 { -1 } else { 1 },
    opacity: smoothstep(4, 10, min(gone, length - gone)),
  }
}

pub fn draw_all(edit pen: Pen, world: World, owners: Owners) {
  wagons = world.economy.wagons
  poses = List.filled_by(wagons.size, index => (index, pose(world, wagons[index])))
  for (index, behind) in poses.sorted_by(((_, cart)) => cart.at.y) {
    (wagon, gait) = (wagons[index], world.progress(wagons[index]) * 0.6)
    ahead = pose(world, wagon, ahead: paces_to_horse)
    coat = coats[wagon.id % coats.size]
    pen.line(
      behind.at - vec2(0, 0.8),
      ahead.at - vec2(0, 1.1),
      0.16,
      ink,
      opacity: min(behind.opacity, ahead.opacity),
    )
    if ahead.at.y <= behind.at.y { draw_horse(edit pen, ahead, coat, gait) }
    draw_cart(edit pen, behind, wagon, owners, gait)
    if ahead.at.y > behind.at.y { draw_horse(edit pen, ahead, coat, gait) }
  }
}

fn draw_cart(edit pen: Pen, cart: Pose, wagon: Wagon, owners: Owners, gait: F32) {
  pen.start(cart.at, scale: size, opacity: cart.opacity)
  pen.shadow(0, 4.2)
  cargo.draw(edit pen, wagon.item.good, cargo.stripes_of(wagon.item, owners), 1.2)
  pen.box(0, 0.8, 3.7, 0.32, dark_wood)
  for x in [F32(-1.1), 1.1] { pen.disc(x, 0.52, 0.5, pale_wood) }

  pen.outline = 0
  spoke = direction(-gait * cart.facing) * 0.45
  for x in [F32(-1.1), 1.1] {
    pen.stick(vec2(x, 0.52) - spoke, vec2(x, 0.52) + spoke, 0.14, ink)
  }
}

fn draw_horse(edit pen: Pen, horse: Pose, coat: Rgb, gait: F32) {
  pen.start(horse.at, scale: size, facing: horse.facing, opacity: horse.opacity)
  pen.shadow(0, 2.4)
  nod = sin(gait * 2) * 0.06
  pen.stick(vec2(0.55, 1.4), vec2(0.9, 2.1 + nod), 0.5, coat)
  pen.stick(vec2(-0.55, 1.3), vec2(0.45, 1.3), 0.85, coat)
  pen.stick(vec2(0.95, 2.2 + nod), vec2(1.4, 1.9 + nod), 0.42, coat)

  pen.outline = 0
  pen.stick(vec2(-1, 1.5), vec2(-1.25, 0.9), 0.22, ink)
  pen.stick(vec2(0.3, 1.8), vec2(0.75, 2.5 + nod), 0.22, ink)
  for x in [F32(-0.6), 0.5] {
    for swing in [sin(gait) * 0.35, sin(gait) * -0.35] {
      pen.stick(vec2(x, 0.85), vec2(x + swing, 0.1), 0.2, coat.mix(ink, 0.7))
    }
  }
}
