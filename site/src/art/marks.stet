// Marks that explain the trade: what's selected, its route, and who supplies whom.
import math { pi }
import shading { Rgb, Vec2, fract, sin, sqrt, srgb, vec2, white }
import ../map/nations
import ../map/roads
import ../map/towns
import ../rules/routes { Hop }
import ../rules/units { Owners }
import ../selection { Selection }
import ../world { World }
import ./customs_houses
import ./lines
import ./pen { Pen }
import ./shape { ink }
import ./wagons

const highlighter: Rgb = srgb(0xff9d00)
const pieces_per_arc = 14

// Fewer recent orders than this are only a trickle, and would clutter the map.
const least_orders_shown = 3

pub fn draw_route(edit pen: Pen, hops: [Hop], time: F32) {
  for hop in hops { lines.along_road(edit pen, hop.road, 2.2, ink) }
  for hop in hops { lines.along_road(edit pen, hop.road, 1.8, highlighter) }
  for hop in hops {
    for dot in 0..8 {
      gone = fract((F32(dot) + time * 2) / 8)
      along = if hop.is_forward { gone } else { 1 - gone }
      at = roads.point(hop.road, along * F32(roads.all[hop.road].paces))
      pen.line(at, at, 0.7, white)
    }
  }
}

// A pointer bobs over whatever is selected, for as long as that's on the map.
pub fn draw_pointer(edit pen: Pen, selected: Selection, world: World) {
  tip = top_of(selected, world) else return
  pen.start(tip + vec2(0, sin(world.time() * 5) * 0.4))
  pen.outline = 0.2
  for side in [F32(-1), 1] { pen.stick(vec2(0, 0), vec2(side * 1.3, 1.7), 1, highlighter) }
  pen.outline = 0
  pen.stick(vec2(0, 0), vec2(-1.3, 1.7), 1, highlighter)
}

fn top_of(selected: Selection, world: World) -> Vec2? {
  match selected {
    :town(id) => towns.named(id).at() - vec2(0, 8)
    :wagon(seen) => wagons.pose(world, try world.economy.find_wagon(seen.id)).at - vec2(0, 4.5)
    :crossing(crossing) => customs_houses.booth_place(crossing.post) - vec2(0, 6.8)
    :country(_) => none
  }
}

// An arc runs from each seller to each of its buyers, and is thicker the more they've traded.
pub fn draw_supply_lines(edit pen: Pen, world: World, owners: Owners) {
  for (seller, buyer, orders) in world.books.supply_lines() {
    if orders < least_orders_shown { continue }
    (from, to) = (towns.named(seller).at(), towns.named(buyer).at())
    width = sqrt(F32(orders)) * 0.3
    draw_arc(edit pen, from, to, width + 0.5, white)
    draw_arc(edit pen, from, to, width, nations.color(owners[seller]))
    for dot in 0..5 {
      at = on_arc(from, to, fract((F32(dot) + world.time()) / 5))
      pen.line(at, at, width * 0.65, white)
    }
  }
}

fn draw_arc(edit pen: Pen, from: Vec2, to: Vec2, width: F32, color: Rgb) {
  for k in 0..pieces_per_arc {
    (start, end) = (F32(k) / pieces_per_arc, F32(k + 1) / pieces_per_arc)
    pen.line(on_arc(from, to, start), on_arc(from, to, end), width, color)
  }
}

fn on_arc(from: Vec2, to: Vec2, along: F32) -> Vec2 {
  from.mix(to, along) - vec2(0, 3) - (to - from).perpendicular() * (sin(along * pi) * 0.16)
}
