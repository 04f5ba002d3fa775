// Customs houses, with their gates and their heaps of coins.
import math { pi }
import shading { Rgb, Vec2, direction, sin, smoothstep, sqrt, srgb, vec2, white }
import ../map/roads
import ../rules/customs { Law, Post }
import ../rules/units { Cents }
import ../world { World }
import ./paints { club_blue, dark_wood, gold, plaster }
import ./pen { Pen }

const slate: Rgb = srgb(0x3d4458)
const gate_red: Rgb = srgb(0xd8261c)

// The stacks in a heap, from back to front, with the part of the coins that each one has.
const stacks: [(Vec2, F32)] = [
  (vec2(0, 0.3), 0.3),
  (vec2(-1.4, 0.1), 0.2),
  (vec2(1.4, 0), 0.23),
  (vec2(-0.7, -0.5), 0.13),
  (vec2(0.8, -0.7), 0.08),
  (vec2(2.3, -0.6), 0.035),
  (vec2(-2.2, -0.7), 0.025),
]

// The booth stands on the far side of the road, so that wagons pass in front of it.
pub fn booth_place(post: Post) -> Vec2 {
  roads.place_of(post) + far_side(post) * 3.4 + vec2(0, 0.4)
}

// The heap is beside the booth. It's away from the road, or else away from the nearer town.
pub fn heap_place(post: Post) -> Vec2 {
  middle = roads.point(post.road, F32(roads.all[post.road].paces) / 2)
  outward = far_side(post).x
  lean = if outward.abs() > 0.3 { outward } else { middle.x - roads.place_of(post).x }
  booth_place(post) + vec2(if lean < 0 { -3.3 } else { 3.3 }, -0.7)
}

fn far_side(post: Post) -> Vec2 {
  aside = roads.heading(post.road, F32(post.pace)).perpendicular()
  if aside.y > 0 { aside * -1 } else { aside }
}

pub fn draw_all(edit pen: Pen, world: World, law: Law) {
  draw_heaps(edit pen, world, law)
  for crossing in law.crossings {
    pen.start(booth_place(crossing.post))
    pen.shadow(0.2, 3.4)
    pen.box(0, 0, 2.3, 2, plaster)
    pen.wedge(0, 2, 3.1, 1.2, slate, top: 0.35)
    pen.box(0, 0, 0.9, 1.4, dark_wood)
    draw_gate(edit pen, crossing.post, openness(world, crossing.post))
  }
}

// A gate lifts as a wagon comes near.
fn openness(world: World, post: Post) -> F32 {
  var nearest: F32 = 99
  for wagon in world.economy.wagons {
    if wagon.hop.road != post.road { continue }
    to_post = if wagon.hop.is_forward { post.pace } else { roads.all[post.road].paces - post.pace }
    nearest = min(nearest, (F32(to_post) - world.progress(wagon) - 3).abs())
  }

  smoothstep(20, 8, nearest)
}

fn draw_gate(edit pen: Pen, post: Post, lift: F32) {
  hinge = roads.place_of(post) + far_side(post) * 1.8 + vec2(0, 0.2)
  tip = hinge + (far_side(post) * -4.2).mix(vec2(-far_side(post).x - 0.4, -3.8), lift)
  for k in 0..5 {
    pen.line(hinge, tip, 0.42, if k % 2 == 0 { gate_red } else { white }, outline: 0.11)
    pen.trim(vec2(F32(k), F32(k + 1)) / 5)
  }
}

fn draw_heaps(edit pen: Pen, world: World, law: Law) {
  for crossing in law.crossings {
    pen.start(heap_place(crossing.post))
    pen.outline = 0.05
    coins = coins_for(world.books.till(crossing.post).cents)
    for (base, part) in stacks {
      draw_stack(edit pen, base, (coins * part + 0.5).to_int_clamped(0, 99))
    }
  }
}

// A heap grows quickly at first and then more slowly, so that it never buries the map.
fn coins_for(cents: Cents) -> F32 { min(sqrt(F32(cents) / 60), 75) }

fn draw_stack(edit pen: Pen, base: Vec2, count: Int) {
  for k in 0..count {
    shine: F32 = if k + 1 == count { 1 } else { 0.8 + F32(k % 2) * 0.15 }
    pen.oval(
      base.x + sin(F32(k) * 2.3 + base.x) * 0.09,
      base.y + F32(k) * 0.28,
      1.45,
      0.75,
      gold * shine,
    )
  }
}

// Coins fly from each wagon that pays, and a ring of stars opens round each that's exempt.
pub fn draw_inspections(edit pen: Pen, world: World) {
  for entry in world.books.recent {
    age = world.seconds_since(entry.at)
    if age > 1 { continue }
    :inspected(seen) = entry.event else continue
    match seen.verdict {
      :exempt => draw_stars(edit pen, roads.place_of(seen.crossing.post), age)
      :charged(cents) => draw_tossed_coins(edit pen, seen.crossing.post, cents, age)
    }
  }
}

fn draw_tossed_coins(edit pen: Pen, post: Post, cents: Cents, age: F32) {
  for k in 0..min(cents.ceil_div(500), 5) {
    flight = (age - F32(k) * 0.08) / 0.65
    if not (0 < flight < 1) { continue }
    pen.start(roads.place_of(post).mix(heap_place(post), flight))
    spin = 0.25 + sin(flight * 9 + F32(k)).abs()
    pen.oval(sin(F32(k) * 2.4) * flight, 1.2 + sin(flight * pi) * 4.5, spin, 1.25, gold)
  }
}

fn star_place(at: Vec2, index: Int, age: F32) -> Vec2 {
  at - vec2(0, 1.5) + direction(F32(index) * 2 * pi / 9 + age) * (1.5 + sqrt(age) * 3)
}

fn draw_stars(edit pen: Pen, at: Vec2, age: F32) {
  for k in 0..9 {
    pen.start(star_place(at, k, age), opacity: smoothstep(1, 0.6, age))
    pen.outline = 0
    pen.disc(0, 0, 0.72, club_blue)
    for ray in [vec2(0.42, 0), vec2(0, 0.42)] { pen.stick(ray * -1, ray, 0.34, gold) }
  }
}
