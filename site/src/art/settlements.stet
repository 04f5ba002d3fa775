// Towns. Cottages spring up round one that's doing well, and its windows go dark when trade leaves.
import shading { Rgb, Vec2, direction, fract, sin, smoothstep, srgb, vec2, white }
import ../map/nations
import ../map/towns { Town }
import ../rules/customs { Law }
import ../rules/units { Owners }
import ../rules/workshop { Stock }
import ../world { World }
import ./buildings { Livery }
import ./cargo
import ./lines { paving, verge }
import ./paints { club_blue, dark_wood, gold, skin }
import ./pen { Pen }

const unlit: Rgb = srgb(0x454b5c)
const most_stock_shown = 4

// Where the cottages stand, from back to front, and the fortune that a town needs to build each.
const plots: [(Vec2, F32)] = [
  (vec2(-3.2, -4.4), 0.7),
  (vec2(4, -4.2), 0.55),
  (vec2(-6.2, -3), 0.85),
  (vec2(6.4, -2.6), 0.4),
  (vec2(-4.4, -1.9), 0.08),
  (vec2(4.2, -1.6), 0.22),
]

pub fn draw_squares(edit pen: Pen) {
  for town in Town.all {
    pen.start(town.at())
    pen.outline = 0
    pen.oval(0, 0, 11.3, 6.3, verge)
    pen.oval(0, 0, 11, 6, paving)
  }
}

pub fn draw_all(edit pen: Pen, world: World, law: Law) {
  for id, town in Town.all {
    fortune = world.fortune[id]
    livery = Livery { roof: nations.color(law.owners[id]), window: lamplight(fortune) }
    pen.start(town.at() + vec2(0, 1))
    if law.club.members[law.owners[id]] { draw_club_flag(edit pen, world.time()) }
    buildings.draw(edit pen, town.trade, livery, world.turn(id))
    if town.trade == :market { draw_shoppers(edit pen, world.turn(id), fortune) }
    if town.trade is :forest | :sawmill | :joinery {
      draw_smoke(edit pen, world.time() + town.x, fortune)
    }

    draw_stock(edit pen, town.at(), world.economy.shops[id].shelf, law.owners)
  }
}

pub fn draw_cottages(edit pen: Pen, world: World) {
  for id, town in Town.all {
    for (offset, needed) in plots {
      built = smoothstep(needed, needed + 0.04, world.fortune[id])
      if built < 0.05 { continue }
      pen.start(town.at() + offset, scale: built)
      buildings.cottage(edit pen, lamplight(world.fortune[id]))
    }
  }
}

fn lamplight(fortune: F32) -> Rgb { unlit.mix(gold, smoothstep(0.14, 0.22, fortune)) }

fn draw_club_flag(edit pen: Pen, time: F32) {
  width = 2.2 + sin(time * 4) * 0.12
  pen.stick(vec2(-2.6, 0), vec2(-2.6, 7.4), 0.1, dark_wood)
  pen.box(-2.7 - width / 2, 5.8, width, 1.5, club_blue)
  pen.disc(-2.7 - width / 2, 6.55, 0.42, gold)
}

fn draw_smoke(edit pen: Pen, time: F32, fortune: F32) {
  pen.outline = 0
  for puff in 0..5 {
    age = fract(time * 0.3 + F32(puff) / 5)
    pen.opacity = smoothstep(0.05, 0.5, fortune) * smoothstep(0, 0.1, age) * (1 - age)
    pen.disc(1.4 + age * age * 3 + sin(age * 9) * 0.2, 5.7 + age * 4, 0.4 + age * 0.9, white)
  }
}

fn draw_shoppers(edit pen: Pen, turn: F32, fortune: F32) {
  for k in 0..7 {
    stroll = direction(turn * 0.07 * (1 + F32(k) * 0.13) + F32(k) * 2.4)
    (x, y) = (stroll.x * 4.4, -0.5 - F32(k) * 0.14)
    pen.opacity = smoothstep(0, 0.03, fortune - F32(k) * 0.12)
    pen.wedge(x, y, 0.7, 0.95, nations.color(k).mix(dark_wood, 0.4), top: 0.5)
    pen.disc(x, y + 1.2, 0.26, skin)
  }
}

fn draw_stock(edit pen: Pen, at: Vec2, shelf: [Stock], owners: Owners) {
  for k, stock in shelf[..min(shelf.size, most_stock_shown)] {
    pen.start(at + vec2(4.3 - F32(k) * 0.3, 0.3 + F32(k) * 0.6), scale: 0.45)
    cargo.draw(edit pen, stock.item.good, cargo.stripes_of(stock.item, owners), 0)
  }
}
