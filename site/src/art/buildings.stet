// A building for each trade. `turn` is how far its machinery has gone round, in radians.
import math { tau }
import shading { Rgb, direction, sin, srgb, vec2, white }
import ../rules/workshop { Trade }
import ./paints { dark_wood, gold, pale_wood, plaster, stone }
import ./pen { Pen }
import ./shape { ink }

const thatch: Rgb = srgb(0xc9a266)
const steel: Rgb = srgb(0xdde4ea)

// `window` is lit while the workshop is busy.
pub data Livery { roof: Rgb, window: Rgb }

pub fn draw(edit pen: Pen, trade: Trade, livery: Livery, turn: F32) {
  pen.shadow(0.4, 8)
  match trade {
    :forest => lodge(edit pen, livery, turn)
    :sawmill => sawmill(edit pen, livery, turn)
    :turnery => turnery(edit pen, livery, turn)
    :joinery => joinery(edit pen, livery, turn)
    :market => market_hall(edit pen, livery)
  }
}

pub fn cottage(edit pen: Pen, window: Rgb) {
  pen.shadow(0.2, 2.8)
  pen.box(0, 0, 2, 1.3, plaster)
  pen.wedge(0, 1.3, 2.5, 1.1, thatch, top: 0.45)
  pen.outline = 0
  pen.box(-0.45, 0, 0.45, 0.9, dark_wood)
  pen.box(0.45, 0.45, 0.5, 0.5, window)
}

fn lodge(edit pen: Pen, livery: Livery, turn: F32) {
  pen.box(1.4, 2.5, 0.7, 2.4, stone)
  for log in 0..4 {
    pen.box(0, F32(log) * 0.62, 4.6, 0.58, pale_wood * 0.55, round: 0.28)
  }

  pen.wedge(0, 2.4, 5.8, 2.4, livery.roof)
  pen.box(-0.9, 0, 1, 1.7, dark_wood)
  pen.box(0.9, 0.9, 0.9, 0.8, livery.window)
  swinging_tool(edit pen, -3.8, steel, turn)
}

fn sawmill(edit pen: Pen, livery: Livery, turn: F32) {
  pen.box(1.4, 2.5, 0.7, 2.6, stone)
  pen.box(0, 0, 5.4, 2.5, pale_wood)
  pen.wedge(0, 2.5, 6.2, 1.7, livery.roof, top: 0.7)
  for x in [F32(0.5), 1.8] { pen.box(x, 1, 0.8, 0.9, livery.window) }

  hub = vec2(-2.2, 1.7)
  for tooth in 0..5 {
    reach = direction(turn + F32(tooth) * tau / 10) * 1.6
    pen.stick(hub - reach, hub + reach, 0.4, steel)
  }

  pen.outline = 0
  pen.disc(hub.x, hub.y, 1.4, steel)
  pen.disc(hub.x, hub.y, 0.3, ink)
}

// A windmill drives the lathes.
fn turnery(edit pen: Pen, livery: Livery, turn: F32) {
  pen.wedge(0, 0, 4, 3.3, plaster, top: 0.7)
  pen.wedge(0, 3.3, 3.6, 2.4, livery.roof, top: 0.15)
  pen.box(-0.6, 0, 0.9, 1.5, dark_wood)
  pen.box(0.7, 1.2, 0.7, 0.8, livery.window)

  hub = vec2(0, 5)
  for sail in 0..4 {
    reach = direction(turn * 0.5 + F32(sail) * tau / 4)
    pen.stick(hub, hub + reach * 2, 0.12, dark_wood)
    pen.stick(hub + reach * 1.4, hub + reach * 2.9, 0.8, white)
  }

  pen.disc(hub.x, hub.y, 0.3, dark_wood)
}

fn joinery(edit pen: Pen, livery: Livery, turn: F32) {
  pen.box(1.4, 3.5, 0.7, 2.4, stone)
  pen.box(0, 0, 5, 3.3, plaster)
  pen.wedge(0, 3.3, 6, 1.9, livery.roof, top: 0.5)
  pen.box(0, 0, 1.5, 1.5, dark_wood)
  for x in [F32(-1.6), 0, 1.6] { pen.box(x, 2.1, 0.8, 0.7, livery.window) }
  swinging_tool(edit pen, -4, pale_wood, turn)

  pen.outline = 0
  pen.box(0, 1.6, 5, 0.2, dark_wood)
  for side in [F32(-1), 1] {
    pen.stick(vec2(side * 2.4, 0.1), vec2(side, 1.6), 0.2, dark_wood)
  }
}

// An axe or a mallet that comes down on a block.
fn swinging_tool(edit pen: Pen, x: F32, head: Rgb, turn: F32) {
  (grip, along) = (vec2(x + 1.3, 1.1), direction(2.45 + sin(turn * 2) * 0.55))
  tip = grip + along * 1.4
  pen.box(x, 0, 1.1, 0.7, pale_wood)
  pen.stick(grip, tip, 0.16, dark_wood)
  pen.stick(tip - along.perpendicular() * 0.25, tip + along.perpendicular() * 0.3, 0.55, head)
}

fn market_hall(edit pen: Pen, livery: Livery) {
  pen.box(0, 3, 1.8, 3.4, plaster)
  pen.wedge(0, 6.4, 2.4, 1.8, livery.roof)
  pen.disc(0, 5.5, 0.5, gold)
  pen.box(0, 0, 6.4, 3, plaster)
  pen.wedge(0, 3, 7.2, 1.5, livery.roof, top: 0.75)
  for x in [F32(-2), 0, 2] { pen.box(x, 0, 1.3, 1.9, dark_wood) }
  for k in 0..9 {
    pen.box(
      F32(k - 4) * 0.78,
      1.5,
      0.72,
      1,
      if k % 2 == 0 { livery.roof } else { white },
      round: 0.25,
    )
  }
}
