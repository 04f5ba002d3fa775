// Goods, striped by origin. Each country's stripe is as wide as its share of the item's value.
import shading { Rgb, Vec2, vec2 }
import ../map/nations
import ../rules/goods { Good, Item }
import ../rules/units { Owners }
import ./paints { pale_wood }
import ./pen { Pen }

// `span` is the part of the item's length that the stripe covers, out of 0 to 1.
pub data Stripe { span: Vec2, color: Rgb }

pub fn stripes_of(item: Item, owners: Owners) -> List<Stripe> {
  var stripes = List<Stripe>(), covered = 0
  for country, share in item.shares(owners) {
    if share == 0 { continue }
    span = vec2(F32(covered), F32(covered + share)) / F32(item.value)
    stripes.push(Stripe { span, color: nations.color(country) })
    covered += share
  }

  stripes
}

// Draws a good that's 4 units long, with its base at height y.
pub fn draw(edit pen: Pen, good: Good, stripes: [Stripe], y: F32) {
  match good {
    :timber => log(edit pen, y, stripes)
    :boards => for k in 0..3 { beam(edit pen, y + 0.3 + F32(k) * 0.66, 4, 0.56, stripes) }
    :legs => for k in 0..2 { leg(edit pen, F32(k) * 1.7 - 0.85, y, stripes) }
    :table => table_of(edit pen, y, stripes)
  }
}

// The two end stripes run on past the ends, so that they take in the outline.
fn Stripe.with_outline(self) -> Vec2 {
  vec2(if @span.x <= 0 { -1 } else { @span.x }, if @span.y >= 0.9999 { 2 } else { @span.y })
}

fn beam(edit pen: Pen, y: F32, length: F32, height: F32, stripes: [Stripe], round: F32 = 0.05) {
  for stripe in stripes {
    pen.box(0, y - height / 2, length, height, stripe.color, round: round)
    pen.trim(stripe.with_outline())
  }
}

fn log(edit pen: Pen, y: F32, stripes: [Stripe]) {
  pen.stick(vec2(-0.5, y + 1.2), vec2(-0.9, y + 1.9), 0.4, pale_wood)
  beam(edit pen, y + 0.75, 4, 1.5, stripes, round: 0.4)
  pen.oval(1.9, y + 0.75, 0.9, 1.5, pale_wood)
}

// Legs travel upright, so their stripes run from bottom to top.
fn leg(edit pen: Pen, x: F32, y: F32, stripes: [Stripe]) {
  for stripe in stripes {
    pen.stick(vec2(x * 0.7, y + 0.3), vec2(x * 1.2, y + 2.5), 0.85, stripe.color)
    pen.trim(stripe.with_outline())
  }
}

fn table_of(edit pen: Pen, y: F32, stripes: [Stripe]) {
  for x in [F32(-1.4), 1.4] {
    above = stripes.first_where(stripe => x / 4 + 0.5 < stripe.span.y) else continue
    pen.box(x, y, 0.5, 1.7, above.color)
  }

  beam(edit pen, y + 2, 4, 0.9, stripes, round: 0.15)
}
