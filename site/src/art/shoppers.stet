// What shoppers think of the prices. A bubble rises from a market for each table that's sold, and a
// gray one that's struck through for each shopper who couldn't afford one.
import shading { Rgb, Vec2, smoothstep, srgb, vec2, white }
import ../map/towns
import ../rules/units { Owners, TownId }
import ../world { World }
import ./cargo { Stripe }
import ./paints { stone }
import ./pen { Pen }

const bubble_seconds = 2.4
const strike: Rgb = srgb(0xc4161c)

pub fn draw_bubbles(edit pen: Pen, world: World, owners: Owners) {
  for entry in world.books.recent {
    age = world.seconds_since(entry.at) / bubble_seconds
    if age >= 1 { continue }
    if entry.event is :table_sold(town, item) {
      draw_bubble(edit pen, bubble_place(town, 1, age), cargo.stripes_of(item, owners), age)
    } else if entry.event is :priced_out(town) {
      draw_bubble(
        edit pen,
        bubble_place(town, -1, age),
        [Stripe { span: vec2(0, 1), color: stone }],
        age,
      )
      pen.outline = 0
      pen.stick(vec2(-2, -2), vec2(2, 2), 0.7, strike)
    }
  }
}

fn bubble_place(town: TownId, side: F32, age: F32) -> Vec2 {
  towns.named(town).at() + vec2(side * (3 + age), -5 - age * 5)
}

fn draw_bubble(edit pen: Pen, at: Vec2, stripes: [Stripe], age: F32) {
  pen.start(at, scale: 0.2 + smoothstep(0, 0.1, age) * 0.48, opacity: smoothstep(1, 0.8, age))
  pen.disc(0, 0, 3.1, white)
  cargo.draw(edit pen, :table, stripes, -1.3)
}
