// Fishing boats and their gulls. They have no state, since the time alone says where each one is.
import shading { Vec2, direction, sin, vec2, white }
import ./paints { dark_wood, plaster }
import ./pen { Pen }

pub const fishing_grounds = [vec2(11, 13), vec2(153, 9), vec2(9, 97), vec2(152, 103), vec2(62, 117)]

pub fn place_of(index: Size, time: F32) -> Vec2 {
  fishing_grounds[index] + direction(time * 0.08 + F32(index) * 2) * vec2(5, 2)
}

pub fn draw_all(edit pen: Pen, time: F32) {
  for index in 0..fishing_grounds.size {
    at = place_of(index, time)
    pen.start(at, facing: if place_of(index, time + 1).x < at.x { -1 } else { 1 })
    draw_boat(edit pen, sin(time * 1.7 + F32(index)) * 0.12)
    for gull in 0..2 {
      pen.start(at + direction(time * 0.5 + F32(index + gull * 2)) * vec2(4, 1.2) - vec2(0, 6.5))
      draw_gull(edit pen, sin(time * 7 + F32(gull) * 2))
    }
  }
}

fn draw_boat(edit pen: Pen, bob: F32) {
  pen.wedge(-0.4, 1 + bob, 2.4, 3.4, plaster)
  pen.wedge(1.1, 1 + bob, 1.3, 2.2, white)
  pen.box(0, bob - 0.1, 4, 0.85, dark_wood, round: 0.4)
  (pen.outline, pen.opacity) = (0, 0.7)
  pen.box(-0.3, -0.35, 5, 0.3, white, round: 0.15)
}

fn draw_gull(edit pen: Pen, flap: F32) {
  pen.outline = 0
  for side in [F32(-1), 1] {
    pen.stick(vec2(0, 0), vec2(side * 0.7, 0.25 + flap * 0.25), 0.18, white)
  }
}
