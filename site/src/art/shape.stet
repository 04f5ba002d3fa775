// Everything that stands on the ground is made of these flat shapes, so one shader draws it all.
import shading { Quad, Rgb, Rgba, Vec2, abs, mix, smoothstep, srgb, vec2 }

pub const ink: Rgb = srgb(0x33261f)

pub type Form = box | oval | wedge

// `half` is half of its width and height, and `axis` is the direction of its width. For a box,
// `detail` is the radius of the corners. For a wedge, it's the top's width over the bottom's.
// Only the part of its width from `span.x` to `span.y` is drawn, where the whole is from 0 to 1.
pub data Shape {
  form: Form,
  center: Vec2,
  half: Vec2,
  color: Rgba,
  axis: Vec2 = vec2(1, 0),
  detail: F32 = 0,
  outline: F32 = 0,
  span: Vec2 = vec2(-9, 9),
}

// `blur` is the size of a pixel.
pub fn Shape.quad(self, blur: F32) -> Quad {
  reach = @half + (@outline * 2 + blur)
  Quad { center: @center, across: @axis * reach.x, down: @axis.perpendicular() * reach.y }
}

pub fn Shape.color_at(self, at: Vec2, blur: F32) -> Rgba? {
  local = vec2((at - @center).dot(@axis), (at - @center).dot(@axis.perpendicular()))
  along = local.x / @half.x * 0.5 + 0.5
  if along < @span.x or along >= @span.y { return none }

  (outside, soft) = (@distance(local), blur * 0.6)
  inked = if @outline > 0 { smoothstep(-soft, soft, outside) * 0.94 } else { 0 }
  @color.rgb().mix(ink, inked).with_alpha(@color.a * smoothstep(soft, -soft, outside - @outline))
}

// About how far a point is outside the shape.
fn Shape.distance(self, local: Vec2) -> F32 {
  match @form {
    :box => {
      corner = local.abs() - @half + @detail
      corner.max(Vec2.zero()).length() + min(max(corner.x, corner.y), 0) - @detail
    }
    :oval => {
      scaled = local.abs() / @half + 0.0001
      scaled.length() * (scaled.length() - 1) / (scaled / @half).length()
    }
    :wedge => {
      width = @half.x * mix(@detail, 1, local.y / @half.y * 0.5 + 0.5)
      slope = vec2(@half.x * (1 - @detail), @half.y * 2).normalize_or_zero()
      max((abs(local.x) - width) * slope.y, abs(local.y) - @half.y)
    }
  }
}
