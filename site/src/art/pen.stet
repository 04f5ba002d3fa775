// Collects shapes, so that a house or a horse can be described in its own coordinates.
import shading { Rgb, Vec2, vec2 }
import ./shape { Shape, ink }

const usual_outline = 0.11

// A drawing stands at `origin`, with x to the right and y upward. It's mirrored if `facing` is -1.
pub type Pen {
  pub readonly shapes: List<Shape> = [],
  pub opacity: F32 = 1,
  pub outline: F32 = usual_outline,
  origin: Vec2 = Vec2.zero(),
  scale: F32 = 1,
  facing: F32 = 1,
}

pub fn Pen.new() -> Pen { Pen {} }

// Begins a drawing at a place on the map.
pub fn Pen.start(edit self, at: Vec2, scale: F32 = 1, facing: F32 = 1, opacity: F32 = 1) {
  (@origin, @scale, @facing, @opacity, @outline) = (at, scale, facing, opacity, usual_outline)
}

// A box or a wedge is placed by the middle of its base.
pub fn Pen.box(edit self, x: F32, y: F32, width: F32, height: F32, color: Rgb, round: F32 = 0.04) {
  @add(:box, vec2(x, y + height / 2), vec2(width, height), color, round * @scale)
}

pub fn Pen.wedge(edit self, x: F32, y: F32, width: F32, height: F32, color: Rgb, top: F32 = 0) {
  @add(:wedge, vec2(x, y + height / 2), vec2(width, height), color, top)
}

// An oval or a disc is placed by its center.
pub fn Pen.oval(edit self, x: F32, y: F32, width: F32, height: F32, color: Rgb) {
  @add(:oval, vec2(x, y), vec2(width, height), color, 0)
}

pub fn Pen.disc(edit self, x: F32, y: F32, radius: F32, color: Rgb) {
  @oval(x, y, radius * 2, radius * 2, color)
}

pub fn Pen.stick(edit self, from: Vec2, to: Vec2, width: F32, color: Rgb) {
  @line(@place(from), @place(to), width * @scale, color, opacity: @opacity, outline: @outline)
}

pub fn Pen.shadow(edit self, x: F32, width: F32) {
  half = vec2(width, width * 0.28) * (@scale / 2)
  @shapes.push(Shape {
    form: :oval,
    center: @place(vec2(x, 0)),
    half,
    color: ink.with_alpha(0.25 * @opacity),
  })
}

// A line with round ends between two places on the map, whatever drawing has been begun.
pub fn Pen.line(
  edit self,
  from: Vec2,
  to: Vec2,
  width: F32,
  color: Rgb,
  opacity: F32 = 1,
  outline: F32 = 0,
) {
  @shapes.push(Shape {
    form: :box,
    center: from.mix(to, 0.5),
    half: vec2((to - from).length() + width, width) / 2,
    color: color.with_alpha(opacity),
    axis: (to - from).normalize() else vec2(1, 0),
    detail: width / 2,
    outline,
  })
}

// Leaves only a part of the last shape's length.
pub fn Pen.trim(edit self, span: Vec2) {
  if edit @shapes.last() is some(last) { last.span = span }
}

pub fn Pen.place(self, local: Vec2) -> Vec2 { @origin + local * vec2(@facing, -1) * @scale }

fn Pen.add(edit self, form: shape.Form, center: Vec2, size: Vec2, color: Rgb, detail: F32) {
  @shapes.push(Shape {
    form,
    center: @place(center),
    half: size * (@scale / 2),
    color: color.with_alpha(@opacity),
    detail,
    outline: @outline,
  })
}
