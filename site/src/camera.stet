// Which part of the map the canvas shows.
import shading { Camera2d, Vec2, vec2 }
import extra/gestures { Motion }
import ./map/island

pub const closest_zoom = 4

// `window` is the canvas's size in CSS pixels. At a zoom of 1, the whole island just fits.
pub data Camera { window: Vec2 = vec2(1, 1), focus: Vec2 = island.center, zoom: F32 = 1 }

// How many CSS pixels one of the map's units covers.
pub fn Camera.scale(self) -> F32 {
  min(@window.x / island.size.x, @window.y / island.size.y) * @zoom
}

pub fn Camera.to_map(self, pixel: Vec2) -> Vec2 { @focus + (pixel - @window / 2) / @scale() }

pub fn Camera.to_pixel(self, at: Vec2) -> Vec2 { (at - @focus) * @scale() + @window / 2 }

// Pans and zooms so that what's under the gesture stays under it, unless that would lose the map.
pub fn Camera.follow(edit self, motion: Motion) {
  pixel = vec2(F32(motion.x), F32(motion.y))
  held = @to_map(pixel - vec2(F32(motion.dx), F32(motion.dy)))
  @zoom = (@zoom * F32(motion.scale)).clamp(1, closest_zoom)
  slack = island.size / 2 * (1 - 1 / @zoom)
  @focus = (@focus + held - @to_map(pixel)).max(island.center - slack).min(island.center + slack)
}

// Pans no further than it must to have this place well inside the window.
pub fn Camera.bring_into_view(edit self, at: Vec2) {
  pixel = @to_pixel(at)
  shift = pixel.max(@window * 0.15).min(@window * 0.85) - pixel
  @follow(Motion { x: 0.0, y: 0.0, dx: shift.x, dy: shift.y })
}

pub fn Camera.shown(self) -> Camera2d {
  Camera2d { top_left: @to_map(Vec2.zero()), size: @window / @scale() }
}
