// The part of the map that's on screen, which the picture, the labels and the pointer all go by.
import browser
import shading { Vec2, vec2 }
import extra/gestures { Motion }
import ../camera { Camera }

pub var camera = Camera {}
pub live is_measured = @camera.window != Camera {}.window

pub fn measure(canvas: HTMLCanvasElement) {
  size = vec2(F32(max(canvas.client_width, 1)), F32(max(canvas.client_height, 1)))
  if size != @camera.window { @camera.window = size }
}

pub fn follow(motion: Motion) { @camera.follow(motion) }

pub fn zoom_by(scale: F64) {
  @camera.follow(Motion { x: @camera.window.x / 2, y: @camera.window.y / 2, scale })
}

pub fn bring_into_view(at: Vec2) { @camera.bring_into_view(at) }
