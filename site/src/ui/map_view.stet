// The canvas, and what the pointer does on it.
import browser
import shading { Vec2, vec2 }
import extra/gestures { Motion, Pointers }
import extra/zoomable/buttons
import ../camera { Camera, closest_zoom }
import ../game

const right_button = 2

pub var screen: HTMLCanvasElement? = none
pub var viewpoint = Camera {}
var pointers = Pointers()

pub fn measure(canvas: HTMLCanvasElement) {
  size = vec2(F32(max(canvas.client_width, 1)), F32(max(canvas.client_height, 1)))
  if size != @viewpoint.window { @viewpoint.window = size }
}

fn place_of(event: PointerEvent) -> Vec2 { @viewpoint.to_map(vec2(F32(event.x), F32(event.y))) }

// One finger or the main button draws. A second finger, the middle button or Shift moves the map.
fn press(event: PointerEvent) {
  // The browser's menu takes over from this button, so the page might never hear it let go.
  if event.button == right_button { return }
  @pointers.press(event)
  if @pointers.count() == 1 and event.button == 0 and not event.shift {
    game.begin_border(place_of(event))
  } else {
    game.abandon_border()
  }
}

fn drag(event: PointerEvent) {
  motion = @pointers.move(event) else return
  if game.draft is none { @viewpoint.follow(motion) } else { game.extend_border(place_of(event)) }
}

fn lift(event: PointerEvent) {
  is_tap = @pointers.lift(event)
  if not is_tap { return game.finish_border() }
  game.abandon_border()
  game.select_at(place_of(event))
}

fn cancel(event: PointerEvent) {
  @pointers.cancel(event)
  game.abandon_border()
}

fn scroll(event: PointerEvent) {
  event.prevent_default()
  @viewpoint.follow(gestures.wheel(event, always_zooms: true))
}

fn zoom_by(scale: F64) {
  @viewpoint.follow(Motion { x: @viewpoint.window.x / 2, y: @viewpoint.window.y / 2, scale })
}

pub view MapView() {
  <canvas
    role="img"
    aria-label="An island where wagons carry timber, boards, legs and tables between towns. Drag across it to draw a border."
    on.mount={@screen = element}
    on.pointerdown={press(event)}
    on.pointermove={drag(event)}
    on.pointerup={lift(event)}
    on.pointercancel={cancel(event)}
    on.wheel={scroll(event)}
  ></canvas>
  <buttons.Buttons
    can_zoom_in={@viewpoint.zoom < closest_zoom}
    can_zoom_out={@viewpoint.zoom > 1}
    on.zoom={zoom_by(value)}
  />
}
