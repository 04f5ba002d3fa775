// The canvas, and what the pointer and the keys do on it.
import browser
import shading { Vec2, vec2 }
import extra/gestures { Pointers }
import extra/zoomable/buttons
import ../camera { closest_zoom }
import ../game/drawing
import ../map/island
import ./picking
import ./viewport

const right_button = 2

// How far an arrow key moves the pen, while the whole island shows.
const pen_step = 3

pub const pen_help = "Arrow keys move the pen. Space begins or ends a border, and Enter picks."

pub var screen: HTMLCanvasElement? = none
var pointers = Pointers()

// A tap picks what it came down on, since a finger may roll off a small label as it lifts.
var pressed_at = island.center

// The keyboard's place on the map.
var pen = island.center

fn place_of(event: PointerEvent) -> Vec2 {
  viewport.camera.to_map(vec2(F32(event.x), F32(event.y)))
}

// One finger or the main button draws. A second finger, the middle button or Shift moves the map.
fn press(event: PointerEvent) {
  // The browser's menu takes over from this button, so the page might never hear it let go.
  if event.button == right_button { return }
  @pointers.press(event)
  @pressed_at = place_of(event)
  if @pointers.count() == 1 and event.button == 0 and not event.shift {
    drawing.begin_border(@pressed_at)
  } else {
    drawing.abandon_border()
  }
}

fn drag(event: PointerEvent) {
  motion = @pointers.move(event) else return
  if drawing.draft is none {
    viewport.follow(motion)
  } else {
    drawing.extend_border(place_of(event))
  }
}

fn lift(event: PointerEvent) {
  is_tap = @pointers.lift(event)
  if not is_tap { return drawing.finish_border() }
  drawing.abandon_border()
  picking.pick_at(@pressed_at)
}

fn cancel(event: PointerEvent) {
  @pointers.cancel(event)
  drawing.abandon_border()
}

fn scroll(event: PointerEvent) {
  event.prevent_default()
  viewport.follow(gestures.wheel(event, always_zooms: true))
}

fn press_key(event: KeyEvent) {
  if event.ctrl or event.alt or event.meta or @pointers.count() > 0 { return }
  match event.key {
    "ArrowLeft" => move_pen(vec2(-1, 0))
    "ArrowRight" => move_pen(vec2(1, 0))
    "ArrowUp" => move_pen(vec2(0, -1))
    "ArrowDown" => move_pen(vec2(0, 1))
    " " => if not event.repeat { begin_or_finish() }
    "Enter" => picking.pick_at(@pen)
    else => return
  }

  event.prevent_default()
  viewport.bring_into_view(@pen)
}

fn move_pen(way: Vec2) {
  @pen = (@pen + way * pen_step / viewport.camera.zoom).max(island.top_left)
    .min(island.top_left + island.size)
  drawing.extend_border(@pen)
}

fn begin_or_finish() {
  if drawing.draft is none { drawing.begin_border(@pen) } else { drawing.finish_border() }
}

// The keys can't go on with their line once the focus has left, though a pointer can.
fn lose_focus() {
  if @pointers.count() == 0 { drawing.abandon_border() }
}

pub view MapView() {
  pen_pixel = viewport.camera.to_pixel(@pen)

  <canvas
    role="application"
    tabindex="0"
    aria-describedby="pen-help"
    aria-label="An island where wagons carry timber, boards, legs and tables between towns. Drag across it to draw a border."
    on.mount={@screen = element}
    on.pointerdown={press(event)}
    on.pointermove={drag(event)}
    on.pointerup={lift(event)}
    on.pointercancel={cancel(event)}
    on.wheel={scroll(event)}
    on.keydown={press_key(event)}
    on.blur={lose_focus()}
  ></canvas>
  <div class="pen" style.left="{pen_pixel.x}px" style.top="{pen_pixel.y}px"></div>
  <p id="pen-help" class="hint">{pen_help}</p>
  <buttons.Buttons
    can_zoom_in={viewport.camera.zoom < closest_zoom}
    can_zoom_out={viewport.camera.zoom > 1}
    on.zoom={viewport.zoom_by(value)}
  />
}
