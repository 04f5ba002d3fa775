// Draws each frame, and keeps on the GPU whatever seldom changes.
import browser
import gpu
import graphics { Frame, RenderPass, Texture }
import shading { Vec2 }
import ../camera { Camera }
import ../map/atlas { Atlas }
import ../map/borders { Stretch }
import ../rules/customs { Law }
import ../rules/routes { Hop }
import ../selection { Selection }
import ../world { World }
import ./boats
import ./customs_houses
import ./ground
import ./lines
import ./marks
import ./pen { Pen }
import ./scenery
import ./settlements
import ./shape { Shape }
import ./shoppers
import ./territory
import ./wagons

// All that a frame shows. While a border is being drawn, `atlas` is ahead of `law`.
pub data Scene {
  world: read World,
  law: read Law,
  atlas: read Atlas,
  draft: [Vec2],
  selected: Selection?,
  route: [Hop],
  shows_supply_lines: Bool,
  camera: Camera,
}

// `stretches` and `territory` were worked out from `atlas`.
pub type Painter {
  scenery: gpu.Buffer<Shape>,
  atlas: Atlas,
  stretches: List<Stretch>,
  territory: Texture,
}

pub fn Painter.new() -> Painter {
  Painter {
    scenery: gpu.Buffer.of(scenery.shapes()),
    atlas: Atlas(),
    stretches: [],
    territory: territory.paint(Atlas(), []),
  }
}

pub fn Painter.draw(edit self, canvas: HTMLCanvasElement, scene: Scene) {
  if scene.atlas != @atlas {
    @atlas = scene.atlas
    @stretches = borders.of(@atlas)
    @territory = territory.paint(@atlas, @stretches)
  }

  frame = Frame.new(canvas)
  (time, blur) = (scene.world.time(), scene.camera.shown().size.y / F32(frame.height))
  frame.render_to_screen(ground.deep_sea, (edit pass) => {
    pass.camera = scene.camera.shown()
    pass.fill(pixel => {
      at = pixel.position_2d()
      ground.color_at(at, pixel.sample(@territory, territory.uv(at)), time, blur)
    })

    draw_shapes(edit pass, @scenery, blur)
    draw_shapes(edit pass, gpu.Buffer.of(@moving_shapes(scene)), blur)
  })
}

// These are in order from the ground up.
fn Painter.moving_shapes(self, scene: Scene) -> List<Shape> {
  world = scene.world
  var pen = Pen()
  lines.all_roads(edit pen, world.wear)
  marks.draw_route(edit pen, scene.route, world.time())
  settlements.draw_squares(edit pen)
  lines.border(edit pen, @stretches)
  settlements.draw_cottages(edit pen, world)
  customs_houses.draw_all(edit pen, world, scene.law)
  wagons.draw_all(edit pen, world, scene.law.owners)
  settlements.draw_all(edit pen, world, scene.law)
  customs_houses.draw_inspections(edit pen, world)
  shoppers.draw_bubbles(edit pen, world, scene.law.owners)
  boats.draw_all(edit pen, world.time())
  if scene.shows_supply_lines { marks.draw_supply_lines(edit pen, world, scene.law.owners) }
  if scene.selected is some(selected) { marks.draw_pointer(edit pen, selected, world) }
  lines.draft(edit pen, scene.draft)
  pen.shapes
}

fn draw_shapes(edit pass: RenderPass, shapes: gpu.Buffer<Shape>, blur: F32) {
  pass.draw_quads(
    shapes,
    :alpha,
    shape => shape.quad(blur),
    (pixel, shape) => shape.color_at(pixel.position_2d(), blur),
  )
}
