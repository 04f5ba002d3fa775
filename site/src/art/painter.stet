// Draws each frame, and keeps on the GPU whatever seldom changes.
import browser
import gpu
import graphics { Frame, RenderPass, Texture }
import ../camera { Camera }
import ../map/atlas { Atlas }
import ../map/borders { Stretch }
import ../rules/customs { Law }
import ../world { World }
import ./customs_houses
import ./ground
import ./lines
import ./pen { Pen }
import ./scenery
import ./settlements
import ./shape { Shape }
import ./territory
import ./wagons

pub type Painter {
  scenery: gpu.Buffer<Shape>,
  atlas: Atlas,
  stretches: List<Stretch>,
  territory: Texture,
}

pub fn Painter.new(atlas: Atlas) -> Painter {
  stretches = borders.of(atlas)
  Painter {
    scenery: gpu.Buffer.of(scenery.shapes()),
    atlas,
    territory: territory.paint(atlas, stretches),
    stretches,
  }
}

pub fn Painter.draw(self, canvas: HTMLCanvasElement, camera: Camera, world: World, law: Law) {
  time = world.time()
  var pen = Pen()
  lines.all_roads(edit pen, world.wear)
  settlements.draw_squares(edit pen)
  lines.border(edit pen, @stretches)
  settlements.draw_cottages(edit pen, world)
  customs_houses.draw_all(edit pen, world, law)
  wagons.draw_all(edit pen, world, law.owners)
  settlements.draw_all(edit pen, world, law)
  customs_houses.draw_inspections(edit pen, world)

  frame = Frame.new(canvas)
  blur = camera.shown().size.y / F32(frame.height)
  frame.render_to_screen(ground.deep_sea, (edit pass) => {
    pass.camera = camera.shown()
    pass.fill(pixel => {
      at = pixel.position_2d()
      ground.color_at(at, pixel.sample(@territory, territory.uv(at)), time, blur)
    })

    draw_shapes(edit pass, @scenery, blur)
    draw_shapes(edit pass, gpu.Buffer.of(pen.shapes), blur)
  })
}

fn draw_shapes(edit pass: RenderPass, shapes: gpu.Buffer<Shape>, blur: F32) {
  pass.draw_quads(
    shapes,
    :alpha,
    shape => shape.quad(blur),
    (pixel, shape) => shape.color_at(pixel.position_2d(), blur),
  )
}
