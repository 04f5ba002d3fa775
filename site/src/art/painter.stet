// Draws each frame, and keeps on the GPU whatever seldom changes.
import browser
import graphics { Frame, Texture }
import ../camera { Camera }
import ../map/atlas { Atlas }
import ../map/borders
import ./ground
import ./territory

pub type Painter { atlas: Atlas, territory: Texture }

pub fn Painter.new(atlas: Atlas) -> Painter {
  Painter { atlas, territory: territory.paint(atlas, borders.of(atlas)) }
}

pub fn Painter.draw(self, canvas: HTMLCanvasElement, camera: Camera, time: F32) {
  frame = Frame.new(canvas)
  blur = camera.shown().size.y / F32(frame.height)
  frame.render_to_screen(ground.deep_sea, (edit pass) => {
    pass.camera = camera.shown()
    pass.fill(pixel => {
      at = pixel.position_2d()
      ground.color_at(at, pixel.sample(@territory, territory.uv(at)), time, blur)
    })
  })
}
