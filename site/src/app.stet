// The page, which finds a GPU and draws the world on every frame.
import browser
import gpu
import graphics
import shading { vec2 }
import widgets/tooltips
import ./art/painter { Painter }
import ./camera { Camera }
import ./game
import ./ui/toolbar { Toolbar }

var screen: HTMLCanvasElement? = none
var has_gpu: Bool? = none

// A browser may take its GPU away, as after a long sleep, and then have none for a while.
task find_gpu {
  loop {
    @has_gpu = await gpu.start()
    if @has_gpu == true {
      await gpu.lost()
      @has_gpu = none
    }

    await sleep(2s)
  }
}

task play {
  run while @has_gpu == true and @screen is some(canvas)

  artist = Painter(game.policy.atlas)
  var last_frame = await Window.next_frame()
  loop {
    now = await Window.next_frame()

    // A hidden tab gets no frames, so the gap is limited.
    game.advance(min(now - last_frame, 250.0) / 1000.0)
    last_frame = now
    graphics.resize_to_display(canvas)
    window = vec2(F32(max(canvas.client_width, 1)), F32(max(canvas.client_height, 1)))
    artist.draw(canvas, Camera { window }, game.world, game.policy.law)
  }
}

view Page() {
  <main class="light">
    <div class="map">
      <canvas role="img" aria-label="A map of an island" on.mount={@screen = element}></canvas>
      <Toolbar/>
      if @has_gpu == false { <p class="hint">"This page needs WebGPU."</p> }
    </div>
    <tooltips.Tooltips/>
  </main>
}
