// The page, which finds a GPU and draws the world on every frame.
import browser
import gpu
import graphics
import widgets/toasts
import widgets/tooltips
import ./art/painter { Painter, Scene }
import ./game
import ./ui/keys
import ./ui/labels { Labels }
import ./ui/map_view { MapView }
import ./ui/panel { Panel }
import ./ui/toolbar { Toolbar }

var has_gpu: Bool? = none

// A browser may take its GPU away, as after a long sleep, and then have none for a while.
task find_gpu {
  loop {
    @has_gpu = await gpu.start()
    if @has_gpu == true {
      await gpu.lost()
      @has_gpu = none
    }

    await sleep(2s)
  }
}

task paint {
  run while @has_gpu == true and map_view.screen is some(canvas)

  var artist = Painter()
  loop {
    _ = await Window.next_frame()
    graphics.resize_to_display(canvas)
    map_view.measure(canvas)
    draw(edit artist, canvas)
  }
}

fn draw(edit artist: Painter, canvas: HTMLCanvasElement) {
  artist.draw(canvas, Scene {
    world: game.world,
    law: game.policy.law,
    atlas: game.shown_atlas,
    draft: game.draft?.points else [],
    selected: game.selected,
    route: game.marked_route,
    shows_supply_lines: game.shows_supply_lines,
    camera: map_view.viewpoint,
  })
}

view Page() {
  <main class="light" on.keydown={keys.press(event)}>
    <div class="map">
      <MapView/>
      if @has_gpu == true and map_view.is_measured { <Labels/> }
      <Toolbar/>
      if @has_gpu == false {
        <p class="hint">"This page needs WebGPU."</p>
      } else if not game.history.can_undo() {
        <p class="hint">"Drag across the island to draw a border, or ring a town."</p>
      }
    </div>
    <Panel/>
    <keys.Help/>
    <tooltips.Tooltips/>
    <toasts.ToastList/>
  </main>
}
