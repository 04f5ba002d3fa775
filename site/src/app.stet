// The page, and the tasks that run its world, save its game and draw each frame.
import browser
import gpu
import graphics
import widgets/toasts
import widgets/tooltips
import ./art/painter { Painter, Scene }
import ./game/challenges
import ./game/clock
import ./game/decisions
import ./game/drawing
import ./game/inspector
import ./game/saving
import ./ui/keys
import ./ui/labels { Labels }
import ./ui/map_view { MapView }
import ./ui/panel { Panel }
import ./ui/toolbar { Toolbar }
import ./ui/viewport

task run_world {
  var last_frame = await Window.next_frame()
  loop {
    now = await Window.next_frame()

    // A hidden tab gets no frames, so the gap is limited.
    clock.advance(min(now - last_frame, 250.0) / 1000.0)
    last_frame = now
    inspector.follow_wagon()
  }
}

// The challenges are judged at the same moments as the panel's figures are taken.
task take_stock {
  loop {
    await sleep(500ms)
    clock.update_report()
    challenges.tick_those_met()
  }
}

task save {
  restart on decisions.policy, challenges.met

  saving.save(decisions.policy, challenges.met)
}

var has_gpu: Bool? = none

// A browser may take its GPU away, as after a long sleep, and then have none for a while.
task find_gpu {
  loop {
    @has_gpu = await gpu.start()
    if @has_gpu == true {
      await gpu.lost()
      @has_gpu = none
    }

    await sleep(2s)
  }
}

task paint {
  run while @has_gpu == true and map_view.screen is some(canvas)

  var artist = Painter()
  loop {
    _ = await Window.next_frame()
    graphics.resize_to_display(canvas)
    viewport.measure(canvas)
    draw(edit artist, canvas)
  }
}

fn draw(edit artist: Painter, canvas: HTMLCanvasElement) {
  artist.draw(canvas, Scene {
    world: clock.world,
    law: decisions.policy.law,
    atlas: drawing.shown_atlas,
    draft: drawing.draft?.points else [],
    selected: inspector.shown,
    route: inspector.marked_route,
    shows_supply_lines: toolbar.shows_supply_lines,
    camera: viewport.camera,
  })
}

view Page() {
  <main class="light" on.keydown={keys.press(event)}>
    <div class="map">
      <MapView/>
      if @has_gpu == true and viewport.is_measured { <Labels/> }
      <Toolbar/>
      if @has_gpu == false {
        <p class="hint">"This page needs WebGPU."</p>
      } else if not decisions.history.can_undo() {
        <p class="hint">"Drag across the island to draw a border, or ring a town."</p>
      }
    </div>
    <Panel/>
    <keys.Help/>
    <tooltips.Tooltips/>
    <toasts.ToastList/>
  </main>
}
