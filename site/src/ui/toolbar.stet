// The buttons that float over the map.
import icons { Icon }
import ../game/clock { Speed }
import ../game/decisions

pub var shows_supply_lines = false

pub fn toggle_supply_lines() { @shows_supply_lines = not @shows_supply_lines }

pub view Toolbar() {
  <div class="toolbar">
    <div class="segmented" role="group" aria-label="Speed">
      <SpeedButton speed={:paused} icon={icons.pause}/>
      <SpeedButton speed={:normal} icon={icons.play}/>
      <SpeedButton speed={:fast} icon={icons.fast_forward}/>
    </div>
    <div class="segmented" role="group" aria-label="History">
      <button
        aria-label="Undo"
        data-tip="Undo"
        disabled={not decisions.history.can_undo()}
        on.click={decisions.undo()}
      >
        <Icon name={icons.undo_2}/>
      </button>
      <button
        aria-label="Redo"
        data-tip="Redo"
        disabled={not decisions.history.can_redo()}
        on.click={decisions.redo()}
      >
        <Icon name={icons.redo_2}/>
      </button>
    </div>
    <div class="segmented">
      <button aria-pressed={@shows_supply_lines} on.click={toggle_supply_lines()}>
        <Icon name={icons.spline}/>
        "Supply lines"
      </button>
    </div>
  </div>
}

view SpeedButton(speed: Speed, icon: icons.Drawing) {
  <button
    aria-label={speed.title}
    data-tip={speed.title}
    aria-pressed={clock.speed == speed}
    on.click={clock.set_speed(speed)}
  >
    <Icon name={icon}/>
  </button>
}
