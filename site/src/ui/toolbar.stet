// The buttons that float over the map.
import icons { Icon }
import ../game { Speed }

pub view Toolbar() {
  <div class="toolbar">
    <div class="segmented" role="group" aria-label="Speed">
      <SpeedButton speed={:paused} icon={icons.pause}/>
      <SpeedButton speed={:normal} icon={icons.play}/>
      <SpeedButton speed={:fast} icon={icons.fast_forward}/>
    </div>
    <div class="segmented" role="group" aria-label="History">
      <button
        aria-label="Undo"
        data-tip="Undo"
        disabled={not game.history.can_undo()}
        on.click={game.undo()}
      >
        <Icon name={icons.undo_2}/>
      </button>
      <button
        aria-label="Redo"
        data-tip="Redo"
        disabled={not game.history.can_redo()}
        on.click={game.redo()}
      >
        <Icon name={icons.redo_2}/>
      </button>
    </div>
    <div class="segmented">
      <button aria-pressed={game.shows_supply_lines} on.click={game.toggle_supply_lines()}>
        <Icon name={icons.spline}/>
        "Supply lines"
      </button>
    </div>
  </div>
}

view SpeedButton(speed: Speed, icon: icons.Drawing) {
  <button
    aria-label={speed.title}
    data-tip={speed.title}
    aria-pressed={game.speed == speed}
    on.click={game.set_speed(speed)}
  >
    <Icon name={icon}/>
  </button>
}
