// The buttons that float over the map.
import icons { Icon }
import ../game { Speed }

pub view Toolbar() {
  <div class="toolbar">
    <div class="segmented" role="group" aria-label="Speed">
      <SpeedButton speed={:paused} icon={icons.pause}/>
      <SpeedButton speed={:normal} icon={icons.play}/>
      <SpeedButton speed={:fast} icon={icons.fast_forward}/>
    </div>
  </div>
}

view SpeedButton(speed: Speed, icon: icons.Drawing) {
  <button
    aria-label={speed.title}
    data-tip={speed.title}
    aria-pressed={game.speed == speed}
    on.click={game.set_speed(speed)}
  >
    <Icon name={icon}/>
  </button>
}
