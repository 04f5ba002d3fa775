// The keyboard's shortcuts, and the sheet that lists them.
import widgets/dialog
import widgets/shortcuts { Command }
import ../game/clock
import ../game/decisions
import ../game/drawing
import ../game/inspector
import ./map_view
import ./toolbar

type Order = pause | hurry | supply_lines | undo | redo | cancel | help

const commands: List<Command<Order>> = [
  Command { id: :pause, label: "Pause or play", keys: "p" },
  Command { id: :hurry, label: "Hurry", keys: "h" },
  Command { id: :supply_lines, label: "Show or hide the supply lines", keys: "s" },
  Command { id: :undo, label: "Undo", keys: "mod+z" },
  Command { id: :redo, label: "Redo", keys: "mod+shift+z" },
  Command { id: :cancel, label: "Drop the line or the selection", keys: "escape" },
  Command { id: :help, label: "Show these keys", keys: "?" },
]

var listener = shortcuts.Listener()
var shows_help = false

pub fn press(event: KeyEvent) {
  order = @listener.press(event, commands) else return
  match order {
    :pause => clock.set_speed(if clock.speed == :paused { :normal } else { :paused })
    :hurry => clock.set_speed(if clock.speed == :fast { :normal } else { :fast })
    :supply_lines => toolbar.toggle_supply_lines()
    :undo => decisions.undo()
    :redo => decisions.redo()
    :cancel => if drawing.draft is none { inspector.select(none) } else { drawing.abandon_border() }
    :help => @shows_help = true
  }
}

pub view Help() {
  if @shows_help {
    <dialog.Dialog aria-label="Keys" on.close={@shows_help = false}>
      <h2>"Keys"</h2>
      <shortcuts.Sheet commands={commands}/>
      <p>"Tab to the map to draw on it. {map_view.pen_help}"</p>
      <button on.click={@shows_help = false}>"Done"</button>
    </dialog.Dialog>
  }
}
