// The keyboard's shortcuts.
import widgets/shortcuts { Command }
import ./cord
import ./discarding
import ./hand { Tool }
import ./panel
import ./pointer
import ./stage
import ./world { Pace }

type Action = choose(Tool) | undo | toggle(Pace) | start_over | thread | nudge(F64, F64)

// The aim moves this many pixels at a time.
const stride = 8.0

const colors = List.filled_by(cord.dye_count, dye => Command {
  id: Action.choose(:color(dye)),
  label: "Color {dye + 1}",
  keys: "{dye + 1}",
})

const others: List<Command<Action>> = [
  Command { id: :choose(:stone(:pebble)), label: "Pebble", keys: "p" },
  Command { id: :choose(:stone(:bead)), label: "Bead", keys: "b" },
  Command { id: :undo, label: "Undo", keys: "z" },
  Command { id: :undo, label: "Undo", keys: "mod+z" },
  Command { id: :toggle(:paused), label: "Pause", keys: "k" },
  Command { id: :toggle(:hurried), label: "Hurry", keys: "f" },
  Command { id: :start_over, label: "New hanging", keys: "shift+n" },
  Command { id: :thread, label: "Thread my own", keys: "t" },
  Command { id: :nudge(0.0, -stride), label: "Aim up", keys: "w" },
  Command { id: :nudge(-stride, 0.0), label: "Aim left", keys: "a" },
  Command { id: :nudge(0.0, stride), label: "Aim down", keys: "s" },
  Command { id: :nudge(stride, 0.0), label: "Aim right", keys: "d" },
]

var listener = shortcuts.Listener()

pub fn press(event: KeyEvent) {
  chosen = @listener.press(event, colors + others) else return
  match chosen {
    :choose(tool) => stage.choose(tool)

    // There's no redo, so a key that's held too long mustn't undo one tap after another.
    :undo => if not event.repeat { stage.undo() }
    :toggle(pace) => stage.toggle(pace)
    :start_over => discarding.start_over()
    :thread => panel.open()
    :nudge(across, down) => {
      pointer.nudge(across, down)

      // Enter should now tap the wall, and not press a button.
      Window.focus("wall")
    }
  }
}
