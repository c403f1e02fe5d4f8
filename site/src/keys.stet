// Drawing with the keyboard.
import widgets/shortcuts { Command }
import ./game
import ./rules/pile { bead_count }
import ./rules/sketch { full_height }

// There's a small step for each bead, so the keys can draw any pile.
const small_step = full_height / bead_count
const height_step = 5 * small_step

pub type Key = left | right | up | down | up_a_little | down_a_little | wipe

pub const commands: List<Command<Key>> = [
  Command { id: :left, label: "Pick the bin to the left", keys: "left" },
  Command { id: :right, label: "Pick the bin to the right", keys: "right" },
  Command { id: :up, label: "Raise the line", keys: "up" },
  Command { id: :down, label: "Lower the line", keys: "down" },
  Command { id: :up_a_little, label: "Raise it a little", keys: "shift+up" },
  Command { id: :down_a_little, label: "Lower it a little", keys: "shift+down" },
  Command { id: :wipe, label: "Wipe the sketch", keys: "backspace" },
]

var listener = shortcuts.Listener()

pub fn press(event: KeyEvent) {
  if game.phase != :drawing or game.is_paused { return }
  key = @listener.press(event, commands) else return
  match key {
    :left => game.nudge(-1, 0)
    :right => game.nudge(1, 0)
    :up => game.nudge(0, height_step)
    :down => game.nudge(0, -height_step)
    :up_a_little => game.nudge(0, small_step)
    :down_a_little => game.nudge(0, -small_step)
    :wipe => game.wipe()
  }
}
