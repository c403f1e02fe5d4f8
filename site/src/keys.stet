// Drawing with the keyboard.
import widgets/shortcuts { Command }
import ./game

const height_step = 20

pub type Key = left | right | up | down | wipe

pub const commands: List<Command<Key>> = [
  Command { id: :left, label: "Pick the bin to the left", keys: "left" },
  Command { id: :right, label: "Pick the bin to the right", keys: "right" },
  Command { id: :up, label: "Raise the line", keys: "up" },
  Command { id: :down, label: "Lower the line", keys: "down" },
  Command { id: :wipe, label: "Wipe the sketch", keys: "backspace" },
]

var listener = shortcuts.Listener()

pub fn press(event: KeyEvent) {
  if game.phase != :drawing { return }
  key = @listener.press(event, commands) else return
  match key {
    :left => game.nudge(-1, 0)
    :right => game.nudge(1, 0)
    :up => game.nudge(0, height_step)
    :down => game.nudge(0, -height_step)
    :wipe => game.wipe()
  }
}
