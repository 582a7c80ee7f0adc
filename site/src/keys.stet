// Keyboard shortcuts. They leave the arrow keys to the sliders.
import widgets/shortcuts { Command, Listener }
import ./game
import ./looking

pub type Move = fire | slide(Int) | swing(Int) | stop_looking

pub const commands: List<Command<Move>> = [
  Command { id: :slide(-1), label: "Move the entry counterclockwise", keys: "a" },
  Command { id: :slide(1), label: "Move the entry clockwise", keys: "d" },
  Command { id: :swing(-1), label: "Swing the lamp counterclockwise", keys: "s" },
  Command { id: :swing(1), label: "Swing the lamp clockwise", keys: "w" },
  Command { id: :fire, label: "Fire the flash", keys: "f" },
  Command { id: :stop_looking, label: "Stop looking back", keys: "escape" },
]

var listener = Listener()

pub fn press(event: KeyEvent) {
  move = @listener.press(event, commands) else return
  match move {
    :fire => game.fire()
    :slide(spots) => game.nudge(spots: spots)
    :swing(tilt) => game.nudge(tilt: tilt)
    :stop_looking => looking.stop()
  }
}
