// The keyboard's shortcuts.
import widgets/shortcuts { Command }
import ./desk
import ./navigate

type Action = undo | redo | deselect

const commands = [
  Command { id: Action.undo, label: "Undo", keys: "mod+z" },
  Command { id: Action.redo, label: "Redo", keys: "mod+shift+z" },
  Command { id: Action.deselect, label: "Close the box, or stop tracing", keys: "escape" },
]

var listener = shortcuts.Listener()

pub fn press(event: KeyEvent) {
  chosen = @listener.press(event, commands) else return
  match chosen {
    :undo => desk.undo()
    :redo => desk.redo()
    :deselect => navigate.deselect()
  }
}
