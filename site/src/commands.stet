// The keyboard's shortcuts.
import browser
import widgets/shortcuts { Command }
import ./desk
import ./navigate

type Action = undo | redo | deselect

const commands = [
  Command { id: Action.undo, label: "Undo", keys: "mod+z" },
  Command { id: Action.redo, label: "Redo", keys: "mod+shift+z" },
  Command { id: Action.deselect, label: "Close the box, or stop tracing", keys: "escape" },
]

var listener = shortcuts.Listener()

pub fn press(event: KeyEvent) {
  // The listener would leave Ctrl+Z in a field to the browser.
  chosen = @listener.press(KeyEvent { ..event, in_text_field: false }, commands) else return
  match chosen {
    :undo => desk.undo()
    :redo => desk.redo()
    :deselect => navigate.deselect()
  }
}

// The browser's own undo goes back to whichever field was last typed in, so it never gets to change
// one. If it's asked for in that very field, as from a menu, the case's Undo runs instead.
pub fn replace_browser_undo(handle: EventHandle) {
  input = browser.event_of(handle)?.as<InputEvent>() else return
  kind = input.input_type
  if kind is not "historyUndo" | "historyRedo" { return }
  input.prevent_default()
  if input.target?.as<HTMLElement>()?.matches(":focus") != true { return }
  if kind == "historyUndo" { desk.undo() } else { desk.redo() }
}
