// The keys for Undo and Redo.
import widgets/shortcuts { Command }
import ../worksheet

type Shortcut = undo | redo

const commands = [
  Command { id: Shortcut.undo, label: "Undo", keys: "mod+z" },
  Command { id: Shortcut.redo, label: "Redo", keys: "mod+shift+z" },
  Command { id: Shortcut.redo, label: "Redo", keys: "mod+y" },
]

var listener = shortcuts.Listener()

// A text field keeps these keys, for its own typing.
pub fn press(key: KeyEvent) {
  shortcut = @listener.press(key, commands) else return
  match shortcut {
    :undo => worksheet.undo()
    :redo => worksheet.redo()
  }
}

// For a field whose typing has been saved. Its own Undo would change its text and not the sheet.
pub fn press_in_saved_field(key: KeyEvent) { press(KeyEvent { ..key, in_text_field: false }) }
