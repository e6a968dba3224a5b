import widgets/shortcuts { Command }
import widgets/toasts
import ./views/masthead { Masthead }
import ./views/reports { Reports }
import ./views/style_grid { StyleGrid }
import ./worksheet

type Shortcut = undo | redo

const commands = [
  Command { id: Shortcut.undo, label: "Undo", keys: "mod+z" },
  Command { id: Shortcut.redo, label: "Redo", keys: "mod+shift+z" },
  Command { id: Shortcut.redo, label: "Redo", keys: "mod+y" },
]

view Page() {
  var listener = shortcuts.Listener()

  <div class="page" on.keydown={if @listener.press(event, commands) is some(id) { run(id) }}>
    <Masthead/>
    <main>
      if worksheet.was_unreadable {
        <p class="alert warning" role="alert">
          "The worksheet that was saved in this browser couldn't be read, so this is the sample."
        </p>
      }
      <StyleGrid/>
      <Reports/>
    </main>
    <toasts.ToastList/>
  </div>
}

fn run(shortcut: Shortcut) {
  match shortcut {
    :undo => worksheet.undo()
    :redo => worksheet.redo()
  }
}
