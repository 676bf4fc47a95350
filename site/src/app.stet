import widgets/shortcuts { Command }
import widgets/tooltips
import ./store
import ./views/masthead { Masthead }
import ./views/tables_tab { TablesTab }

type Shortcut = undo | redo

const commands = [
  Command { id: Shortcut.undo, label: "Undo", keys: "mod+z" },
  Command { id: Shortcut.redo, label: "Redo", keys: "mod+shift+z" },
]

view Page() {
  var listener = shortcuts.Listener()

  fn press(key: KeyEvent) {
    shortcut = @listener.press(key, commands) else return
    match shortcut {
      :undo => store.undo_change()
      :redo => store.redo_change()
    }
  }

  <div class="app" on.keydown={press(event)}>
    <Masthead/>
    <main><TablesTab/></main>
    <tooltips.Tooltips/>
  </div>
}
