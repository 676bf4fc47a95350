import icons { Icon }
import widgets/shortcuts { Command }
import widgets/toasts
import widgets/tooltips
import ./rules/moves
import ./store
import ./views/masthead { Masthead }
import ./views/session_dialog { SessionDialog }
import ./views/tables_tab { TablesTab }

type Shortcut = undo | redo

const commands = [
  Command { id: Shortcut.undo, label: "Undo", keys: "mod+z" },
  Command { id: Shortcut.redo, label: "Redo", keys: "mod+shift+z" },
]

view Page() {
  var listener = shortcuts.Listener()

  fn press(key: KeyEvent) {
    shortcut = @listener.press(key, commands) else return
    match shortcut {
      :undo => store.undo_change()
      :redo => store.redo_change()
    }
  }

  <div class="app" on.keydown={press(event)}>
    <Masthead/>
    <div class="toolbar"><NewSession/></div>
    <main><TablesTab/></main>
    if store.editing is some(subject) { <Editor subject={subject}/> }
    <toasts.ToastList/>
    <tooltips.Tooltips/>
  </div>
}

view NewSession() {
  session = moves.fresh_session(store.day) else return

  <button class="primary" on.click={store.open_editor(:session(session))}>
    <Icon name={icons.plus}/>
    "New session"
  </button>
}

view Editor(subject: store.Subject) {
  match subject {
    :session(session) => <SessionDialog key={session.id} original={session}/>
  }
}
