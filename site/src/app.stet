import icons { Icon }
import widgets/dialog
import widgets/shortcuts { Command }
import widgets/tabs
import widgets/toasts
import widgets/tooltips
import ./rules/moves
import ./store
import ./views/game_dialog { GameDialog }
import ./views/games_tab { GamesTab }
import ./views/masthead { Masthead }
import ./views/people_tab { PeopleTab }
import ./views/person_dialog { PersonDialog }
import ./views/session_dialog { SessionDialog }
import ./views/tables_tab { TablesTab }

table Tab | label: Str {
  tables  | "Tables"
  people  | "People"
  games   | "Games"
}

type Shortcut = undo | redo

const commands = [
  Command { id: Shortcut.undo, label: "Undo", keys: "mod+z" },
  Command { id: Shortcut.redo, label: "Redo", keys: "mod+shift+z" },
]

var shown_tab = Tab.tables

view Page() {
  var listener = shortcuts.Listener()

  fn press(key: KeyEvent) {
    shortcut = @listener.press(key, commands) else return
    match shortcut {
      :undo => store.undo_change()
      :redo => store.redo_change()
    }
  }

  <div class="app" on.keydown={press(event)}>
    <Masthead/>
    <div class="toolbar">
      <tabs.Tabs
        id="views"
        aria-label="Views"
        items={Tab.all}
        selected={@shown_tab}
        on.select={@shown_tab = value}
      >
        view label(item) { {item.label} }
      </tabs.Tabs>
      <MainButton/>
    </div>
    <main>
      <tabs.Panel id="views">
        match @shown_tab {
          :tables => <TablesTab/>
          :people => <PeopleTab/>
          :games => <GamesTab/>
        }
      </tabs.Panel>
    </main>
    if store.editing is some(subject) { <Editor subject={subject}/> }
    <dialog.ConfirmDialog/>
    <toasts.ToastList/>
    <tooltips.Tooltips/>
  </div>
}

view MainButton() {
  match @shown_tab {
    :tables => <AddButton
      label="New session"
      disabled={moves.fresh_session(store.day) is none}
      on.click={tables_tab.add_session()}
    />
    :people => <AddButton label="Add people" on.click={people_tab.add_people()}/>
    :games => <AddButton
      label="New game"
      disabled={store.day.people.is_empty()}
      on.click={games_tab.add_game()}
    />
  }
}

view AddButton(label: Str, ...button) {
  <button class="primary" ...><Icon name={icons.plus}/>{label}</button>
}

view Editor(subject: store.Subject) {
  match subject {
    :session(session) => <SessionDialog key={session.id} original={session}/>
    :person(person) => <PersonDialog key={person.id} original={person}/>
    :game(game) => <GameDialog key={game.id} original={game}/>
  }
}
