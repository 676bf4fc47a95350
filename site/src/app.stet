import icons { Icon }
import widgets/dialog
import widgets/shortcuts { Command }
import widgets/tabs
import widgets/toasts
import widgets/tooltips
import ./store
import ./views/day_menu { FileDialog, TitleDialog }
import ./views/game_dialog { GameDialog }
import ./views/games_tab { GamesTab }
import ./views/handouts_tab { HandoutsTab }
import ./views/masthead { Masthead }
import ./views/people_tab { PeopleTab }
import ./views/person_dialog { PersonDialog }
import ./views/session_dialog { SessionDialog }
import ./views/setup { Setup }
import ./views/table_dialog { TableDialog }
import ./views/tables_tab { TablesTab }
import ./views/tell_list { TellList }

// The store withdraws its question if another tab changes the day. Any other would outlive the day
// that it was about.
claim never uses dialog.confirm except [store.replace_if_agreed]

table Tab  | label: Str {
  tables   | "Tables"
  people   | "People"
  games    | "Games"
  handouts | "Handouts"
}

type Shortcut = undo | redo

const commands = [
  Command { id: Shortcut.undo, label: "Undo", keys: "mod+z" },
  Command { id: Shortcut.redo, label: "Redo", keys: "mod+shift+z" },
]

var shown_tab = Tab.tables
live is_set_up = not store.day.games.is_empty() and not store.day.tables.is_empty()

view Page() {
  var listener = shortcuts.Listener()

  fn press(key: KeyEvent) {
    shortcut = @listener.press(key, commands) else return
    match shortcut {
      :undo => store.undo_change()
      :redo => store.redo_change()
    }
  }

  <div class="app" on.keydown={press(event)}>
    <Masthead/>
    if store.is_unreadable {
      <p class="alert warning">
        "The day that this browser saved couldn't be read, so here's the sample."
      </p>
    }
    <div class="toolbar">
      <tabs.Tabs
        id="views"
        aria-label="Views"
        items={Tab.all}
        selected={@shown_tab}
        on.select={@shown_tab = value}
      >
        view label(item) { {item.label} }
      </tabs.Tabs>
      <TabButtons/>
    </div>
    <main>
      <tabs.Panel id="views">
        match @shown_tab {
          :tables if @is_set_up => <TablesTab/>
          :tables => {
            <Setup/>
            <TellList plan={store.plan}/>
          }
          :people => <PeopleTab/>
          :games => <GamesTab/>
          :handouts => <HandoutsTab/>
        }
      </tabs.Panel>
    </main>
    if store.editing is some(subject) { <Editor subject={subject}/> }
    <dialog.ConfirmDialog/>
    <toasts.ToastList/>
    <tooltips.Tooltips/>
  </div>
}

view TabButtons() {
  match @shown_tab {
    :tables => {
      <button on.click={table_dialog.add_table()}><Icon name={icons.plus}/>"New table"</button>
      <AddButton label="New session" disabled={not @is_set_up} on.click={tables_tab.add_session()}/>
    }
    :people => <AddButton label="Add people" on.click={people_tab.add_people()}/>
    :games => {
      <AddButton
        label="New game"
        disabled={store.day.people.is_empty()}
        on.click={games_tab.add_game()}
      />
    }
    :handouts => {
      <button on.click={handouts_tab.copy_schedule()}>
        <Icon name={icons.clipboard}/>"Copy as text"
      </button>
      <button class="primary" on.click={Window.print()}><Icon name={icons.printer}/>"Print"</button>
    }
  }
}

view AddButton(label: Str, ...button) {
  <button class="primary" ...><Icon name={icons.plus}/>{label}</button>
}

view Editor(subject: store.Subject) {
  match subject {
    :session(session) => <SessionDialog key={session.id} original={session}/>
    :person(person) => <PersonDialog key={person.id} original={person}/>
    :game(game) => <GameDialog key={game.id} original={game}/>
    :table(table) => <TableDialog key={table.id} original={table}/>
    :title => <TitleDialog/>
    :file => <FileDialog/>
  }
}
