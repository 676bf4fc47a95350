// Adds or edits a game.
import text_search
import unicode
import widgets/combobox { Option }
import widgets/dialog
import ../rules/clock
import ../rules/day { Color, Game, Person, PersonId, longest_teaching }
import ../rules/names
import ../store
import ./fields { FormButtons, NumberSelect, Problem, remove_and_close, save_and_close }
import ./tokens { Meeple }

const teach_lengths = List.filled_by(longest_teaching / 5, at => (at + 1) * 5)

pub view GameDialog(original: Game) {
  var game = original
  var problem: Text? = none
  live is_new = not store.day.games.has(original.id)

  fn save() {
    title: Text = unicode.trim(@game.title)
    others = store.day.games.values().filter(other => other.id != original.id)
    @problem = names.problem([title], others.map(other => other.title))
    if @problem is none { save_and_close(day => day.put_game(Game { ..@game, title })) }
  }

  fn remove() {
    sessions = store.day.sessions.count((_, session) => session.game == original.id)
    remove_and_close(original.title, sessions, "session", day => day.remove_game(original.id))
  }

  <dialog.AlertDialog aria-labelledby="dialog-title" on.close={store.close_editor()}>
    <form on.submit={save()}>
      <h2 id="dialog-title">
        if @is_new { "New game" } else { "Edit {original.title}" }
      </h2>
      <label>"Name" <input value={edit @game.title}/></label>
      <div class="pairs">
        <NumberSelect
          label="Designer"
          number={Int(@game.designer)}
          choices={store.day.people.keys().map(id => Int(id))}
          describe={id => store.day.person(PersonId(id)).name}
          on.pick={@game.designer = PersonId(value)}
        />
        <NumberSelect
          label="Time to teach"
          number={@game.teach_minutes}
          choices={teach_lengths}
          describe={minutes => clock.length_label(minutes)}
          on.pick={@game.teach_minutes = value}
        />
      </div>
      <PastPlayers designer={@game.designer} chosen={edit @game.known_by}/>
      <ColorChoice color={edit @game.color}/>
      <Problem message={@problem}/>
      <FormButtons add_label="Add game" is_new={@is_new} on.remove={remove()}/>
    </form>
  </dialog.AlertDialog>
}

fn option_for(person: Person) -> Option { Option { value: "{Int(person.id)}", label: person.name } }

view PastPlayers(designer: PersonId, edit chosen: List<PersonId>) {
  var search = ""
  live people = store.day.people.values().filter(person => person.id != designer)

  // The designer isn't listed, but still has to know the game if it passes to someone else.
  fn choose(options: List<Option>) {
    listed = @people.filter(it => options.has(option_for(it))).map(it => it.id)
    @chosen = listed + @chosen.filter(it => it == designer)
  }

  <div class="past-players">
    <label for="past-players">"Played it before today"</label>
    <combobox.MultiSelect
      id="past-players"
      chosen={@people.filter(it => @chosen.has(it.id)).map(option_for)}
      options={@people.filter(it => text_search.contains(it.name, @search)).map(option_for)}
      on.search={@search = value}
      on.change={choose(value)}
    />
  </div>
}

view ColorChoice(edit color: Color) {
  <div class="swatches" role="group" aria-label="Color">
    for choice in Color.all {
      <button
        type="button"
        class="ghost icon"
        aria-label={choice.name}
        aria-pressed={@color == choice}
        data-color={choice}
        on.click={@color = choice}
      >
        <Meeple/>
      </button>
    }
  </div>
}
