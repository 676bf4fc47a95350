// Stands in for the board until the day has what a session needs.
import icons { Icon }
import ../store
import ./games_tab
import ./people_tab
import ./table_dialog

pub view Setup() {
  <section class="panel setup">
    <h2>"Set up your day"</h2>
    <Step
      title="Who's coming?"
      hint="List the designers and any other players, with the hours that they can stay."
      is_done={not store.day.people.is_empty()}
    >
      <button on.click={people_tab.add_people()}>"Add people"</button>
    </Step>
    <Step
      title="What are they bringing?"
      hint="Each game has a designer, and takes some time to teach."
      is_done={not store.day.games.is_empty()}
    >
      <button disabled={store.day.people.is_empty()} on.click={games_tab.add_game()}>
        "Add a game"
      </button>
    </Step>
    <Step
      title="Where will they sit?"
      hint="You'll draw the sessions on these tables."
      is_done={not store.day.tables.is_empty()}
    >
      <button on.click={table_dialog.add_table()}>"Add a table"</button>
    </Step>
  </section>
}

view Step(title: Str, hint: Str, is_done: Bool, children: view()) {
  <div class="step" class.done={is_done}>
    <span class="tick">
      <Icon name={if is_done { icons.circle_check } else { icons.circle_dashed }}/>
    </span>
    <div><strong>{title}</strong><p class="hint">{hint}</p></div>
    children()
  </div>
}
