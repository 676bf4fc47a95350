// Edits a person, or adds any number of people who have the same hours.
import unicode
import widgets/dialog
import ../rules/day { Person, PersonId }
import ../rules/names
import ../store
import ./fields { FormButtons, Problem, TimeSelect, remove_and_close, save_and_close }

pub view PersonDialog(original: Person) {
  var typed = original.name
  var arrives: Int = original.arrives
  var leaves: Int = original.leaves
  var is_away = original.is_away
  var problem: Text? = none
  live is_new = not store.day.people.has(original.id)

  fn save() {
    entered: List<Text> = if @is_new { names.split(@typed) } else { [unicode.trim(@typed)] }
    others = store.day.people.values().filter(person => person.id != original.id)
    @problem = names.problem(entered, others.map(person => person.name))
    if @leaves <= @arrives { @problem = "The leaving time has to be after the arrival." }
    if @problem is not none { return }
    save_and_close(day => {
      for name in entered {
        id = if @is_new { PersonId(day.unused_id()) } else { original.id }
        day.put_person(Person { id, name, arrives: @arrives, leaves: @leaves, is_away: @is_away })
      }
    })
  }

  fn remove() {
    games = store.day.games_by(original.id).size
    advice = "Instead, you could set a leaving time for {original.name}, or mark them away."
    remove_and_close(
      original.name,
      games,
      "game",
      day => day.remove_person(original.id),
      advice: advice,
    )
  }

  <dialog.AlertDialog aria-labelledby="dialog-title" on.close={store.close_editor()}>
    <form on.submit={save()}>
      <h2 id="dialog-title">
        if @is_new { "Add people" } else { "Edit {original.name}" }
      </h2>
      if @is_new {
        <label>
          "Names"
          <textarea
            placeholder="One name, or paste your whole sign-up list"
            value={edit @typed}
          ></textarea>
        </label>
      } else {
        <label>"Name" <input value={edit @typed}/></label>
      }
      <div class="pairs">
        <TimeSelect label="Arrives" time={@arrives} on.pick={@arrives = value}/>
        <TimeSelect label="Leaves" time={@leaves} on.pick={@leaves = value}/>
      </div>
      <label>
        <input type="checkbox" role="switch" checked={edit @is_away}/>"Away this meeting"
      </label>
      <Problem message={@problem}/>
      <FormButtons add_label="Add them" is_new={@is_new} on.remove={remove()}/>
    </form>
  </dialog.AlertDialog>
}
