// Adds, renames or removes a table.
import unicode
import widgets/dialog
import ../rules/day { Table, TableId }
import ../rules/names
import ../store
import ./fields { FormButtons, Problem, remove_and_close, save_and_close }

pub fn add_table() {
  id = TableId(store.day.unused_id())
  store.open_editor(:table(Table { id, name: "Table {store.day.tables.size + 1}" }))
}

pub view TableDialog(original: Table) {
  var typed = original.name
  var problem: Text? = none
  live is_new = not store.day.tables.has(original.id)

  fn save() {
    name: Text = unicode.trim(@typed)
    others = store.day.tables.values().filter(other => other.id != original.id)
    @problem = names.problem([name], others.map(other => other.name))
    if @problem is none {
      save_and_close(day => day.put_table(Table { ..original, name }))
    }
  }

  fn remove() {
    sessions = store.day.sessions.count((_, session) => session.table == original.id)
    remove_and_close(original.name, sessions, "session", day => day.remove_table(original.id))
  }

  <dialog.AlertDialog aria-labelledby="dialog-title" on.close={store.close_editor()}>
    <form on.submit={save()}>
      <h2 id="dialog-title">
        if @is_new { "New table" } else { "Edit {original.name}" }
      </h2>
      <label>"Name" <input value={edit @typed}/></label>
      <Problem message={@problem}/>
      <FormButtons add_label="Add table" is_new={@is_new} on.remove={remove()}/>
    </form>
  </dialog.AlertDialog>
}
