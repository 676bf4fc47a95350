// Renames the day, keeps it in a file, or starts another.
import browser
import icons { Icon }
import json
import unicode
import uploads
import widgets/dialog
import widgets/menus { MenuItem }
import widgets/toasts
import ../rules/day { Day }
import ../rules/next_day
import ../rules/sample
import ../store

pub view DayMenu() {
  <menus.Menu>
    view label() { "Day" <Icon name={icons.chevron_down}/> }
    <MenuItem on.click={store.open_editor(:title)}>"Rename…"</MenuItem>
    <MenuItem on.click={download()}>"Save to a file"</MenuItem>
    <MenuItem on.click={store.open_editor(:file)}>"Open a file…"</MenuItem>
    <hr/>
    <MenuItem
      on.click={replace_day(
        :follows_on(next_day.after(store.plan.schedule)),
        "The sessions are cleared, and everyone who's seated today will count as knowing their games. Everyone keeps their minutes given and received.",
      )}
    >
      "Plan the next meeting…"
    </MenuItem>
    <MenuItem disabled={store.day.carried.is_empty()} on.click={store.clear_carried()}>
      "Clear carried minutes"
    </MenuItem>
    <MenuItem
      on.click={replace_day(
        :another(Day("Playtest day")),
        "You'll start with no people, games or tables.",
      )}
    >
      "Start an empty day…"
    </MenuItem>
    <MenuItem
      on.click={replace_day(:another(sample.sample_day()), "The sample will take its place.")}
    >
      "Load the sample…"
    </MenuItem>
  </menus.Menu>
}

fn download() {
  Files.download(File([json.encode(store.day)], "{store.day.title}.json"))
}

fn replace_day(replacement: store.Replacement, detail: Text) {
  question = store.Question { title: "Replace this day?", detail, accept: "Replace it" }
  store.replace_if_agreed(replacement, question)
}

pub view TitleDialog() {
  var typed = store.day.title
  live title: Text = unicode.trim(@typed)

  <dialog.Dialog aria-labelledby="dialog-title" on.close={store.close_editor()}>
    <form on.submit={store.finish_editing(day => day.title = @title)}>
      <h2 id="dialog-title">"Rename the day"</h2>
      <label>"Name" <input value={edit @typed}/></label>
      <footer>
        <button type="button" on.click={store.close_editor()}>"Cancel"</button>
        <button class="primary" disabled={@title.is_empty()}>"Save"</button>
      </footer>
    </form>
  </dialog.Dialog>
}

pub view FileDialog() {
  var has_failed = false

  action open(file: File) {
    skip if running

    text = await Files.read_text(file)
    if json.try_decode<Day>(text else "") is some(opened) {
      toasts.show("Opened “{opened.title}”.")
      store.load(opened)
    } else {
      @has_failed = true
    }
  }

  <dialog.Dialog class="stack" aria-labelledby="dialog-title" on.close={store.close_editor()}>
    <h2 id="dialog-title">"Open a file"</h2>
    <p class="hint">"It takes the place of this day, which Undo can bring back."</p>
    <uploads.DropZone class="empty" on.files={for file in value { open(file) }}>
      <p>"Drop a saved day here, or"</p>
      <uploads.FileButton
        accept=".json"
        multiple={false}
        on.files={for file in value { open(file) }}
      >
        "Choose a file"
      </uploads.FileButton>
    </uploads.DropZone>
    if @has_failed {
      <p class="alert danger" role="alert">"That isn't a day that this page saved."</p>
    }
    <div class="row"><button class="end" on.click={store.close_editor()}>"Cancel"</button></div>
  </dialog.Dialog>
}
