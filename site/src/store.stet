// The day that's open, which is kept in the browser, and the history of changes to it.
import storage
import extra/undo
import widgets/dialog
import widgets/toasts
import ./rules/cards
import ./rules/day { Day, Game, Person, Session, Table }
import ./rules/plan { Plan }
import ./rules/sample

// What a dialog is editing. It may not have been added to the day yet.
pub type Subject = session(Session) | person(Person) | game(Game) | table(Table) | title | file

pub data Question { title: Text, detail: Text, accept: Text, is_destructive: Bool = false }

// What a yes would put in this day's place. Balances are compared only with a day that follows on
// from this one, since another's ids stand for other people.
pub type Replacement = follows_on(Day) | another(Day)

// `loads` counts the times that another day has taken this one's place. An id stands for the same
// person only in versions that have the same count.
data Version { day: Day, loads: Int }

var history = undo.History<Version>.new(max_steps: 200)
var loads = 0

live saved = storage.slot("day", sample.sample_day(), on.outside_change: follow_other_tab())

pub live day = @saved.value
live version = Version { day: @day, loads: @loads }
pub live plan = Plan.of(@day)
pub live is_unreadable = @saved.is_unreadable
pub live can_undo = @history.can_undo()
pub live can_redo = @history.can_redo()

// The plan as it was before the latest change, so that the page can show what that did. It's
// none if that was another day.
pub var previous: Plan? = none

pub var editing: Subject? = none

pub fn open_editor(subject: Subject) { @editing = subject }

pub fn close_editor() { @editing = none }

pub fn finish_editing(make_change: fn(edit Day)) {
  change(make_change)
  close_editor()
}

pub fn change(make_change: fn(edit Day)) {
  var next = copy @version
  make_change(edit next.day)
  if next.day != @day { @history.record(@version) }
  save(next)
}

// Puts another day in this one's place, as one step of Undo.
pub fn load(day: Day) {
  if day != @day { @history.record(@version) }
  save(Version { day, loads: @loads + 1 })
  close_editor()
}

pub fn hand_out() { change(day => day = cards.handed_out(@plan.schedule)) }

pub fn take_back() { change(day => day.take_back()) }

pub fn clear_carried() { change(day => day.clear_carried()) }

pub action replace_if_agreed(replacement: Replacement, question: Question) {
  skip if running

  Question { title, detail, accept, is_destructive } = question
  if await dialog.confirm(title, detail: detail, accept: accept, is_destructive: is_destructive) {
    match replacement {
      :follows_on(next) => finish_editing(day => day = next)
      :another(next) => load(next)
    }
  }
}

pub fn undo_change() {
  var next = copy @version
  @history.undo(edit next)
  save(next)
}

pub fn redo_change() {
  var next = copy @version
  @history.redo(edit next)
  save(next)
}

fn save(next: Version) {
  // Loading the day that's already open clears the marks too, though there's nothing to save.
  if next.loads != @loads { @previous = none } else if next.day != @day { @previous = @plan }
  if next.day == @day { return }
  @loads = next.loads
  @saved.set(next.day)
}

// Undo, or a dialog or a question from earlier, could erase what the other tab has done.
fn follow_other_tab() {
  if @editing is not none or replace_if_agreed.running {
    toasts.show("Another tab changed this day, so your edit was closed.", kind: :warning)
  }

  replace_if_agreed.stop()
  close_editor()
  @history.clear()
  @previous = none
}
