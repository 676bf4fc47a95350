// The day that's open, which is kept in the browser, and the history of changes to it.
import storage
import extra/undo
import ./rules/day { Day }
import ./rules/plan { Plan }
import ./rules/sample

var history = undo.History<Day>.new(max_steps: 200)

// Undo would erase what another tab has done, so the history starts again from there.
live saved = storage.slot("day", sample.sample_day(), on.outside_change: forget_history())

pub live day = @saved.value
pub live plan = Plan.of(@day)
pub live can_undo = @history.can_undo()
pub live can_redo = @history.can_redo()

// The plan as it was before the latest change, so that the page can show what that did.
pub var previous: Plan? = none

pub fn change(make_change: fn(edit Day)) {
  var next = copy @day
  @history.change(edit next, make_change)
  save(next)
}

pub fn undo_change() {
  var next = copy @day
  @history.undo(edit next)
  save(next)
}

pub fn redo_change() {
  var next = copy @day
  @history.redo(edit next)
  save(next)
}

fn save(next: Day) {
  if next == @day { return }
  @previous = @plan
  @saved.set(next)
}

fn forget_history() {
  @history.clear()
  @previous = none
}
