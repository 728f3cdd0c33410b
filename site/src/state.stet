// The class that's being worked on. It's saved in the browser, and every change can be undone.
import storage
import extra/undo
import ./formats/sample
import ./rules/cohort { Cohort }
import ./rules/standing

var history = undo.History<Cohort>.new(max_steps: 200)

// Undoing past another tab's change would erase it.
live saved = storage.slot("class", Cohort(), on.outside_change: @history.clear())

pub live cohort = @saved.value
pub live standings = standing.of_all(@cohort)
pub live is_unreadable = @saved.is_unreadable
pub live can_undo = @history.can_undo()
pub live can_redo = @history.can_redo()

// Makes a change as one step.
pub fn change(make_change: fn(edit Cohort)) {
  var next = latest()
  before = copy next
  make_change(edit next)
  if next == before { return }
  @history.record(before)
  @saved.set(next)
}

pub fn go_back() {
  var next = latest()
  if @history.undo(edit next) { @saved.set(next) }
}

pub fn go_forward() {
  var next = latest()
  if @history.redo(edit next) { @saved.set(next) }
}

fn latest() -> Cohort {
  @saved.read_again()
  @saved.value
}

pub fn open_sample() { change(cohort => cohort = sample.draft()) }
