// Undo and Redo.
import extra/undo { History }
import ./focus
import ./notices
import ./plan
import ./rules/sentences { sentence_for }
import ./rules/week { Week }
import ./selection

pub data Snapshot { week: Week, selected_id: Text }

// Each side of a change selects the row that it changed, so that it's plain what Undo and Redo did.
data Step { before: Snapshot, after: Snapshot }

// The step that Undo would take back. `steps` has those before and after it.
var latest: Step? = none
var steps = History<Step?>.new()

pub live can_undo = @steps.can_undo()
pub live can_redo = @steps.can_redo()

// Makes a step of the change that has just been made.
pub fn record(take before: Snapshot) {
  @steps.record(@latest)
  @latest = Step { before, after: Snapshot { week: plan.week, selected_id: selection.id } }
}

pub fn forget() {
  @steps.clear()
  @latest = none
}

pub fn undo() {
  plan.catch_up()
  if copy @latest is some(undone) and @steps.undo(edit @latest) { restore(undone.before, "Undone") }
}

pub fn redo() {
  plan.catch_up()
  if @steps.redo(edit @latest) and copy @latest is some(redone) { restore(redone.after, "Redone") }
}

fn restore(state: Snapshot, deed: Str) {
  notices.say(sentence_for(deed, plan.week, state.week))
  plan.restore(state.week)
  selection.select(state.selected_id)
  focus.rescue()
}
