// The one way that the week is changed, apart from Undo and Redo.
import ./focus
import ./history { Snapshot }
import ./notices
import ./other_tabs
import ./plan
import ./rules/edits { Edit }
import ./rules/requests { Request }
import ./rules/week { Week }
import ./selection

// `seen` is the week that the person was looking at when they asked. If the week refuses the
// request, nothing changes and a toast gives the reason.
pub fn make(request: Request, take seen: Week) {
  make_or_fail(request, seen) catch refusal { notices.refuse(refusal.reason(plan.soloist)) }
}

// Hours… calls this, since it stays open and gives the reason itself.
pub fn make_or_fail(request: Request, take seen: Week) {
  if other_tabs.got_in_first(request, seen) or request.is_idle(plan.week) { return }

  rows_before = copy plan.rows
  receipt = plan.apply(request)
  selected_before = receipt.row_before(rows_before) else selection.id
  if receipt.row_after(plan.rows) is some(id) { selection.select(id) }
  history.record(Snapshot { week: receipt.before, selected_id: selected_before })
  notices.say(receipt.sentence())
  focus.rescue()
}

pub fn edit_program(program_edit: Edit) { make(:edit_program(program_edit), plan.week) }
