// What this tab does when another one saves the week.
import ./dialogs
import ./focus
import ./history
import ./notices
import ./plan
import ./rules/outline { Row }
import ./rules/requests { Request }
import ./rules/week { Refusal, Week }

var saves_heard = 0

// Undo would erase the other tab's work, and what a dialog was asking about may have changed.
pub fn follow() {
  @saves_heard += 1
  history.forget()
  dialogs.close_all()
  notices.say("The week was changed in another tab, or restored after a crash.")
  focus.rescue()
}

// Catches up, and says so if what another tab has done calls this request off. `seen` is the week
// that it was meant for. Each kind of request relies on a different amount of that.
pub fn got_in_first(request: Request, seen: Week) -> Bool {
  heard_before = copy @saves_heard
  plan.catch_up()
  has_saved = @saves_heard > heard_before

  match request {
    // Any save closes Split… and Hours…, and a tab that slept does as if it had heard in time. For
    // a split, `follow` has said enough.
    :rearrange(_, :split(_), _) if has_saved => {}
    :set_hours(_, _) if has_saved =>
      notices.say("The week was changed in another tab, so these hours weren't saved.")

    // The person agreed to lose just the week that they saw.
    :start_over | :edit_program(:clear) if plan.week != seen =>
      notices.say("The week was changed in another tab, so nothing was erased.")

    // An edit names things by their ids, so it needs the same program, in any running order.
    :edit_program(_) if plan.week.program != seen.program =>
      notices.say("The program was changed in another tab, so this edit wasn't made.")

    // A row only has to be there still.
    :rearrange(row, _, _) if not is_current(row) =>
      notices.refuse(Refusal.senseless.reason(plan.soloist))
    else => return false
  }

  true
}

// Another tab may have removed the row, and given its ids to something else.
fn is_current(row: Row) -> Bool {
  plan.row_with(row.id) is some(it)
    and it.part_ids() == row.part_ids()
    and it.movements() == row.movements()
}
