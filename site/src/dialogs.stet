// The three dialogs that ask about the week as it stands: Split…, Hours… and the question before
// erasing.
import widgets/dialog
import ./changing
import ./notices
import ./plan
import ./rules/calendar { Session }
import ./rules/changes { Place }
import ./rules/moves { portion }
import ./rules/outline { Row }
import ./rules/timetable { split_step }
import ./selection

// The row that the person is being asked how to split.
pub var splitting: Row? = none

// The session whose hours the person is being asked for.
pub var setting_hours: Session? = none

pub fn close_all() {
  close_split()
  close_hours()
  ask_to_erase.stop()
}

pub fn begin_split() {
  if selection.row.level != :movement { return notices.refuse("Only a movement can be split.") }
  if selection.row.minutes() < 2 * split_step {
    return notices.refuse("This is too short to split.")
  }

  @splitting = selection.row
}

pub fn split(row: Row, minutes: Int, place: Place) {
  changing.make(:rearrange(row, :split(minutes), portion(row, minutes).to(place)), plan.week)
  close_split()
}

pub fn close_split() { @splitting = none }

pub fn begin_hours() {
  if selection.row.level != :session { return notices.refuse("Only a session has hours.") }
  @setting_hours = selection.row.session
}

pub fn close_hours() { @setting_hours = none }

pub table Erasure | question: Str          | loss: Str {
  week            | "Start over?"          | "Your works, soloist, hours and running order will go. The sample program and its first draft will take their place."
  program         | "Begin a new program?" | "Every work and movement will go, and the running order with them. The soloist and the hours will stay."
}

pub fn begin_erase(erasure: Erasure) {
  plan.catch_up()
  ask_to_erase(erasure)
}

action ask_to_erase(erasure: Erasure) {
  skip if running

  seen = copy plan.week
  is_agreed =
    await dialog.confirm(erasure.question, erasure.loss, accept: "Erase", is_destructive: true)
  if not is_agreed { return }

  match erasure {
    :week => changing.make(:start_over, seen)
    :program => changing.make(:edit_program(:clear), seen)
  }
}
