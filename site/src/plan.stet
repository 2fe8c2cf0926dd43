// The week that's being planned.
import storage
import widgets/dialog
import widgets/menus
import ./focus
import ./history { Snapshot }
import ./notices
import ./rules/advice { best_move }
import ./rules/calendar { Session }
import ./rules/calls { total_waiting }
import ./rules/changes { Change, Place }
import ./rules/edits { Edit, why_sent_back }
import ./rules/first_draft { first_draft, first_selection, matches_first_draft }
import ./rules/moves { Direction, Target, join_to, landing, move_to, portion }
import ./rules/outline { Row, rows_of }
import ./rules/sentences { new_hours, sentence_for }
import ./rules/time_text { clock }
import ./rules/timetable { Part, Timed, split_step }
import ./rules/unplaced_rows { unplaced_id, unplaced_rows, unplaced_title }
import ./rules/week { Refusal, Week }
import ./rules/week_hours { Hours }
import ./selection

// Only `:unsent` outlasts a crash of the browser. Until a week is saved there, the page goes on
// from any that an earlier version left in `:local`.
live inherited = storage.slot("week", first_draft())

live saved =
  storage.slot("week", @inherited.value, area: :unsent, on.outside_change: follow_other_tab())

// The row that the person is being asked how to split.
pub var splitting: Row? = none

// The session whose hours the person is being asked for.
pub var setting_hours: Session? = none

pub live week = @saved.value
pub live soloist = @week.program.soloist

pub live is_save_unreadable =
  @saved.is_unreadable or (@saved.found is none and @inherited.is_unreadable)

pub live is_first_draft = matches_first_draft(@week)
pub live rows = rows_of(@week.hours, @week.parts) + unplaced_rows(@week.unplaced())
pub live waiting = total_waiting(@week.hours, @week.parts)
pub fn row_with(id: Str) -> Row? { @rows.first_where(it => it.id == id) }

pub fn step(direction: Direction) {
  if not selection.row.is_movable() { return notices.refuse("Days and sessions stay as they're booked.") }
  if not selection.row.is_placed() {
    return notices.refuse("This isn't yet placed, so drag it or use Move to… instead.")
  }

  place = moves.step(selection.row, direction, @rows)
    else return notices.refuse("The week has no {direction.name} place.")
  move(copy selection.row, :at(place))
}

pub fn begin_move() {
  if not selection.row.is_movable() { return notices.refuse("A day or a session can't be moved.") }
  menus.open_menu("move-menu")
}

pub fn move(moved: Row, target: Target) {
  change = move_to(moved, target, @week.parts) else return
  make(change, "Moved {moved.full_title()} to", moved)
}

pub fn make_best_move() {
  catch_up()
  if best_move(@week) is some(best) {
    move(best.row, :at(best.place))
  } else {
    notices.say("No single move would cut the waiting without adding a call.")
  }
}

pub fn begin_split() {
  if selection.row.level != :movement { return notices.refuse("Only a movement can be split.") }
  if selection.row.minutes() < 2 * split_step { return notices.refuse("This is too short to split.") }
  @splitting = selection.row
}

pub fn cancel_split() { @splitting = none }

pub fn split(row: Row, minutes: Int, place: Place) {
  catch_up()
  if @splitting is none { return }

  make(portion(row, minutes).to(place), "Split {minutes} min of {row.full_title()} off to", row)
  @splitting = none
}

// The parts in sessions that this movement's row could be joined to, in the outline's order.
pub fn other_parts(row: Row) -> List<Timed> {
  id = row.movement()?.id
  @rows
    .filter(it => it.part() is some(part) and part.movement.id == id and it.id != row.id)
    .map(it => it.times[0])
}

pub fn begin_join() {
  movement = selection.row.movement() else return notices.refuse("Only a movement can be joined.")
  if other_parts(selection.row).is_empty() {
    qualifier = if selection.row.minutes() < movement.minutes { " in a session" } else { "" }
    return notices.refuse("This movement has no other part{qualifier}.")
  }

  menus.open_menu("join-menu")
}

pub fn join(row: Row, into: Part) {
  make(join_to(row, into), "Joined {row.full_title()} on", row)
}

// Makes a change to a row, or says why not. It then selects the row where it lands, and ends the
// sentence `deed` with where that is.
fn make(change: Change, deed: Str, changed: Row) {
  // Another tab may have removed the row, and given its ids to something else.
  catch_up()
  is_current = row_with(changed.id) is some(it)
    and it.part_ids() == changed.part_ids()
    and it.movements() == changed.movements()
  if not is_current { return notices.refuse(Refusal.senseless.reason(@soloist)) }

  before = @saved.change(it => {
    unchanged = copy it
    it.apply(change)
    unchanged
  }) catch refusal {
    return notices.refuse(refusal.reason(@soloist))
  }

  var destination = Text(unplaced_title)
  if landing(change, before.parts, @week) is some(timed) {
    landed = @rows.first_where(it => it.level == changed.level and it.times.has(timed))
      else panic("every part has its rows")
    selection.select(landed.id)
    destination = "{timed.part.session.title()} at {clock(timed.start)}"
  } else {
    selection.select(unplaced_id(changed.level, changed.movements()[0]))
  }

  history.record(Snapshot { week: before, selected_id: changed.id })
  focus.rescue()
  notices.say(sentence_for("{deed} {destination}", before, @week))
}

pub fn begin_hours() {
  if selection.row.level != :session { return notices.refuse("Only a session has hours.") }
  @setting_hours = selection.row.session
}

pub fn cancel_hours() { @setting_hours = none }

// Fails if the week refuses the hours, and then the form stays open.
pub fn set_hours(session: Session, hours: Hours) {
  catch_up()
  if @setting_hours is none {
    notices.say("The week was changed in another tab, so these hours weren't saved.")
    return
  }

  if hours != @week.hours.of(session) {
    before = copy @week
    @saved.change(it => it.set_hours(session, hours))
    selection.select(session.name)
    history.record(Snapshot { week: before, selected_id: session.name })
    focus.rescue()
    notices.say(new_hours(before, @week).join(" "))
  }

  @setting_hours = none
}

pub fn edit_program(program_edit: Edit) {
  // An edit names things by their ids, so it's only made to the program that it was meant for.
  seen = copy @week.program
  catch_up()
  if @week.program != seen {
    notices.say("The program was changed in another tab, so this edit wasn't made.")
    return
  }

  edited = program_edit.applied_to(seen)
  if edited == seen { return }

  (before, rows_before) = (copy @week, copy @rows)
  sent_back = @saved.change(it => it.adopt(edited))
  changed_id = row_edited(rows_before, program_edit, sent_back)
  selection.select(row_edited(@rows, program_edit, sent_back))
  history.record(Snapshot { week: before, selected_id: changed_id })
  focus.rescue()

  notices.say(sentence_for(program_edit.deed(seen), before, @week))
  if why_sent_back(sent_back, @soloist) is some(why) { notices.say("{notices.news} {why}") }
}

// The id of the last of these rows that an edit is about, since that's where minutes come and go.
// If there's none, it's the selected one.
fn row_edited(among: [Row], program_edit: Edit, sent_back: [Part]) -> Text {
  for row in reverse among {
    is_edited = match program_edit {
      :put_work(it) | :remove_work(it) => row.level == :work and row.movements()[0].work.id == it.id
      :put_movement(it) | :remove_movement(it) => row.movement()?.id == it.id
      :set_soloist(_) | :clear => sent_back.any(
        part => row.part_ids() == [part.id] or row.id == unplaced_id(:movement, part.movement)
      )
    }

    if is_edited { return row.id }
  }

  selection.id
}

pub table Erasure | question: Str          | loss: Str {
  week            | "Start over?"          | "Your works, soloist, hours and running order will go. The sample program and its first draft will take their place."
  program         | "Begin a new program?" | "Every work and movement will go, and the running order with them. The soloist and the hours will stay."
}

pub fn begin_erase(erasure: Erasure) {
  catch_up()
  ask_to_erase(erasure)
}

action ask_to_erase(erasure: Erasure) {
  skip if running

  seen = copy @week
  is_agreed =
    await dialog.confirm(erasure.question, erasure.loss, accept: "Erase", is_destructive: true)
  if not is_agreed { return }

  catch_up()
  if @week != seen {
    notices.say("The week was changed in another tab, so nothing was erased.")
    return
  }

  match erasure {
    :week => start_over()
    :program => edit_program(:clear)
  }
}

fn start_over() {
  before = Snapshot { week: @week, selected_id: selection.id }
  @saved.set(first_draft())
  selection.select(first_selection)
  notices.say(sentence_for("Back to the first draft", before.week, @week))
  history.record(before)
  focus.rescue()
}

// A tab that was frozen in the background hasn't heard what the others saved meanwhile. If they
// saved anything, this runs `follow_other_tab`.
pub fn catch_up() { @saved.read_again() }

pub fn restore(week: Week) { @saved.set(week) }

// Undo would erase the other tab's work, and what a dialog was asking about may have changed.
fn follow_other_tab() {
  history.forget()
  @splitting = none
  @setting_hours = none
  ask_to_erase.stop()
  notices.say("The week was changed in another tab, or restored after a crash.")
  focus.rescue()
}
