// The week that's being planned, and the row that's selected in it.
import browser
import storage
import extra/undo { History }
import widgets/dialog
import widgets/menus
import widgets/toasts
import ./rules/advice { best_move }
import ./rules/calendar { Session }
import ./rules/calls { total_waiting }
import ./rules/changes { Change, Place }
import ./rules/edits { Edit, why_sent_back }
import ./rules/effect { Effect }
import ./rules/first_draft { first_draft, matches_first_draft }
import ./rules/moves { Direction, Target, join_to, landing, move_to, portion }
import ./rules/outline { Row, rows_of }
import ./rules/time_text { clock, span }
import ./rules/timetable { Part, Timed, split_step }
import ./rules/unplaced_rows { unplaced_id, unplaced_rows, unplaced_title }
import ./rules/week { Refusal, Week }
import ./rules/week_hours { Hours }

// The finale that keeps the trombones until the end of Monday.
const first_selection = "movement-4"

data Snapshot { week: Week, selected_id: Text }

// Each side of a change selects the row that it changed, so that it's plain what Undo and Redo did.
data Step { before: Snapshot, after: Snapshot }

// Only `:unsent` outlasts a crash of the browser. Until a week is saved there, the page goes on
// from any that an earlier version left in `:local`.
live inherited = storage.slot("week", first_draft())

live saved =
  storage.slot("week", @inherited.value, area: :unsent, on.outside_change: follow_other_tab())

var selected_id = Text(first_selection)

// The step that Undo would take back. `history` has those before and after it.
var latest: Step? = none
var history = History<Step?>.new()

// A sentence about the latest change.
pub var news = ""

// The row that the person is being asked how to split.
pub var splitting: Row? = none

// The session whose hours the person is being asked for.
pub var setting_hours: Session? = none

pub live week = @saved.value
pub live soloist = @week.program.soloist

pub live is_save_unreadable =
  @saved.is_unreadable or (@saved.found is none and @inherited.is_unreadable)

pub live is_first_draft = matches_first_draft(@week)
pub live rows = rows_of(@week.hours, @week.parts) + unplaced_rows(@week.unplaced())
pub live waiting = total_waiting(@week.hours, @week.parts)
pub live selected = row_with(@selected_id) else @rows[0]
pub live can_undo = @history.can_undo()
pub live can_redo = @history.can_redo()

pub fn row_with(id: Str) -> Row? { @rows.first_where(it => it.id == id) }

pub fn select(id: Str) { @selected_id = id }

pub fn step(direction: Direction) {
  if not @selected.is_movable() { return refuse("Days and sessions stay as they're booked.") }
  if not @selected.is_placed() {
    return refuse("This isn't yet placed, so drag it or use Move to… instead.")
  }

  place = moves.step(@selected, direction, @rows)
    else return refuse("The week has no {direction.name} place.")
  move(copy @selected, :at(place))
}

pub fn begin_move() {
  if not @selected.is_movable() { return refuse("A day or a session can't be moved.") }
  menus.open_menu("move-menu")
}

pub fn move(moved: Row, target: Target) {
  change = move_to(moved, target, @week.parts) else return
  make(change, "Moved {moved.full_title()} to", moved)
}

pub fn make_best_move() {
  catch_up()
  if best_move(@week) is some(best) {
    move(best.row, :at(best.place))
  } else {
    @news = "No single move would cut the waiting without adding a call."
  }
}

pub fn begin_split() {
  if @selected.level != :movement { return refuse("Only a movement can be split.") }
  if @selected.minutes() < 2 * split_step { return refuse("This is too short to split.") }
  @splitting = @selected
}

pub fn cancel_split() { @splitting = none }

pub fn split(row: Row, minutes: Int, place: Place) {
  catch_up()
  if @splitting is none { return }

  make(portion(row, minutes).to(place), "Split {minutes} min of {row.full_title()} off to", row)
  @splitting = none
}

// The parts in sessions that this movement's row could be joined to, in the outline's order.
pub fn other_parts(row: Row) -> List<Timed> {
  id = row.movement()?.id
  @rows
    .filter(it => it.part() is some(part) and part.movement.id == id and it.id != row.id)
    .map(it => it.times[0])
}

pub fn begin_join() {
  movement = @selected.movement() else return refuse("Only a movement can be joined.")
  if other_parts(@selected).is_empty() {
    qualifier = if @selected.minutes() < movement.minutes { " in a session" } else { "" }
    return refuse("This movement has no other part{qualifier}.")
  }

  menus.open_menu("join-menu")
}

pub fn join(row: Row, into: Part) {
  make(join_to(row, into), "Joined {row.full_title()} on", row)
}

// Makes a change to a row, or says why not. It then selects the row where it lands, and ends the
// sentence `deed` with where that is.
fn make(change: Change, deed: Str, changed: Row) {
  // Another tab may have removed the row, and given its ids to something else.
  catch_up()
  is_current = row_with(changed.id) is some(it)
    and it.part_ids() == changed.part_ids()
    and it.movements() == changed.movements()
  if not is_current { return refuse(Refusal.senseless.reason(@soloist)) }

  before = @saved.change(it => {
    unchanged = copy it
    it.apply(change)
    unchanged
  }) catch refusal {
    return refuse(refusal.reason(@soloist))
  }

  var destination = Text(unplaced_title)
  if landing(change, before.parts, @week) is some(timed) {
    landed = @rows.first_where(it => it.level == changed.level and it.times.has(timed))
      else panic("every part has its rows")
    @selected_id = landed.id
    destination = "{timed.part.session.title()} at {clock(timed.start)}"
  } else {
    @selected_id = unplaced_id(changed.level, changed.movements()[0])
  }

  record_step(Snapshot { week: before, selected_id: changed.id })
  @news = "{deed} {destination}: {Effect.between(before, @week).describe()}."
}

pub fn begin_hours() {
  if @selected.level != :session { return refuse("Only a session has hours.") }
  @setting_hours = @selected.session
}

pub fn cancel_hours() { @setting_hours = none }

// Fails if the week refuses the hours, and then the form stays open.
pub fn set_hours(session: Session, hours: Hours) {
  catch_up()
  if @setting_hours is none {
    @news = "The week was changed in another tab, so these hours weren't saved."
    return
  }

  if hours != @week.hours.of(session) {
    before = copy @week
    @saved.change(it => it.set_hours(session, hours))
    @selected_id = session.name
    record_step(Snapshot { week: before, selected_id: session.name })
    @news = new_hours(before, @week).join(" ")
  }

  @setting_hours = none
}

// A sentence for each session whose hours have changed.
fn new_hours(before: Week, after: Week) -> List<Text> {
  Session.all.filter_map(session => {
    hours = after.hours.of(session)
    if hours == before.hours.of(session) { return none }
    "{session.title()} is now {span(hours.start, hours.end)}."
  })
}

pub fn edit_program(program_edit: Edit) {
  // An edit names things by their ids, so it's only made to the program that it was meant for.
  seen = copy @week.program
  catch_up()
  if @week.program != seen {
    @news = "The program was changed in another tab, so this edit wasn't made."
    return
  }

  edited = program_edit.applied_to(seen)
  if edited == seen { return }

  (before, rows_before) = (copy @week, copy @rows)
  sent_back = @saved.change(it => it.adopt(edited))
  changed_id = row_edited(rows_before, program_edit, sent_back)
  @selected_id = row_edited(@rows, program_edit, sent_back)
  record_step(Snapshot { week: before, selected_id: changed_id })

  @news = "{program_edit.deed(seen)}: {Effect.between(before, @week).describe()}."
  if why_sent_back(sent_back, @soloist) is some(why) { @news += " {why}" }
}

// The id of the last of these rows that an edit is about, since that's where minutes come and go.
// If there's none, it's the selected one.
fn row_edited(among: [Row], program_edit: Edit, sent_back: [Part]) -> Text {
  for row in reverse among {
    is_edited = match program_edit {
      :put_work(it) | :remove_work(it) => row.level == :work and row.movements()[0].work.id == it.id
      :put_movement(it) | :remove_movement(it) => row.movement()?.id == it.id
      :set_soloist(_) | :clear => sent_back.any(
        part => row.part_ids() == [part.id] or row.id == unplaced_id(:movement, part.movement)
      )
    }

    if is_edited { return row.id }
  }

  @selected_id
}

// A change may disable the control that has the focus, as the last join does to Join…. Or it may
// remove it, and then the focus falls to the tab's panel, where the arrow keys do nothing.
action rescue_focus() {
  restart if running

  await next_draw()
  if document.query_selector(":focus:not(:disabled, [role=tabpanel])") is not none { return }
  if document.query_selector("div.tree") is some(tree) {
    tree.focus(prevent_scroll: true)
  } else {
    Window.focus_match("[role=tab][aria-selected=true]", 0)
  }
}

// A restart takes the last refusal's toast away, so a key that's held down doesn't pile them up.
action refuse(why: Text) {
  restart if running

  @news = ""
  _ = await toasts.show_with_button("{why} Nothing was moved.", "OK", kind: :warning, duration: 6s)
}

pub fn undo() {
  catch_up()
  if copy @latest is some(undone) and @history.undo(edit @latest) {
    restore(undone.before, "Undone")
  }
}

pub fn redo() {
  catch_up()
  if @history.redo(edit @latest) and copy @latest is some(redone) {
    restore(redone.after, "Redone")
  }
}

pub table Erasure | question: Str          | loss: Str {
  week            | "Start over?"          | "Your works, soloist, hours and running order will go. The sample program and its first draft will take their place."
  program         | "Begin a new program?" | "Every work and movement will go, and the running order with them. The soloist and the hours will stay."
}

pub fn begin_erase(erasure: Erasure) {
  catch_up()
  ask_to_erase(erasure)
}

action ask_to_erase(erasure: Erasure) {
  skip if running

  seen = copy @week
  is_agreed =
    await dialog.confirm(erasure.question, erasure.loss, accept: "Erase", is_destructive: true)
  if not is_agreed { return }

  catch_up()
  if @week != seen {
    @news = "The week was changed in another tab, so nothing was erased."
    return
  }

  match erasure {
    :week => start_over()
    :program => edit_program(:clear)
  }
}

fn start_over() {
  before = snapshot()
  restore(Snapshot { week: first_draft(), selected_id: first_selection }, "Back to the first draft")
  record_step(before)
}

// A tab that was frozen in the background hasn't heard what the others saved meanwhile. If they
// saved anything, this runs `follow_other_tab`.
fn catch_up() { @saved.read_again() }

// Undo would erase the other tab's work, and what a dialog was asking about may have changed.
fn follow_other_tab() {
  @history.clear()
  @latest = none
  @splitting = none
  @setting_hours = none
  ask_to_erase.stop()
  @news = "The week was changed in another tab, or restored after a crash."
  rescue_focus()
}

fn snapshot() -> Snapshot { Snapshot { week: @week, selected_id: @selected_id } }

fn record_step(before: Snapshot) {
  @history.record(@latest)
  @latest = Step { before, after: snapshot() }
  rescue_focus()
}

fn restore(state: Snapshot, deed: Str) {
  @news = "{deed}: {Effect.between(@week, state.week).describe()}."
  for sentence in new_hours(@week, state.week) { @news += " {sentence}" }
  @saved.set(state.week)
  @selected_id = state.selected_id
  rescue_focus()
}
