// The week that's being planned, and the row that's selected in it.
import browser
import storage
import extra/undo
import widgets/menus
import widgets/toasts
import ./rules/advice { best_move }
import ./rules/calls { total_waiting }
import ./rules/changes { Change, Place }
import ./rules/effect { Effect }
import ./rules/first_draft { first_draft, matches_first_draft }
import ./rules/moves { Direction }
import ./rules/outline { Level, Row, row_id, rows_of }
import ./rules/timetable { Slot, Timed, split_step }
import ./rules/week { Week }
import ./rules/words { clock, reason }

// The finale that keeps the trombones until the end of Monday.
const first_selection = "movement-4"

data Snapshot { week: Week, selected_id: Text }

// Each side of a change selects the row that it changed, so that it's plain what Undo and Redo did.
data Step { before: Snapshot, after: Snapshot }

// Only `:unsent` outlasts a crash of the browser. Until a week is saved there, the page goes on
// from any that an earlier version left in `:local`.
live inherited = storage.slot("week", first_draft())

live saved =
  storage.slot("week", @inherited.value, area: :unsent, on.outside_change: follow_other_tab())

var selected_id = Text(first_selection)

// The step that Undo would take back. `history` has those before and after it.
var latest: Step? = none
var history = undo.History<Step?>.new()

// A sentence about the latest change.
pub var news = ""

// The slot that the person is being asked how to split.
pub var splitting: Slot? = none

pub live week = @saved.value
pub live soloist = @week.program.soloist

pub live is_save_unreadable =
  @saved.is_unreadable or (@saved.found is none and @inherited.is_unreadable)

pub live is_first_draft = matches_first_draft(@week)
pub live rows = rows_of(@week.slots)
pub live waiting = total_waiting(@week.slots)
pub live selected = row(@selected_id) else @rows[0]
pub live can_undo = @history.can_undo()
pub live can_redo = @history.can_redo()

pub fn row(id: Str) -> Row? { @rows.first_where(it => it.id == id) }

pub fn select(id: Str) { @selected_id = id }

pub fn step(direction: Direction) {
  if not @selected.is_movable() { return refuse("Days and sessions stay as they're booked.") }
  place = moves.step(@selected, direction, @rows)
    else return refuse("The week has no {direction.name} place.")
  move(copy @selected, place)
}

pub fn begin_move() {
  if not @selected.is_movable() { return refuse("A day or a session can't be moved.") }
  menus.open_menu("move-menu")
}

pub fn move(moved: Row, place: Place) {
  change = moves.move_to(moved, place, @week.slots) else return
  make(change, "Moved {moved.full_title()} to", moved.id, moved.level, moved.times[0].slot.id)
}

pub fn make_best_move() {
  catch_up()
  if best_move(@week) is some(best) {
    move(best.row, best.place)
  } else {
    @news = "No single move would cut the waiting without adding a call."
  }
}

pub fn begin_split() {
  slot = @selected.slot() else return refuse("Only a movement can be split.")
  if slot.minutes < 2 * split_step { return refuse("This is too short to split.") }
  @splitting = slot
}

pub fn cancel_split() { @splitting = none }

pub fn split(slot: Slot, minutes: Int, place: Place) {
  catch_up()
  if @splitting is none { return }

  deed = "Split {minutes} min of {slot.movement.full_title()} off to"
  new_id = changes.next_id(@week.slots)
  make(:split(slot.id, minutes, place), deed, row_id(:movement, slot.id), :movement, new_id)
  @splitting = none
}

// The rest of this slot's movement, in the outline's order.
pub fn other_parts(slot: Slot) -> List<Timed> {
  @rows
    .filter(it => it.slot() is some(other) and other.movement == slot.movement and other != slot)
    .map(it => it.times[0])
}

pub fn begin_join() {
  slot = @selected.slot() else return refuse("Only a movement can be joined.")
  if other_parts(slot).is_empty() { return refuse("This movement has no other part.") }
  menus.open_menu("join-menu")
}

pub fn join(slot: Slot, into: Slot) {
  deed = "Joined {slot.movement.full_title()} on"
  make(:join(slot.id, into.id), deed, row_id(:movement, slot.id), :movement, into.id)
}

// Makes a change to the row `changed_id`, or says why not. It then selects the row at `level` that
// has the slot `slot_id`, and ends the sentence `deed` with where that slot is.
fn make(change: Change, deed: Str, changed_id: Str, level: Level, slot_id: Int) {
  before = @saved.change(it => {
    unchanged = copy it
    it.apply(change)
    unchanged
  }) catch refusal {
    return refuse(reason(refusal, @soloist))
  }

  effect = Effect.between(before.slots, @week.slots)
  landed = @rows.first_where(it => it.level == level and it.slot_ids().has(slot_id))
    else panic("every slot has its rows")
  @selected_id = landed.id
  record_step(Snapshot { week: before, selected_id: changed_id })

  // A work that lands after more of itself shares that row, which starts earlier.
  timed = landed.times.first_where(it => it.slot.id == slot_id) else panic("the row has the slot")
  @news = "{deed} {landed.session.title()} at {clock(timed.start)}: {effect.describe()}."
  rescue_focus()
}

// A change may disable the control that has the focus, as the last join does to Join….
action rescue_focus() {
  restart if running

  await next_draw()
  if document.query_selector(":focus:not(:disabled)") is not none { return }
  if document.query_selector("div.tree") is some(tree) {
    tree.focus(prevent_scroll: true)
  } else {
    Window.focus_match("[role=tab][aria-selected=true]", 0)
  }
}

// A restart takes the last refusal's toast away, so a key that's held down doesn't pile them up.
action refuse(why: Text) {
  restart if running

  @news = ""
  _ = await toasts.show_with_button("{why} Nothing was moved.", "OK", kind: :warning, duration: 6s)
}

pub fn take_back() {
  catch_up()
  if copy @latest is some(undone) and @history.undo(edit @latest) {
    restore(undone.before, "Undone")
  }
}

pub fn redo() {
  catch_up()
  if @history.redo(edit @latest) and copy @latest is some(redone) {
    restore(redone.after, "Redone")
  }
}

pub fn start_over() {
  catch_up()
  before = snapshot()
  restore(Snapshot { week: first_draft(), selected_id: first_selection }, "Back to the first draft")
  record_step(before)
}

// A tab that was frozen in the background hasn't heard what the others saved meanwhile. If they
// saved anything, this runs `follow_other_tab`.
fn catch_up() { @saved.read_again() }

// Undo would erase the other tab's work, and the slot that was being split may have changed.
fn follow_other_tab() {
  @history.clear()
  @latest = none
  @splitting = none
  @news = "The week was changed in another tab, or restored after a crash."
}

fn snapshot() -> Snapshot { Snapshot { week: @week, selected_id: @selected_id } }

fn record_step(before: Snapshot) {
  @history.record(@latest)
  @latest = Step { before, after: snapshot() }
}

fn restore(state: Snapshot, deed: Str) {
  @news = "{deed}: {Effect.between(@week.slots, state.week.slots).describe()}."
  @saved.set(state.week)
  @selected_id = state.selected_id
  rescue_focus()
}
