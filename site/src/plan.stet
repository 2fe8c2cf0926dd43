// The week that's being planned, which is kept in the browser. changing.stet changes it.
import storage
import ./other_tabs
import ./rules/calls { total_waiting }
import ./rules/first_draft { first_draft, matches_first_draft }
import ./rules/outline { Row, rows_of }
import ./rules/requests { Receipt, Request }
import ./rules/unplaced_rows { unplaced_rows }
import ./rules/week { Week }

// Only `:unsent` outlasts a crash of the browser. Until a week is saved there, the page goes on
// from any that an earlier version left in `:local`.
live inherited = storage.slot("week", first_draft())

live saved =
  storage.slot("week", @inherited.value, area: :unsent, on.outside_change: other_tabs.follow())

pub live week = @saved.value
pub live soloist = @week.program.soloist

pub live is_save_unreadable =
  @saved.is_unreadable or (@saved.found is none and @inherited.is_unreadable)

pub live is_first_draft = matches_first_draft(@week)
pub live waiting = total_waiting(@week.hours, @week.parts)

// The whole outline, from top to bottom.
pub live rows = rows_of(@week.hours, @week.parts) + unplaced_rows(@week.unplaced())

pub fn row_with(id: Str) -> Row? { @rows.first_where(it => it.id == id) }

// A tab that was frozen in the background hasn't heard what the others saved meanwhile. If they
// saved anything, this runs `other_tabs.follow`.
pub fn catch_up() { @saved.read_again() }

// Fails, and saves nothing, if the week refuses the request.
pub fn apply(request: Request) -> Receipt { @saved.change(it => request.apply_to(edit it)) }

pub fn restore(week: Week) { @saved.set(week) }
