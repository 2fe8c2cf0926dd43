// The week that's being planned, and the row that's selected in it.
import ./rules/calls { total_waiting }
import ./rules/first_draft { first_draft }
import ./rules/outline { Row, rows_of }

pub var week = first_draft()
var selected_id = "movement-2"

pub live rows = rows_of(@week.slots)
pub live waiting = total_waiting(@week.slots)
pub live selected = row(@selected_id) else @rows[0]

pub fn row(id: Str) -> Row? { @rows.first_where(it => it.id == id) }

pub fn select(id: Str) { @selected_id = id }
