// The row that's selected in the outline.
import ./plan
import ./rules/first_draft { first_selection }

// This outlasts its row, which an Undo may bring back. Meanwhile the first row is selected.
pub var id = Text(first_selection)

pub live row = plan.row_with(@id) else plan.rows[0]

pub fn select(row_id: Str) { @id = row_id }
