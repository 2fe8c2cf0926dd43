// The panel beside the outline, which is about the selected row.
import icons { Icon }
import ../dialogs
import ../drag
import ../rules/calendar { Session }
import ../rules/outline { Row }
import ../rules/time_text { duration }
import ../selection
import ./calls_panel { Calls }
import ./lamps { Captions }
import ./row_actions { RowActions }

pub view Inspector() {
  <aside class="inspector" aria-label="Selected row">
    <section class="selection">
      <h2>{selection.row.full_title()}</h2>
      <p class="muted">{summary(selection.row)}</p>
      if selection.row.is_movable() { <RowActions row={selection.row}/> }
      if selection.row.level == :session {
        <div class="actions">
          <button class="small" on.click={dialogs.begin_hours()}>
            <Icon name={icons.clock}/>"Hours…"
          </button>
        </div>
      }
    </section>
    for session in sessions_to_show() { <Calls session={session} week={drag.preview}/> }
    <section>
      <details>
        <summary>"Each player in this row"</summary>
        <Captions lamps={selection.row.lamps}/>
      </details>
    </section>
  </aside>
}

// During a drag, the session that the row would land in is shown too.
fn sessions_to_show() -> List<Session> {
  landing = drag.lands_at?.part.session
  row = selection.row
  if row.level == :day and row.session is some(first) { return first.day.sessions() }
  Session.all.filter(session => row.session == session or landing == session)
}

fn summary(row: Row) -> Text {
  if not row.is_placed() {
    return "{duration(row.minutes())} in no session · nobody called"
  }

  "{duration(row.minutes())} · {row.playing_count()} playing · {row.waiting_count()} waiting"
}
