// The panel beside the outline, which is about the selected row.
import icons { Icon }
import ../drag
import ../plan
import ../rules/calendar { Session }
import ../rules/entries { Entry }
import ../rules/time_text { duration }
import ./calls_panel { Calls }
import ./lamps { Captions }
import ./row_actions { RowActions }

pub view Inspector() {
  <aside class="inspector" aria-label="Selected row">
    <section class="selection">
      <h2>{plan.selected.full_title()}</h2>
      <p class="muted">{summary(plan.selected)}</p>
      if plan.selected.is_movable() { <RowActions row={plan.selected}/> }
      if plan.selected.level() == :session {
        <div class="actions">
          <button class="small" on.click={plan.begin_hours()}>
            <Icon name={icons.clock}/>"Hours…"
          </button>
        </div>
      }
    </section>
    for session in sessions_to_show() { <Calls session={session} week={drag.preview}/> }
    <section>
      <details>
        <summary>"Each player in this row"</summary>
        <Captions lamps={plan.selected.lamps()}/>
      </details>
    </section>
  </aside>
}

// During a drag, the session that the row would land in is shown too.
fn sessions_to_show() -> List<Session> {
  landing = drag.lands_at?.part.session
  :placed(row) = plan.selected else return Session.all.filter(session => landing == session)
  if row.level == :day { return row.session.day.sessions() }
  Session.all.filter(session => session == row.session or landing == session)
}

fn summary(entry: Entry) -> Text {
  :placed(row) = entry else return "{duration(entry.minutes())} in no session · nobody called"
  "{duration(row.minutes())} · {row.playing_count()} playing · {row.waiting_count()} waiting"
}
