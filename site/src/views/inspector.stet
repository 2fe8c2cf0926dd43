// The panel beside the outline, which is about the selected row.
import ../plan
import ../rules/calendar { Session }
import ../rules/outline { Row }
import ../rules/words { duration }
import ./calls_panel { Calls }

pub view Inspector() {
  live sessions: List<Session> = if plan.selected.level == :day {
    plan.selected.session.day.sessions()
  } else {
    [plan.selected.session]
  }

  <aside class="inspector" aria-label="Selected row">
    <section class="selection">
      <h2>{plan.selected.full_title()}</h2>
      <p class="muted">{summary(plan.selected)}</p>
    </section>
    for session in @sessions { <Calls session={session} slots={plan.week.slots}/> }
  </aside>
}

fn summary(row: Row) -> Text {
  "{duration(row.minutes())} · {row.playing_count()} playing · {row.waiting_count()} waiting"
}
