// The card that follows the pointer, and says what dropping the row there would do. It holds
// the focus, so that no key reaches the outline or a button during the drag.
import ../drag
import ../plan
import ../rules/outline { Row }
import ../rules/timetable { times_in }
import ../rules/week { Week }
import ../rules/words { clock }

pub view DragCard() {
  row = drag.held else return

  <div
    class="drag-card"
    tabindex="-1"
    autofocus
    on.keydown={if event.key == "Tab" { event.prevent_default() }}
    style.--x="{drag.gesture.pointer.x}px"
    style.--y="{drag.gesture.pointer.y}px"
  >
    <strong>{row.full_title()}</strong>
    if drag.outcome is some(outcome) {
      if outcome is :allowed(week, _) and landing(row, week) is some(text) { <span>{text}</span> }
      <span data-verdict={outcome.verdict().name}>{outcome.describe(plan.soloist)}</span>
    } else {
      <span class="muted">"Stays where it is"</span>
    }
  </div>
}

// Where and when the row starts in this week.
fn landing(row: Row, week: Week) -> Text? {
  slot = try week.slots.first_where(it => it.id == row.times[0].slot.id)
  timed = try times_in(slot.session, week.slots).first_where(it => it.slot == slot)
  "{slot.session.title()} at {clock(timed.start)}"
}
