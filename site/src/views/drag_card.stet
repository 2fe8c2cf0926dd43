// The card that follows the pointer, and says what dropping the row there would do. It holds
// the focus, so that no key reaches the outline or a button during the drag.
import ../drag
import ../plan
import ../rules/time_text { clock }
import ../rules/unplaced_rows { unplaced_title }

pub view DragCard() {
  row = drag.dragged else return

  <div
    class="drag-card"
    tabindex="-1"
    autofocus
    on.keydown={if event.key == "Tab" { event.prevent_default() }}
    style.--x="{drag.pointer.x}px"
    style.--y="{drag.pointer.y}px"
  >
    <strong>{row.full_title()}</strong>
    if drag.outcome is some(outcome) {
      if drag.lands_at is some(timed) {
        <span>"{timed.part.session.title()} at {clock(timed.start)}"</span>
      } else if outcome is :allowed(_, _) {
        <span>{unplaced_title}</span>
      }
      <span data-verdict={outcome.verdict().name}>{outcome.describe(plan.soloist)}</span>
    } else {
      <span class="muted">"Stays where it is"</span>
    }
  </div>
}
