// The week's waiting, and its minutes that aren't yet placed.
import ../drag
import ../rules/calls { total_waiting }
import ../rules/time_text { duration }
import ../rules/week { Week }

pub view Total() {
  live waiting = total_waiting(drag.preview.hours, drag.preview.parts)
  live calls_added = if drag.outcome is some(:allowed(_, effect)) { effect.calls_added } else { 0 }

  // It's no success to end the waiting by calling more people, or by leaving music out.
  live is_success = @waiting == 0 and @calls_added == 0 and drag.preview.unplaced_minutes() == 0

  <p class="total" class.nobody={@is_success}>
    if @calls_added > 0 {
      <span data-verdict="worse">"With {@calls_added.with_noun("call", "calls")} added"</span>
    } else if drag.outcome is some(:allowed(_, _)) {
      "If you drop it here"
    } else {
      "Total waiting, all players"
    }
    <strong>
      if @waiting == 0 { "Nobody waits" } else { {duration(@waiting)} }
    </strong>
  </p>
}

pub view Unplaced(week: Week) {
  live minutes = week.unplaced_minutes()

  if @minutes > 0 {
    <div class="unplaced">"{duration(@minutes)} not yet placed"</div>
  }
}
