// Asks for a session's start and end.
import ../plan
import ../rules/calendar { Session }
import ../rules/typed { Mistake, read_hours }
import ../rules/week { Refusal }
import ../rules/words { clock, reason }
import ./form { Form }

// The fields are plain text, since the browser's own time field may show a 12-hour clock.
pub view HoursForm(session: Session) {
  var start = clock(plan.week.bookings.hours(session).start)
  var end = clock(plan.week.bookings.hours(session).end)
  var why_not: Text? = none

  fn save() {
    plan.rebook(session, read_hours(@start, @end)) catch error {
      @why_not = match error {
        Mistake(mistake) => mistake.reason()
        Refusal(refusal) => reason(refusal, plan.soloist)
      }
    }
  }

  <Form
    heading="Hours for {session.title()}"
    reason={@why_not}
    on.save={save()}
    on.close={plan.cancel_rebook()}
  >
    <div class="times">
      <label>"Start" <input inputmode="numeric" autocomplete="off" value={edit @start}/></label>
      <label>"End" <input inputmode="numeric" autocomplete="off" value={edit @end}/></label>
    </div>
    <p class="muted">"Use the 24-hour clock, as in 18:30 or 1830."</p>
  </Form>
}
