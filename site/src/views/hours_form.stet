// Asks for a session's start and end.
import browser
import ../changing
import ../dialogs
import ../plan
import ../rules/calendar { Session }
import ../rules/time_text { clock }
import ../rules/typed { read_hours }
import ./form { Form }

pub view HoursForm(session: Session) {
  var start = clock(plan.week.hours.of(session).start)
  var end = clock(plan.week.hours.of(session).end)

  fn save() {
    changing.make_or_fail(:set_hours(session, read_hours(@start, @end)), plan.week)
  }

  <Form heading="Hours for {session.title()}" save={save} on.close={dialogs.close_hours()}>
    <div class="times">
      <TimeField label="Start" text={edit @start}/>
      <TimeField label="End" text={edit @end}/>
    </div>
    <p class="muted">"Use the 24-hour clock, as in 18:30 or 1830."</p>
  </Form>
}

// It's plain text, since the browser's own time field may show a 12-hour clock. The focus selects
// the old time, so that typing replaces it.
view TimeField(label: Str, edit text: Text) {
  <label>
    {label}
    <input
      inputmode="numeric"
      autocomplete="off"
      value={edit @text}
      on.focus={if document.query_selector("input:focus") is some(field) { field.select() }}
    />
  </label>
}
