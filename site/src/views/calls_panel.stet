// Who is called to a session and when they can go home, each with a bar of their time there.
import ../plan
import ../rules/calendar { Session }
import ../rules/call_groups { Group, groups_in }
import ../rules/time_text { clock, duration, span }
import ../rules/timetable { Timed, times_in }
import ../rules/week { Week }
import ../rules/week_hours { Hours }

pub view Calls(session: Session, week: Week) {
  live hours = week.hours.of(session)
  live times = times_in(session, week.hours, week.parts)

  <section class="calls">
    <h2>"Calls for {session.title()}"</h2>
    if @times.is_empty() {
      <p class="muted">"Nothing is rehearsed, so everyone has this session off."</p>
    } else {
      <div class="scale" aria-hidden="true">
        <span>{clock(@hours.start)}</span><span>{clock(@hours.end)}</span>
      </div>
      <ul>
        for group in groups_in(@times) key group.players[0] {
          <GroupCall group={group} hours={@hours} times={@times}/>
        }
      </ul>
    }
  </section>
}

view GroupCall(group: Group, hours: Hours, times: [Timed]) {
  <li>
    if group.call is some(call) {
      <svg
        viewBox="{hours.start} 0 {hours.end - hours.start} 1"
        preserveAspectRatio="none"
        aria-hidden="true"
      >
        for i, timed in times key timed.part.id {
          <rect
            data-activity={group.activities[i].name}
            x={timed.start}
            width={timed.part.minutes}
            height="1"
          />
        }
      </svg>
      <strong>{span(call.from, call.until)}</strong>
    } else {
      <strong class="muted">"Not called"</strong>
    }
    if group.waiting > 0 { <em>"{duration(group.waiting)} waiting"</em> }
    <p data-tip={group.players.map(player => player.full_name(plan.soloist)).join(", ")}>
      "{group.title(plan.soloist)} ({group.players.size})"
    </p>
  </li>
}
