// Who is called to a session and when they can go home, each with a bar of their time there.
import ../plan
import ../rules/calendar { Session }
import ../rules/call_groups { Group, groups_in }
import ../rules/timetable { Slot, Timed, times_in }
import ../rules/words { clock, duration, span }

pub view Calls(session: Session, slots: [Slot]) {
  live times = times_in(session, slots)

  <section class="calls">
    <h2>"Calls for {session.title()}"</h2>
    if @times.is_empty() {
      <p class="muted">"Nothing is rehearsed, so everyone has this session off."</p>
    } else {
      <div class="scale" aria-hidden="true">
        <span>{clock(session.start)}</span><span>{clock(session.end)}</span>
      </div>
      <ul>
        for group in groups_in(@times) key group.players[0] {
          <GroupCall group={group} session={session} times={@times}/>
        }
      </ul>
    }
  </section>
}

view GroupCall(group: Group, session: Session, times: [Timed]) {
  <li>
    if group.call is some(call) {
      <svg
        viewBox="{session.start} 0 {session.end - session.start} 1"
        preserveAspectRatio="none"
        aria-hidden="true"
      >
        for i, timed in times key timed.slot.id {
          <rect
            data-activity={group.activities[i].name}
            x={timed.start}
            width={timed.slot.minutes}
            height="1"
          />
        }
      </svg>
      <strong>{span(call.from, call.until)}</strong>
    } else {
      <strong class="muted">"Not called"</strong>
    }
    if group.waiting > 0 { <em>"{duration(group.waiting)} waiting"</em> }
    <p data-tip={group.players.map(player => player.full_name(plan.soloist)).join(", ")}>
      "{group.title(plan.soloist)} ({group.players.size})"
    </p>
  </li>
}
