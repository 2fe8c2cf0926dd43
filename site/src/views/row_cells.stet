// What one row of the outline shows.
import icons { Icon }
import ../plan
import ../rules/calendar { Session }
import ../rules/outline { Row }
import ../rules/time_text { clock, duration, span }
import ../rules/timetable { break_minutes, finish }
import ./lamps { Strip }

pub view RowCells(row: Row) {
  <div class="cells">
    <span class="what">
      if row.level == :movement { <Icon name={icons.grip_vertical} class="grip"/> }
      <span class="title">{row.title}</span>
      if row.level == :session and row.session is some(session) {
        <SessionNotes session={session}/>
      }
      if row.level is :work | :movement | :unplaced { <span class="minutes">{length(row)}</span> }
    </span>
    if row.is_placed() {
      if row.is_movable() { <span class="start">{clock(row.times[0].start)}</span> }
      <span class="sr-only">"{row.playing_count()} play, {row.waiting_count()} wait"</span>
      <span class="wait">
        if row.waiting() > 0 { {duration(row.waiting())} }
      </span>
    }
    <Strip lamps={row.lamps}/>
  </div>
}

// Such as "30 min", or "30 of 80 min" for a movement that's split.
fn length(row: Row) -> Text {
  if row.level == :unplaced and row.shares.is_empty() { return "Nothing" }
  whole = row.movement()?.minutes else return "{row.minutes()} min"
  if row.minutes() < whole { "{row.minutes()} of {whole} min" } else { "{whole} min" }
}

view SessionNotes(session: Session) {
  live hours = plan.week.hours.of(session)
  live free = @hours.end - finish(session, plan.week.hours, plan.week.parts)

  <span class="hours">{span(@hours.start, @hours.end)}</span>
  if plan.soloist.away.has(session) { <span class="away">"Soloist away"</span> }
  <span class="minutes">
    if @free == 0 { "Full" } else { "{@free} min free" }
  </span>
}

pub view BreakLine(end: Int) {
  <div class="cells break">
    <span class="what">
      <span class="title">"Break"</span><span class="minutes">"{break_minutes} min"</span>
    </span>
    <span class="start">{clock(end - break_minutes)}</span>
    <span class="strip"></span>
  </div>
}
