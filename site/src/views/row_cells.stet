// What one row of the outline shows.
import icons { Icon }
import ../plan
import ../rules/outline { Row }
import ../rules/timetable { break_minutes }
import ../rules/words { clock, duration, span }
import ./lamps { Strip }

pub view RowCells(row: Row) {
  <div class="cells">
    <span class="what">
      if row.level == :movement { <Icon name={icons.grip_vertical} class="grip"/> }
      <span class="title">{row.title}</span>
      if row.level == :session { <SessionNotes row={row}/> }
      if row.is_movable() { <span class="minutes">{length(row)}</span> }
    </span>
    if row.is_movable() { <span class="start">{clock(row.times[0].start)}</span> }
    <span class="sr-only">"{row.playing_count()} play, {row.waiting_count()} wait"</span>
    <Strip lamps={row.lamps}/>
    <span class="wait">
      if row.waiting() > 0 { {duration(row.waiting())} }
    </span>
  </div>
}

// Such as "30 min", or "30 of 80 min" for a movement that's split.
fn length(row: Row) -> Text {
  whole = row.times[0].slot.movement.minutes
  is_split = row.level == :movement and row.minutes() < whole
  if is_split { "{row.minutes()} of {whole} min" } else { "{row.minutes()} min" }
}

view SessionNotes(row: Row) {
  live session = row.session
  live free = @session.end - (row.times.last()?.end else @session.start)

  <span class="hours">{span(@session.start, @session.end)}</span>
  if plan.week.program.soloist.away.has(@session) { <span class="away">"Soloist away"</span> }
  <span class="minutes">
    if @free == 0 { "Full" } else { "{@free} min free" }
  </span>
}

pub view BreakLine(end: Int) {
  <div class="cells break">
    <span class="what">
      <span class="title">"Break"</span><span class="minutes">"{break_minutes} min"</span>
    </span>
    <span class="start">{clock(end - break_minutes)}</span>
    <span class="strip"></span>
  </div>
}
