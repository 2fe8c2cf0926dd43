// The week as the rows of an outline: days, sessions, works and movements, each with its lamps.
import ./calendar { Day, Session }
import ./calls { Attendance, everyone_at }
import ./roster { Player }
import ./timetable { Slot, Timed, times_in }

pub type Level = day | session | work | movement

// A row that holds several movements may have a player in some of them and waiting in others.
pub type Glow = playing | waiting | both | unlit

// The minutes that one player spends playing and waiting during one row.
pub data Lamp { key player: Player, playing: Int, waiting: Int }

pub fn Lamp.glow(self) -> Glow { glow_for(@playing > 0, @waiting > 0) }

table glow_for(plays: Bool, waits: Bool) -> Glow {
  true  | false => :playing
  false | true  => :waiting
  true  | true  => :both
  false | false => :unlit
}

// `times` has all that's rehearsed under the row. A day's `session` is its first.
pub data Row {
  key id: Text,
  parent: Text?,
  level: Level,
  title: Text,
  session: Session,
  times: List<Timed>,
  lamps: List<Lamp>,
}

pub fn Row.slot_ids(self) -> List<Int> { @times.map(timed => timed.slot.id) }
pub fn Row.minutes(self) -> Int { @times.sum(timed => Int(timed.slot.minutes)) }
pub fn Row.waiting(self) -> Int { @lamps.sum(lamp => lamp.waiting) }
pub fn Row.playing_count(self) -> Int { @lamps.count(lamp => lamp.playing > 0) }
pub fn Row.waiting_count(self) -> Int { @lamps.count(lamp => lamp.waiting > 0) }

// The slot that a movement's row stands for. Other rows have none.
pub fn Row.slot(self) -> Slot? {
  if @level == :movement { @times[0].slot } else { none }
}

// A name that makes sense away from the outline.
pub fn Row.full_title(self) -> Text {
  match @level {
    :session => @session.title()
    :movement => @times[0].slot.movement.full_title()
    :day | :work => @title
  }
}

// Days and sessions are fixed by the hall's bookings.
pub fn Row.is_movable(self) -> Bool { @level is :work | :movement }

// If a break comes just above this row, the time that it ends. A break before a work's first
// movement goes above the work's own row.
pub fn Row.break_before(self) -> Int? {
  first = try @times.first()
  is_topmost = @is_movable() and @parent != row_id(:work, first.slot.id)
  if is_topmost and first.follows_break { first.start } else { none }
}

// The id of a work's or a movement's row, which is named for the first slot under it.
pub fn row_id(level: Level, slot_id: Int) -> Text { "{level.name}-{slot_id}" }

// The rows from top to bottom.
pub fn rows_of(slots: [Slot]) -> List<Row> { Day.all.flat_map(day => day_rows(day, slots)) }

fn day_rows(day: Day, slots: [Slot]) -> List<Row> {
  below = day.sessions().flat_map(session => session_rows(session, slots))
  sessions = below.filter(row => row.level == :session)

  // Everyone is released between a day's sessions, so its lamps only add theirs up.
  lamps = Player.all.map(player => Lamp {
    player,
    playing: sessions.sum(row => row.lamps[Int(player)].playing),
    waiting: sessions.sum(row => row.lamps[Int(player)].waiting),
  })

  times = sessions.flat_map(row => row.times)
  session = sessions[0].session
  [Row { id: day.name, parent: none, level: :day, title: day.title, session, times, lamps }] + below
}

// A session with everyone's calls, which all of its rows share.
type Sitting { session: Session, attendances: List<Attendance> }

fn Sitting.row(self, level: Level, id: Str, parent: Str, title: Str, times: [Timed]) -> Row {
  lamps = @attendances.map(attendance => {
    tally = attendance.tally(times)
    Lamp { player: attendance.player, playing: tally.playing, waiting: tally.waiting }
  })

  Row { id, parent: Text(parent), level, title, session: @session, times, lamps }
}

fn session_rows(session: Session, slots: [Slot]) -> List<Row> {
  times = times_in(session, slots)
  sitting = Sitting { session, attendances: everyone_at(times) }

  var rows: List<Row> = [
    sitting.row(:session, session.name, session.day.name, session.period, times),
  ]
  for run in runs_of_one_work(times) {
    work_id = row_id(:work, run[0].slot.id)
    rows.push(
      sitting.row(:work, work_id, session.name, run[0].slot.movement.work.full_title(), run)
    )
    for timed in run {
      rows.push(
        sitting.row(
          :movement,
          row_id(:movement, timed.slot.id),
          work_id,
          timed.slot.movement.title,
          [timed],
        )
      )
    }
  }

  rows
}

// A work's row isn't stored. It stands over each run of that work's movements, so it appears,
// divides and goes as they move.
fn runs_of_one_work(times: [Timed]) -> List<List<Timed>> {
  var runs = List<List<Timed>>()
  for i, timed in times {
    if i == 0 or times[i - 1].slot.movement.work != timed.slot.movement.work { runs.push([]) }
    runs[runs.size - 1].push(timed)
  }

  runs
}
