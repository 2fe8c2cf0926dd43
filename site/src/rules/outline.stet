// The week as the rows of an outline: days, sessions, works and movements, each with its lamps.
import ./calendar { Day, Session }
import ./calls { Attendance, everyone_at }
import ./changes { Share }
import ./program { Movement }
import ./roster { Player }
import ./timetable { Part, Timed, longest_stretch, times_in }
import ./week_hours { WeekHours }

part proofs/outline

// `unplaced` is the heading Not yet placed, which has works and movements under it.
pub type Level = day | session | work | movement | unplaced

// A row that holds several movements may have a player in some of them and waiting in others.
pub type Glow = playing | waiting | both | unlit

// The minutes that one player spends playing and waiting during one row.
pub data Lamp { key player: Player, playing: Int, waiting: Int }

pub fn Lamp.glow(self) -> Glow { glow_for(@playing > 0, @waiting > 0) }

table glow_for(plays: Bool, waits: Bool) -> Glow {
  true  | false => :playing
  false | true  => :waiting
  true  | true  => :both
  false | false => :unlit
}

// A row that's placed has a `session`, which for a day is its first, and `times` has all that's
// rehearsed under it. A row that's not yet placed has `shares` instead.
pub data Row {
  key id: Text,
  parent: Text?,
  level: Level,
  title: Text,
  session: Session?,
  times: List<Timed>,
  shares: List<Share> = [],
  lamps: List<Lamp>,
} where if session is none { times.is_empty() } else { shares.is_empty() }

pub fn Row.is_placed(self) -> Bool { @session is not none }
pub fn Row.part_ids(self) -> List<Int> { @times.map(timed => timed.part.id) }
pub fn Row.waiting(self) -> Int { @lamps.sum(lamp => lamp.waiting) }
pub fn Row.playing_count(self) -> Int { @lamps.count(lamp => lamp.playing > 0) }
pub fn Row.waiting_count(self) -> Int { @lamps.count(lamp => lamp.waiting > 0) }

pub fn Row.minutes(self) -> Int {
  @times.sum(timed => Int(timed.part.minutes)) + @shares.sum(share => Int(share.minutes))
}

pub fn Row.movements(self) -> List<Movement> {
  @times.map(timed => timed.part.movement.value) + @shares.map(share => share.movement)
}

// The movement that a movement's row stands for. Other rows have none.
pub fn Row.movement(self) -> Movement? {
  if @level == :movement { @movements()[0] } else { none }
}

// The part that a movement's row stands for, if it's placed. Other rows have none.
pub fn Row.part(self) -> Part? {
  if @level == :movement and @is_placed() { @times[0].part } else { none }
}

// The longest of a row's unplaced movements, if that's too long to go to any session whole.
pub fn Row.overlong_share(self) -> Share? {
  longest = try @shares.max_by(share => Int(share.minutes))
  if longest.minutes > longest_stretch { longest } else { none }
}

// A name that makes sense away from the outline.
pub fn Row.full_title(self) -> Text {
  if @level == :session and @session is some(session) { return session.title() }
  @movement()?.full_title() else @title
}

pub fn Row.is_movable(self) -> Bool { @level is :work | :movement }

// If a break comes just above this row, the time that it ends. A break before a work's first
// movement goes above the work's own row.
pub fn Row.break_before(self) -> Int? {
  first = try @times.first()
  is_topmost = @is_movable() and @parent != row_id(:work, first.part.id)
  if is_topmost and first.follows_break { first.start } else { none }
}

// The id of a work's or a movement's row, which is named for the first part under it.
pub fn row_id(level: Level, part_id: Int) -> Text { "{level.name}-{part_id}" }

// There's a lamp for each person, in score order, with the minutes that they play and wait under
// this row, given their call for the whole timetable.
spec fn Row.is_lit_by(self, timetable: [Timed]) -> Bool {
  @lamps.size == Player.all.size and every player: Player {
    tally = Attendance(player, timetable).tally(@times)
    @lamps[Int(player)] == Lamp { player, playing: tally.playing, waiting: tally.waiting }
  }
}

// The row stands over one movement of the timetable, or a whole run of one work's, starting at
// `from`.
pub spec fn Row.stands_at(self, from: Int, timetable: [Timed]) -> Bool {
  if @level == :work {
    is_whole_run(@times, from, timetable)
  } else {
    0 <= from < timetable.size and @times == [timetable[from]]
  }
}

spec fn is_whole_run(run: [Timed], from: Int, timetable: [Timed]) -> Bool {
  until = from + run.size
  0 <= from < until <= timetable.size
    and run == timetable[from..until]
    and starts_run(from, timetable)
    and (until == timetable.size or starts_run(until, timetable))
    and every i in from + 1..until { not starts_run(i, timetable) }
}

spec fn starts_run(at: Int, timetable: [Timed]) -> Bool {
  at == 0
    or (0 < at < timetable.size
      and timetable[at - 1].part.movement.work != timetable[at].part.movement.work)
}

// The row has the right lamps, and stands over the whole timetable, a run or a movement, as its
// level says.
spec fn Row.is_true_to(self, timetable: [Timed]) -> Bool {
  @is_lit_by(timetable)
    and if @level == :session {
      @times == timetable
    } else {
      any from in 0..timetable.size { @stands_at(from, timetable) }
    }
}

// The row belongs to a session, and is true to that session's timetable.
spec fn Row.is_true_to_its_session(self, week_hours: WeekHours, parts: [Part]) -> Bool {
  @level is :session | :work | :movement
    and @session is some(session)
    and @is_true_to(times_in(session, week_hours, parts))
}

// All that the rows of one level list for a session, from top to bottom.
spec fn listed(rows: [Row], level: Level, session: Session) -> [Timed] {
  rows.filter(row => row.level == level and row.session == session).flat_map(row => row.times)
}

// Each level under the day lists all of that day's sessions, and nothing of any other day's.
spec fn lists_the_day(rows: [Row], day: Day, week_hours: WeekHours, parts: [Part]) -> Bool {
  every level: Level {
    every session: Session {
      level is :day | :unplaced
        or listed(rows, level, session)
          == if session.day == day { times_in(session, week_hours, parts) } else { [] }
    }
  }
}

// Each of this row's lamps has the minutes of that person's lamps in `rows`, added up.
spec fn Row.adds_up(self, rows: [Row]) -> Bool {
  @lamps.size == Player.all.size and every i, lamp in @lamps {
    lamp.player == Player.all[i]
      and lamp.playing == rows.sum(row => row.lamps.get(i)?.playing else 0)
      and lamp.waiting == rows.sum(row => row.lamps.get(i)?.waiting else 0)
  }
}

// The rows that are placed, from top to bottom.
pub fn rows_of(week_hours: WeekHours, parts: [Part]) -> List<Row> {
  claim every row in result {
    row.level == :day or row.is_true_to_its_session(week_hours, parts)
  }

  // Sessions, works and movements each list all that's rehearsed, once and in order.
  claim every level: Level {
    every session: Session {
      level is :day | :unplaced
        or listed(result, level, session) == times_in(session, week_hours, parts)
    }
  }

  rows = Day.all.flat_map(day => day_rows(day, week_hours, parts))
  spec pieces = Day.all.map(day => day_rows(day, week_hours, parts))
  prove rows == pieces.flat_map(it => it)
  prove every level: Level {
    every session: Session {
      if level is not :day | :unplaced {
        listed(rows, level, session) == times_in(session, week_hours, parts)
      }
    }
  } by {
    listed_in_one_piece(pieces, level, session, Int(session.day))
  }

  rows
}

fn day_rows(day: Day, week_hours: WeekHours, parts: [Part]) -> List<Row> {
  claim every row in result {
    row.level == :day or row.is_true_to_its_session(week_hours, parts)
  }

  claim lists_the_day(result, day, week_hours, parts)
  claim result[0].adds_up(result[1..].filter(row => row.level == :session))

  below = rows_under(day, week_hours, parts)
  top = day_row(day, below.filter(row => row.level == :session))
  prove ([top] + below)[1..] == below
  [top] + below
}

// Everyone is released between a day's sessions, so its lamps only add theirs up.
fn day_row(day: Day, sessions: [Row]) -> Row {
  claim result.level == :day and result.adds_up(sessions)

  lamps = Player.all.map(player => summed_lamp(player, sessions))
  prove every i, player in Player.all { Int(player) == i }
  times = sessions.flat_map(row => row.times)
  session = sessions[0].session
  Row { id: day.name, parent: none, level: :day, title: day.title, session, times, lamps }
}

fn summed_lamp(player: Player, rows: [Row]) -> Lamp {
  claim result.player == player
  claim result.playing == rows.sum(row => row.lamps.get(Int(player))?.playing else 0)
  claim result.waiting == rows.sum(row => row.lamps.get(Int(player))?.waiting else 0)

  Lamp {
    player,
    playing: rows.sum(row => row.lamps[Int(player)].playing),
    waiting: rows.sum(row => row.lamps[Int(player)].waiting),
  }
}

fn rows_under(day: Day, week_hours: WeekHours, parts: [Part]) -> List<Row> {
  claim every row in result { row.is_true_to_its_session(week_hours, parts) }
  claim lists_the_day(result, day, week_hours, parts)

  rows = day.sessions().flat_map(session => session_rows(session, week_hours, parts))
  spec pieces = day.sessions().map(session => session_rows(session, week_hours, parts))
  prove rows == pieces.flat_map(it => it)
  prove every level: Level {
    every session: Session {
      if level is not :day | :unplaced {
        listed(rows, level, session)
          == if session.day == day { times_in(session, week_hours, parts) } else { [] }
      }
    }
  } by {
    prove day.sessions().has(session) == (session.day == day)
    prove every i, it in day.sessions() {
      if it == session { day.sessions().find(session) == i }
    } by {
      cases day
    }

    listed_in_one_piece(pieces, level, session, day.sessions().find(session) else -1)
  }

  rows
}

// A session with everyone's calls, which all of its rows share.
type Sitting { session: Session, attendances: List<Attendance> }

fn Sitting.row(self, level: Level, id: Str, parent: Str, title: Str, times: [Timed]) -> Row {
  claim result.level == level and result.session == @session and result.times == times
  claim every timetable: List<Timed> {
    if @attendances == everyone_at(timetable) { result.is_lit_by(timetable) }
  }

  lamps = @attendances.map(attendance => {
    tally = attendance.tally(times)
    Lamp { player: attendance.player, playing: tally.playing, waiting: tally.waiting }
  })

  Row { id, parent: Text(parent), level, title, session: @session, times, lamps }
}

fn session_rows(session: Session, week_hours: WeekHours, parts: [Part]) -> List<Row> {
  claim every row in result {
    row.level is :session | :work | :movement
      and row.session == session
      and row.is_true_to(times_in(session, week_hours, parts))
  }

  claim every level: Level {
    level is :day | :unplaced
      or listed(result, level, session) == times_in(session, week_hours, parts)
  }

  times = times_in(session, week_hours, parts)
  sitting = Sitting { session, attendances: everyone_at(times) }

  var rows: List<Row> = [
    sitting.row(:session, session.name, session.day.name, session.period, times),
  ]
  runs = runs_of_one_work(times)
  for done, run in runs {
    invariant every row in rows {
      row.level is :session | :work | :movement and row.session == session and row.is_true_to(times)
    }

    invariant listed(rows, :session, session) == times
    invariant listed(rows, :work, session) == runs[..done].flat_map(it => it)
    invariant listed(rows, :movement, session) == runs[..done].flat_map(it => it)

    work_id = row_id(:work, run[0].part.id)
    rows.push(
      sitting.row(:work, work_id, session.name, run[0].part.movement.work.full_title(), run)
    )
    for at, timed in run {
      invariant every row in rows {
        row.level is :session | :work | :movement
          and row.session == session
          and row.is_true_to(times)
      }

      invariant listed(rows, :session, session) == times
      invariant listed(rows, :work, session) == runs[..done].flat_map(it => it) + run
      invariant listed(rows, :movement, session) == runs[..done].flat_map(it => it) + run[..at]

      prove times.has(timed)
      rows.push(
        sitting.row(
          :movement,
          row_id(:movement, timed.part.id),
          work_id,
          timed.part.movement.title,
          [timed],
        )
      )
    }
  }

  rows
}

// A work's row isn't stored. It stands over each run of that work's movements, so it appears,
// divides and goes as they move.
fn runs_of_one_work(times: [Timed]) -> List<List<Timed>> {
  claim result.flat_map(it => it) == times
  claim every run in result {
    any from in 0..times.size { is_whole_run(run, from, times) }
  }

  var runs = List<List<Timed>>()
  for i, timed in times {
    invariant runs.flat_map(it => it) == times[..i]
    invariant (runs.size == 0) == (i == 0)
    invariant every k in 0..runs.size - 1 {
      any from in 0..times.size { is_whole_run(runs[k], from, times) }
    }

    invariant if runs.last() is some(run) { is_whole_run(run, i - run.size, times[..i]) }

    prove if runs.last() is some(run) and starts_run(i, times) {
      is_whole_run(run, i - run.size, times)
    }

    if i == 0 or times[i - 1].part.movement.work != timed.part.movement.work { runs.push([]) }
    runs[runs.size - 1].push(timed)
  }

  runs
}
