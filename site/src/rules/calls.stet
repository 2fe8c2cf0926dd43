// When each player has to be at a session, and what they're doing while they're there.
import ./calendar { Session }
import ./roster { Player }
import ./timetable { Part, Timed, longest_stretch, times_in }
import ./week_hours { Time, WeekHours }

// A player is called for `from`, and released at `until`.
pub data Call { from: Int, until: Int }

pub type Activity = playing | waiting | absent

// Minutes spent playing and waiting. A break is everyone's, so it counts as neither.
pub data Tally { playing: Int, waiting: Int }

fn Call.covers(self, timed: Timed) -> Bool { @from <= timed.start and timed.end <= @until }

pub fn call_for(player: Player, times: [Timed]) -> Call? {
  // A player is called if they play anything, and only then.
  claim (result is none) == every it in times { not it.part.movement.needs(player) }

  // The call covers everything that they play.
  claim if result is some(call) {
    every it in times {
      if it.part.movement.needs(player) { call.from <= it.start and it.end <= call.until }
    }
  }

  // It begins with something that they play, and ends with something that they play.
  claim if result is some(call) {
    (any it in times { it.part.movement.needs(player) and it.start == call.from })
      and (any it in times { it.part.movement.needs(player) and it.end == call.until })
  }

  var call: Call? = none
  for timed in times {
    if not timed.part.movement.needs(player) { continue }
    so_far = call else Call { from: timed.start, until: timed.end }
    call = Call { from: min(so_far.from, timed.start), until: max(so_far.until, timed.end) }
  }

  call
}

pub fn is_called(player: Player, session: Session, parts: [Part]) -> Bool {
  claim every week_hours: WeekHours {
    result == (call_for(player, times_in(session, week_hours, parts)) is not none)
  }

  parts.any(part => part.session == session and part.movement.needs(player))
}

// One player's time at one session.
pub type Attendance { pub readonly player: Player, pub readonly call: Call? }

pub fn Attendance.new(player: Player, times: [Timed]) -> Attendance {
  Attendance { player, call: call_for(player, times) }
}

pub fn everyone_at(times: [Timed]) -> List<Attendance> {
  // Each person is there exactly once, in score order, however many instruments they play.
  claim result.size == Player.all.size
  claim every player: Player {
    result[Int(player)].player == player and result[Int(player)].call == call_for(player, times)
  }

  Player.all.map(player => Attendance(player, times))
}

pub fn Attendance.during(self, timed: Timed) -> Activity {
  claim (result == :playing) == timed.part.movement.needs(@player)

  if timed.part.movement.needs(@player) { return :playing }
  if @call is some(call) and call.covers(timed) { :waiting } else { :absent }
}

// `rows` is some or all of the session's timetable.
pub fn Attendance.tally(self, rows: [Timed]) -> Tally {
  claim result.playing == rows.sum(it => if @during(it) == :playing { it.part.minutes } else { 0 })
  claim result.waiting == rows.sum(it => if @during(it) == :waiting { it.part.minutes } else { 0 })
  claim 0 <= result.waiting <= longest_stretch * rows.size

  var playing = 0, waiting = 0
  for timed in rows {
    match @during(timed) {
      :playing => playing += timed.part.minutes
      :waiting => waiting += timed.part.minutes
      :absent => {}
    }
  }

  Tally { playing, waiting }
}

// Whatever the week's parts, a player's call to a part's session covers all of its minutes.
pub proof fn no_entry_is_missed(player: Player, week_hours: WeekHours, parts: [Part], part: Part) {
  require parts.has(part) and part.movement.needs(player)

  spec times = times_in(part.session, week_hours, parts)
  claim call_for(player, times) is some(call) and any it in times {
    it.part == part and call.from <= it.start and it.start + part.minutes <= call.until
  }
}

// Someone waits just when they sit a row out between two that they play in. So nobody is kept
// before their first entry or after their last.
pub proof fn waits_only_between_entries(player: Player, opening: Time, parts: [Part], row: Size) {
  require row < parts.size

  spec times = timetable.timetable(opening, parts)
  spec has_played = any i in 0..row { parts[i].movement.needs(player) }
  spec will_play = any i in row + 1..parts.size { parts[i].movement.needs(player) }
  claim (Attendance(player, times).during(times[row]) == :waiting)
    == (has_played and will_play and not parts[row].movement.needs(player))
}

// The minutes that people wait in one session, added up over everyone.
pub fn waiting_in(times: [Timed]) -> Int {
  claim result == Player.all.sum(player => Attendance(player, times).tally(times).waiting)

  everyone_at(times).sum(attendance => attendance.tally(times).waiting)
}

proof fn waiting_is_bounded(times: List<Timed>) {
  require times.size <= Size.max_items()
  claim 0 <= waiting_in(times) <= Player.all.size * longest_stretch * times.size

  prove every player: Player {
    0 <= Attendance(player, times).tally(times).waiting <= longest_stretch * times.size
  }

  sum_bounds(
    Player.all,
    player => Attendance(player, times).tally(times).waiting,
    0,
    longest_stretch * times.size,
  )
}

pub fn total_waiting(week_hours: WeekHours, parts: [Part]) -> Int {
  // Each person's waiting in each session is counted exactly once.
  claim result == Session.all.sum(session => {
    times = times_in(session, week_hours, parts)
    Player.all.sum(player => Attendance(player, times).tally(times).waiting)
  })

  claim result >= 0
  claim never panics

  prove every session in Session.all {
    0
      <= waiting_in(times_in(session, week_hours, parts))
      <= Player.all.size * longest_stretch * parts.size
  } by {
    waiting_is_bounded(times_in(session, week_hours, parts))
  }

  Session.all.sum(session => waiting_in(times_in(session, week_hours, parts)))
}

// A week's timetables and the waiting in each, which a week that's much like it can reuse.
pub type Baseline { timetables: List<List<Timed>>, waits: List<Int> }
  claim @timetables.size == Session.all.size
    and @waits == @timetables.map(times => waiting_in(times))

pub fn Baseline.new(week_hours: WeekHours, parts: [Part]) -> Baseline {
  timetables = Session.all.map(session => times_in(session, week_hours, parts))
  Baseline { waits: timetables.map(times => waiting_in(times)), timetables }
}

pub fn Baseline.waiting_with(self, week_hours: WeekHours, parts: [Part]) -> Int {
  claim result == total_waiting(week_hours, parts)

  Session.all.sum(session => @waiting_during(session, times_in(session, week_hours, parts)))
}

fn Baseline.waiting_during(self, session: Session, times: [Timed]) -> Int {
  claim result == waiting_in(times)

  if times == @timetables[Int(session)] { @waits[Int(session)] } else { waiting_in(times) }
}
