// When each session starts and ends, which can change from week to week. A time of day is in
// minutes since midnight.
import json { Json }
import ./calendar { Session }

pub fn at(hour: u8, minute: u8) -> Int { Int(hour) * 60 + minute }

pub const earliest_time = at(6, 0)
pub const latest_time = at(23, 55)
pub const time_step = 5

// The fewest minutes between a day's two sessions.
pub const shortest_gap = 30

pub type Time = Int where earliest_time <= it <= latest_time and it % time_step == 0

pub data Hours { start: Time, end: Time } where start < end
pub Hours is Json

table usual_hours_of(session: Session) -> Hours {
  :monday_evening     => Hours { start: at(19, 0), end: at(21, 30) }
  :tuesday_afternoon  => Hours { start: at(14, 0), end: at(16, 30) }
  :tuesday_evening    => Hours { start: at(19, 0), end: at(21, 30) }
  :thursday_afternoon => Hours { start: at(14, 0), end: at(16, 30) }
  :thursday_evening   => Hours { start: at(19, 0), end: at(21, 30) }
  :friday_morning     => Hours { start: at(10, 0), end: at(13, 0) }
}

// Each session's hours, in the week's order.
pub type WeekHours { pub readonly all: List<Hours> }
  claim are_allowed(@all)

fn are_allowed(all: [Hours]) -> Bool {
  all.size == Session.all.size and Session.all.all(first => Session.all.all(second => {
    first.day != second.day
      or Int(first) >= Int(second)
      or all[Int(first)].end + shortest_gap <= all[Int(second)].start
  }))
}

// Returns none unless each session has hours, and a day's two are far enough apart.
pub fn WeekHours.from_hours(all: [Hours]) -> WeekHours? {
  if are_allowed(all) { WeekHours { all } } else { none }
}

pub fn usual_hours() -> WeekHours { WeekHours { all: Session.all.map(usual_hours_of) } }

pub fn WeekHours.of(self, session: Session) -> Hours { @all[Int(session)] }

// A day's second session has to start at least 30 minutes after its first ends.
pub spec fn WeekHours.is_too_close(self, session: Session, hours: Hours, other: Session) -> Bool {
  match (session, other) {
    (:tuesday_afternoon, :tuesday_evening) | (:thursday_afternoon, :thursday_evening) =>
      @of(other).start - hours.end < 30
    (:tuesday_evening, :tuesday_afternoon) | (:thursday_evening, :thursday_afternoon) =>
      hours.start - @of(other).end < 30
    else => false
  }
}

// The day's other session, if these hours would leave too little time between the two, or put them
// out of order.
pub fn WeekHours.clash(self, session: Session, hours: Hours) -> Session? {
  claim (result is none) == every other: Session { not @is_too_close(session, hours, other) }
  claim if result is some(other) { @is_too_close(session, hours, other) }

  Session.all.first_where(
    other => other.day == session.day
      and ((Int(other) < Int(session) and @of(other).end + shortest_gap > hours.start)
        or (Int(other) > Int(session) and hours.end + shortest_gap > @of(other).start))
  )
}

pub fn WeekHours.changed(self, session: Session, hours: Hours) -> WeekHours {
  require @clash(session, hours) is none

  claim every it: Session {
    result.of(it) == if it == session { hours } else { @of(it) }
  }

  var all = @all
  all[Int(session)] = hours
  WeekHours { all }
}
