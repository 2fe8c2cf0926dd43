// Each player's calls for the whole week, as they'd be pinned up backstage.
import fields
import ./calendar { Session }
import ./calls { Attendance, call_for, is_called }
import ./program { Soloist }
import ./roster { Player }
import ./time_text { span }
import ./timetable { Part, Timed, times_in }
import ./week_hours { WeekHours }

pub const off = "Off"

// A soloist may have another player's name, so lines are told apart by `id`.
pub data Line { id: Text, name: Text, chair: Text, playing: Int, waiting: Int, calls: List<Text> }
pub Line is fields.Fields

// The line has this player's call for each session, or else `off`, and their totals for the week.
spec fn Line.describes(self, player: Player, soloist: Soloist, timetables: [List<Timed>]) -> Bool {
  @name == player.full_name(soloist)
    and @chair == player.chair(soloist)
    and @playing == timetables.sum(times => Attendance(player, times).tally(times).playing)
    and @waiting == timetables.sum(times => Attendance(player, times).tally(times).waiting)
    and @calls.size == timetables.size
    and every i, times in timetables {
      @calls[i]
        == if call_for(player, times) is some(call) { span(call.from, call.until) } else { off }
    }
}

pub fn lines_of(soloist: Soloist, week_hours: WeekHours, parts: [Part]) -> List<Line> {
  // There's a line for each person, in score order.
  claim result.size == Player.all.size
  claim every player: Player {
    result[Int(player)].describes(
      player,
      soloist,
      Session.all.map(session => times_in(session, week_hours, parts)),
    )
  }

  claim every player: Player {
    every session: Session {
      (result[Int(player)].calls[Int(session)] == off) == is_off(player, session, parts)
    }
  }

  claim never panics

  timetables = Session.all.map(session => times_in(session, week_hours, parts))
  prove every player: Player { Player.all[Int(player)] == player }
  prove every session: Session { Session.all[Int(session)] == session }
  lines = Player.all.map(player => line_for(player, soloist, timetables))
  prove every player: Player {
    every session: Session {
      (lines[Int(player)].calls[Int(session)] == off) == is_off(player, session, parts)
    }
  } by {
    spec times = times_in(session, week_hours, parts)
    prove timetables[Int(session)] == times
    prove lines[Int(player)].describes(player, soloist, timetables)
    prove (lines[Int(player)].calls[Int(session)] == off) == (call_for(player, times) is none)
    prove is_called(player, session, parts) == (call_for(player, times) is not none)
    off_means_not_called(parts)
  }

  lines
}

fn line_for(player: Player, soloist: Soloist, timetables: [List<Timed>]) -> Line {
  claim result.describes(player, soloist, timetables)

  var line = Line {
    id: player.name,
    name: player.full_name(soloist),
    chair: player.chair(soloist),
    playing: 0,
    waiting: 0,
    calls: [],
  }

  for times in timetables {
    tally = Attendance(player, times).tally(times)
    line.playing += tally.playing
    line.waiting += tally.waiting
    line.calls.push(cell_for(player, times))
  }

  line
}

fn cell_for(player: Player, times: [Timed]) -> Text {
  if call_for(player, times) is some(call) { span(call.from, call.until) } else { off }
}

// The call sheet says "Off" for this person and session, and `lines_of` claims that it does so
// whatever the hours. Any list that code can hold is short enough.
pub spec fn is_off(player: Player, session: Session, parts: [Part]) -> Bool {
  opaque
  parts.size <= Size.max_items() and not is_called(player, session, parts)
}

pub proof fn off_means_not_called(parts: [Part]) {
  require parts.size <= Size.max_items()

  claim every player: Player {
    every session: Session {
      is_off(player, session, parts) == not is_called(player, session, parts)
    }
  }
}

pub fn heading(session: Session) -> Text { "{session.day.short} {session.period.lower_ascii()}" }
