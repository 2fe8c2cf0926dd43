// Each player's calls for the whole week, as they'd be pinned up backstage.
import fields
import ./calendar { Session }
import ./calls { Attendance }
import ./roster { Player }
import ./timetable { Slot, times_in }
import ./words { span }

pub const off = "Off"

pub data Line { name: Text, chair: Text, playing: Int, waiting: Int, calls: List<Text> }
pub Line is fields.Fields

// There's a line for each person, in score order. It has a call for each session, or else `off`.
pub fn lines_of(slots: [Slot]) -> List<Line> {
  timetables = Session.all.map(session => times_in(session, slots))
  Player.all.map(player => {
    var line = Line {
      name: player.full_name,
      chair: player.chair(),
      playing: 0,
      waiting: 0,
      calls: [],
    }

    for times in timetables {
      attendance = Attendance(player, times)
      tally = attendance.tally(times)
      line.playing += tally.playing
      line.waiting += tally.waiting
      line.calls.push(if attendance.call is some(call) { span(call.from, call.until) } else { off })
    }

    line
  })
}

pub fn heading(session: Session) -> Text { "{session.day.short} {session.period.lower_ascii()}" }
