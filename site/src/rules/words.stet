// How the page writes times, and explains why a change was refused.
import ./program { Soloist }
import ./timetable { longest_stretch }
import ./week { Refusal }
import ./week_hours { shortest_gap }

// Such as "19:05".
pub fn clock(time: Int) -> Text { "{(time / 60).zero_pad(2)}:{(time % 60).zero_pad(2)}" }

pub fn span(from: Int, until: Int) -> Text { "{clock(from)}–{clock(until)}" }

pub fn duration(minutes: Int) -> Text {
  if minutes < 60 { return "{minutes} min" }
  if minutes % 60 == 0 { return "{minutes / 60} h" }
  "{minutes / 60} h {minutes % 60} min"
}

pub fn reason(refusal: Refusal, soloist: Soloist) -> Text {
  match refusal {
    :soloist_away(session) => "The concerto needs {soloist.name}, who is away on {session.title()}."
    :overrun(session, end, finish, breaks) => {
      counting = if breaks == 0 { "" } else { ", counting {breaks.with_noun("break", "breaks")}" }
      "{session.title()} would run {duration(finish - end)} past {clock(end)}{counting}."
    }
    :too_long(minutes) => "A part of {minutes} min would have no break, so none may be longer than {longest_stretch} minutes."
    :too_close(other, hours) => "{other.title()} is {span(hours.start, hours.end)}, and a day's second session has to start at least {shortest_gap} minutes after its first ends."
    :senseless => "That doesn't fit the week as it is now."
  }
}

expect span(545, 1290) == "09:05–21:30"
expect [0, 59, 60, 125].map(duration) == ["0 min", "59 min", "1 h", "2 h 5 min"]
