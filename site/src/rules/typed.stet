// Reads what's been entered in the page's forms, or refuses it with the reason.
import unicode
import ./program { MovementMinutes, Name, Scoring, minutes_step, most_minutes }
import ./roster { Instrument }
import ./time_text { clock }
import ./week_hours { Hours, Time, earliest_time, latest_time, time_step }

pub type Mistake =
  | blank(field: Text)
  | bad_minutes
  | no_instrument
  | bad_time(field: Text)
  | ends_too_soon

pub fn Mistake.reason(self) -> Text {
  match self {
    :blank(field) => "The {field} can't be blank."
    :bad_minutes =>
      "The minutes have to be from {minutes_step} to {most_minutes}, in steps of {minutes_step}."
    :no_instrument => "A movement needs at least one instrument."
    :bad_time(field) => "The {field} has to be a time from {clock(earliest_time)} to {clock(latest_time)}, in steps of {time_step} minutes."
    :ends_too_soon => "The end has to be after the start."
  }
}

pub fn read_name(text: Str, field: Str) -> Name {
  Name.of(Text(unicode.trim(text))) else fail Mistake.blank(field)
}

pub fn read_minutes(text: Str) -> MovementMinutes {
  spec number = text.trim().to_int()
  claim succeeds == (number is some(it) and 5 <= it <= 300 and it % 5 == 0)
  claim if succeeds { number == result }

  minutes = text.trim().to_int() else fail Mistake.bad_minutes
  MovementMinutes.of(minutes) else fail Mistake.bad_minutes
}

// Puts the instruments in score order.
pub fn read_scoring(ticked: [Instrument]) -> Scoring {
  claim fails == ticked.is_empty()
  claim if succeeds { is_permutation(result, ticked) }

  Scoring.of(ticked.sorted_by(it => Int(it))) else fail Mistake.no_instrument
}

pub fn read_hours(start_text: Str, end_text: Str) -> Hours {
  spec times = (read_time(start_text), read_time(end_text))
  claim succeeds == (times is (some(start), some(end)) and start < end)
  claim if succeeds { times.0 == result.start and times.1 == result.end }

  start = read_time(start_text) else fail Mistake.bad_time("start")
  end = read_time(end_text) else fail Mistake.bad_time("end")
  if end <= start { fail Mistake.ends_too_soon }
  Hours { start, end }
}

// Reads "18:30", and also "18.30" and "1830", since a phone's number keys may have no colon.
fn read_time(text: Str) -> Time? {
  typed = text.trim().bytes
  if typed.size < 3 { return none }

  before = typed[..typed.size - 2]
  hour = try (before.strip_suffix(":") else before.strip_suffix(".") else before).parse_digits(10)
  minute = try typed[typed.size - 2..].parse_digits(10)
  if hour < 24 and minute < 60 { Time.of(hour * 60 + minute) } else { none }
}

expect read_name("\u{a0}Finlandia ", "title") == "Finlandia"
expect read_name(" \u{200b}\u{3000}", "title") fails Mistake.blank("title")
expect ["5", " 300 "].map(text => Int(read_minutes(text))) == [5, 300]
