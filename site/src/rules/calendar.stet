// The sessions that the hall is booked for. A time of day is in minutes since midnight.
import json { Json }

pub table Day | title: Str | short: Str {
  monday      | "Monday"   | "Mon"
  tuesday     | "Tuesday"  | "Tue"
  thursday    | "Thursday" | "Thu"
  friday      | "Friday"   | "Fri"
}

pub table Session    | day: Day  | period: Str | start: Int | end: Int {
  monday_evening     | :monday   | "Evening"   | at(19, 0)  | at(21, 30)
  tuesday_afternoon  | :tuesday  | "Afternoon" | at(14, 0)  | at(16, 30)
  tuesday_evening    | :tuesday  | "Evening"   | at(19, 0)  | at(21, 30)
  thursday_afternoon | :thursday | "Afternoon" | at(14, 0)  | at(16, 30)
  thursday_evening   | :thursday | "Evening"   | at(19, 0)  | at(21, 30)
  friday_morning     | :friday   | "Morning"   | at(10, 0)  | at(13, 0)
}

pub Session is Json

pub fn at(hour: u8, minute: u8) -> Int { Int(hour) * 60 + minute }

pub fn Day.sessions(self) -> List<Session> { Session.all.filter(session => session.day == self) }

// Such as "Monday evening".
pub fn Session.title(self) -> Text { "{@day.title} {@period.lower_ascii()}" }

expect Session.tuesday_afternoon.title() == "Tuesday afternoon"
