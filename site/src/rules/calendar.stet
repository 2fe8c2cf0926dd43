// The week's days and sessions, which are fixed.
import json { Json }

pub table Day | title: Str | short: Str {
  monday      | "Monday"   | "Mon"
  tuesday     | "Tuesday"  | "Tue"
  thursday    | "Thursday" | "Thu"
  friday      | "Friday"   | "Fri"
}

pub table Session    | day: Day  | period: Str {
  monday_evening     | :monday   | "Evening"
  tuesday_afternoon  | :tuesday  | "Afternoon"
  tuesday_evening    | :tuesday  | "Evening"
  thursday_afternoon | :thursday | "Afternoon"
  thursday_evening   | :thursday | "Evening"
  friday_morning     | :friday   | "Morning"
}

pub Session is Json

pub fn Day.sessions(self) -> List<Session> { Session.all.filter(session => session.day == self) }

// Such as "Monday evening".
pub fn Session.title(self) -> Text { "{@day.title} {@period.lower_ascii()}" }

expect Session.tuesday_afternoon.title() == "Tuesday afternoon"
