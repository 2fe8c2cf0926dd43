// How a time of day, and a length of time, are written.

// Such as "19:05".
pub fn clock(time: Int) -> Text { "{(time / 60).zero_pad(2)}:{(time % 60).zero_pad(2)}" }

pub fn span(from: Int, until: Int) -> Text { "{clock(from)}–{clock(until)}" }

pub fn duration(minutes: Int) -> Text {
  if minutes < 60 { return "{minutes} min" }
  if minutes % 60 == 0 { return "{minutes / 60} h" }
  "{minutes / 60} h {minutes % 60} min"
}

expect span(545, 1290) == "09:05–21:30"
expect [0, 59, 60, 125].map(duration) == ["0 min", "59 min", "1 h", "2 h 5 min"]
