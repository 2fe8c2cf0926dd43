test "every time is read as it's written, just if it's from 06:00 to 23:55 in steps of 5" {
  for hour in 0..=25 {
    for minute in 0..=99 {
      is_good = 6 <= hour <= 23 and minute <= 55 and minute % 5 == 0
      for mark in [":", ".", ""] {
        for hour_text in [hour.zero_pad(1), hour.zero_pad(2)] {
          expect read_time(" {hour_text}{mark}{minute.zero_pad(2)} ").map(it => Int(it))
            == if is_good { some(hour * 60 + minute) } else { none }
        }
      }
    }
  }
}

test "what isn't a time is refused" {
  text = each(
    "",
    "18",
    "18:",
    "18:5",
    ":30",
    "18:300",
    "18::30",
    "+9:30",
    "9:+5",
    "7:30 pm",
    "1€",
    "99999999999999999999:00",
  )
  expect read_hours(text, "23:55") fails Mistake.bad_time("start")
  expect read_hours("06:00", text) fails Mistake.bad_time("end")
}
