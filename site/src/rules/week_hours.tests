import ./comparisons { play_and_compare }
import ./first_draft { first_draft }
import ./gestures { Gesture, played }

// What the first draft says to these hours.
fn answer_to(session: Session, start: Int, end: Int) -> Text {
  var week = first_draft()
  week.set_hours(session, Hours { start, end }) catch refusal {
    return refusal.reason(week.program.soloist)
  }

  "accepted"
}

test "a session can be cut to what it holds, with its break, and no further" {
  expect answer_to(:monday_evening, at(19, 0), at(21, 5)) == "accepted"
  expect answer_to(:monday_evening, at(19, 0), at(21, 0))
    == "Monday evening would run 5 min past 21:00, counting 1 break."
  expect answer_to(:monday_evening, at(23, 50), at(23, 55))
    == "Monday evening would run 2 h past 23:55, counting 1 break."
}

test "a day's sessions can't change places, and another day's don't matter" {
  expect answer_to(:thursday_evening, at(6, 0), at(9, 0)).starts_with("Thursday afternoon is 14:00")
  expect answer_to(:thursday_afternoon, at(22, 0), at(23, 55)).starts_with("Thursday evening is")
  expect answer_to(:monday_evening, at(6, 0), at(23, 55)) == "accepted"
}

test "changes to a rearranged week's hours do what the model does" (
  gestures: [Gesture; 12],
  picks: [(Session, u8, u8); 12],
) {
  var week = played(gestures)
  for (session, start, end) in picks {
    play_and_compare(:set_hours(session, start, end), edit week)
  }
}
