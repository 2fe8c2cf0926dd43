import ./gestures { Gesture, played }
import ./outline { rows_of }
import ./week_hours { Hours }

fn as_shown(week: Week) -> List<(Text, Int, Hours?)> {
  rows = rows_of(week.hours, week.parts)
  rows.map(row => (row.title, row.minutes(), row.session.map(it => week.hours.of(it))))
}

test "a week matches the first draft just if it has the sample and reads the same" (
  gestures: [Gesture; 2],
  ranks: [u8; 6],
  offset: u8,
) {
  for count in 0..=gestures.size {
    program = played(gestures[..count]).program

    // Nobody sees the parts' ids, or which session's parts are stored first.
    parts = played(gestures[..count]).parts
      .sorted_by(part => ranks[Int(part.session)])
      .map(part => Part { ..part, id: part.id + offset })
    week = Week.from_parts(program, played(gestures[..count]).hours, parts)
      else panic("the week breaks a rule")
    expect matches_first_draft(week)
      == (as_shown(week) == as_shown(first_draft()) and program == sample_program())
  }
}
