import ./bookings { Hours }
import ./gestures { Gesture, played }
import ./outline { rows_of }

fn as_shown(week: Week) -> List<(Text, Int, Hours)> {
  rows = rows_of(week.bookings, week.slots)
  rows.map(row => (row.title, row.minutes(), week.bookings.hours(row.session)))
}

test "a week matches the first draft just if it has the sample and reads the same" (
  gestures: [Gesture; 2],
  ranks: [u8; 6],
  offset: u8,
) {
  for count in 0..=gestures.size {
    program = played(gestures[..count]).program

    // Nobody sees the slots' ids, or which session's slots are stored first.
    slots = played(gestures[..count]).slots
      .sorted_by(slot => ranks[Int(slot.session)])
      .map(slot => Slot { ..slot, id: slot.id + offset })
    week = Week.from_slots(program, played(gestures[..count]).bookings, slots)
      else panic("the week breaks a rule")
    expect matches_first_draft(week)
      == (as_shown(week) == as_shown(first_draft()) and program == sample_program())
  }
}
