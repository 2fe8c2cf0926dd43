import ./sample { Sample }
import ./timetable { PartMinutes }

fn evening(order: [(Sample, PartMinutes)]) -> List<Timed> {
  timetable.timetable(0, order.map(((it, minutes)) => it.part(0, minutes, :monday_evening)))
}

test "the trombones are called for the finale alone" {
  times = evening([(:brahms_2, 30), (:brahms_4, 40), (:brahms_3, 20)])
  expect call_for(:ingrid, times) == Call { from: 30, until: 70 }
  expect times.map(it => Attendance(:ingrid, times).during(it)) == [:absent, :playing, :absent]
  expect call_for(:niamh, times) is none
}

test "a call runs through a break, which isn't counted as waiting" {
  times = evening([(:brahms_4, 40), (:brahms_2, 30), (:brahms_4, 40)])
  expect call_for(:ingrid, times) == Call { from: 0, until: 125 }
  expect Attendance(:ingrid, times).tally(times) == Tally { playing: 80, waiting: 30 }

  // Three trombones and two horns sit out the slow movement.
  expect waiting_in(times) == 5 * 30
}

test "someone who changes instrument has one call, and waits once" {
  // Tomás plays only English horn in the Pavane, and only oboe in the Brahms.
  times = evening([(:ravel_1, 15), (:beethoven_2, 30), (:brahms_2, 30)])
  expect call_for(:tomas, times) == Call { from: 0, until: 75 }
  expect Attendance(:tomas, times).tally(times) == Tally { playing: 45, waiting: 30 }

  // Two flutes and two oboes wait, and nobody else does.
  expect waiting_in(times) == 4 * 30
}

test "nobody is called to an empty session" {
  expect call_for(:anneke, []) is none
  expect total_waiting(week_hours.usual_hours(), []) == 0
}
