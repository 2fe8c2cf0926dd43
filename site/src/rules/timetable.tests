import ./sample { Sample }

fn starts(lengths: [PartMinutes]) -> List<Int> {
  parts = lengths.map(minutes => Sample.strauss.part(0, minutes, :monday_evening))
  timetable(0, parts).map(timed => timed.start)
}

test "ninety minutes need no break, and ninety-one do" {
  expect starts([40, 50]) == [0, 40]
  expect starts([40, 51]) == [0, 55]
}

test "the count starts again after a break" { expect starts([60, 40, 50, 5]) == [0, 75, 115, 180] }

test "the order decides how many breaks there are" {
  expect starts([20, 25, 80]) == [0, 20, 60]
  expect starts([20, 80, 25]) == [0, 35, 130]
}

test "a session is timed from its own parts" {
  parts = [Sample.strauss.part(1, 45, :monday_evening)]
  expect finish(:monday_evening, week_hours.usual_hours(), parts) == week_hours.at(19, 45)
  expect finish(:friday_morning, week_hours.usual_hours(), parts) == week_hours.at(10, 0)
}
