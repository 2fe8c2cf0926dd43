import ./sample { Sample }

const parts: List<Part> = [
  Sample.brahms_4.part(1, 30, :monday_evening),
  Sample.brahms_2.part(2, 30, :monday_evening),
  Sample.strauss.part(3, 45, :friday_morning),
  Sample.brahms_4.part(4, 50, :friday_morning),
]

fn on_friday(before: Int?) -> Place { Place { session: :friday_morning, before } }

// The ids and minutes that a session has after a change.
fn after(change: Change, session: Session) -> List<(Int, Int)> {
  changed = change.applied_to(parts) else panic("the change should make sense")
  changed.filter(part => part.session == session).map(part => (part.id, Int(part.minutes)))
}

test "parts move together, and keep their order" {
  expect after(:move([1, 2], on_friday(4)), :friday_morning) == [(3, 45), (1, 30), (2, 30), (4, 50)]
  expect after(:move([1, 2], on_friday(4)), :monday_evening).is_empty()
  expect after(:move([3], on_friday(none)), :friday_morning) == [(4, 50), (3, 45)]
}

test "nothing is sent to a place that isn't there" {
  // Part 2 is on Monday, and there's no part 99.
  place = on_friday(each(2, 99))
  expect Change.move([1], place).applied_to(parts) is none
  expect Change.split(1, 10, place).applied_to(parts) is none
}

test "parts can't go before one of themselves" {
  expect Change.move([3], on_friday(3)).applied_to(parts) is none
}

test "a split sends some minutes on, and leaves the rest" {
  expect after(:split(2, 10, on_friday(3)), :monday_evening) == [(1, 30), (2, 20)]
  expect after(:split(2, 10, on_friday(3)), :friday_morning) == [(5, 10), (3, 45), (4, 50)]
}

test "a split has to leave time on both sides" {
  expect Change.split(2, each(-5, 0, 30, 31, 900), on_friday(none)).applied_to(parts) is none
}

test "a join gives one part's minutes to another" {
  expect after(:join(1, 4), :monday_evening) == [(2, 30)]
  expect after(:join(1, 4), :friday_morning) == [(3, 45), (4, 80)]
}

test "only two parts of the same movement can be joined" {
  expect Change.join(1, each(1, 2, 99)).applied_to(parts) is none
}
