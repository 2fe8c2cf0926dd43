import ./changes { Place }
import ./first_draft { first_draft }
import ./week_hours { at }

fn end_of(session: Session) -> Place { Place { session, before: none } }

test "a session can be filled to the minute, and no further" {
  // Monday ends at 21:05, so it has room for 25 of the 45 minutes in part 7.
  var week = first_draft()
  expect week.apply(:split(7, 26, end_of(:monday_evening))) fails Refusal.overrun(
    :monday_evening,
    1290,
    1291,
    1,
  )
  expect week == first_draft()
  week.apply(:split(7, 25, end_of(:monday_evening)))
  expect finish(:monday_evening, week.hours, week.parts) == at(21, 30)
}

test "a new order is refused if its second break would overrun" {
  var week = first_draft()
  week.apply(:join(11, 15))
  week.apply(:move([2, 3], end_of(:thursday_evening)))

  // 70, 30 and 25 minutes need one break, but 30, 70 and 25 need two.
  expect finish(:thursday_evening, week.hours, week.parts) == at(21, 20)
  expect week.apply(:move([2], Place {
    session: :thursday_evening,
    before: 15,
  })) fails Refusal.overrun(:thursday_evening, 1290, 1295, 2)
}

test "no part of the concerto goes where the soloist is away" {
  var week = first_draft()
  change: Change =
    each(:move([10], end_of(:thursday_evening)), :split(10, 5, end_of(:thursday_evening)))
  expect week.apply(change) fails Refusal.soloist_away(:thursday_evening)
  expect week == first_draft()
}

test "a saved week that breaks a rule isn't read" {
  saved = json.encode(first_draft())
  expect json.try_decode<Week>(saved) == first_draft()
  expect json.try_decode<Week>(saved.replace(`"minutes":15,"session"`, `"minutes":20,"session"`))
    is none
  expect json.try_decode<Week>(saved.replace("thursday_evening", "monday_evening")) is none
  expect json.try_decode<Week>(saved.replace("thursday_afternoon", "thursday_evening")) is none
  expect json.try_decode<Week>(saved.replace(`"id":2,"movement"`, `"id":1,"movement"`)) is none
}

test "a saved week that has the largest id can still be split" {
  saved =
    json.encode(first_draft()).replace(`"id":2,"movement"`, `"id":9223372036854775807,"movement"`)
  var week = json.decode<Week>(saved)
  week.apply(:split(7, 25, end_of(:monday_evening)))
  expect finish(:monday_evening, week.hours, week.parts) == at(21, 30)
}

test "no more can be placed than is left" {
  var week = first_draft()
  week.apply(:send_back([6]))
  before = copy week
  share = week.unplaced()[0]
  too_much = Share { ..share, minutes: 30 }
  change: Change = each(
    :place([too_much], end_of(:thursday_evening)),
    :place([share, share], end_of(:thursday_evening)),
    :top_up(too_much, 17),
    :top_up(share, 5),
  )
  expect week.apply(change) fails Refusal.senseless
  expect week == before and week.unplaced_minutes() == 25
}
