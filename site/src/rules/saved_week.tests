import ./changes { Place }
import ./edits { Edit }
import ./first_draft { first_draft }
import ./gestures { Gesture, played }
import ./time_text
import ./week_hours { at }

// The page wrote this before the program could be edited.
pub const week_without_program: Str = embed "week_without_program.json"

test "a week that was saved without a program opens unchanged, with the sample" {
  var expected = first_draft()
  expected.apply(:move([6], Place { session: :tuesday_afternoon, before: none }))
  expected.apply(:split(7, 10, Place { session: :friday_morning, before: none }))
  expect json.try_decode<Week>(week_without_program) == expected
}

// The page wrote this before the hours could be changed.
pub const week_without_hours: Str = embed "week_without_hours.json"

test "a week that was saved without hours opens unchanged, with the usual ones" {
  var expected = first_draft()
  expected.apply(:move([4], Place { session: :monday_evening, before: 3 }))
  ravel = Sample.ravel_1.movement().work
  _ = expected.adopt(Edit.remove_work(ravel).applied_to(expected.program))
  week = json.decode<Week>(week_without_hours)
  expect week == expected
  expect week.hours.all.map(it => time_text.span(it.start, it.end)).join(" ")
    == "19:00–21:30 14:00–16:30 19:00–21:30 14:00–16:30 19:00–21:30 10:00–13:00"
}

// The page wrote this with a program and hours, as it does today.
const week_with_hours: Str = embed "week_with_hours.json"

test "a week that was saved with its hours opens unchanged, and is saved just as it was" {
  var expected = first_draft()
  expected.apply(:move([4], Place { session: :monday_evening, before: 3 }))
  expected.set_hours(:friday_morning, Hours { start: at(9, 30), end: at(13, 0) })
  pavane = Movement { ..Sample.ravel_1.movement(), minutes: 25 }
  soloist = Soloist { ..expected.program.soloist, name: "Ada Lund", instrument: "cello" }
  for it in [Edit.put_movement(pavane), Edit.set_soloist(soloist)] {
    _ = expected.adopt(it.applied_to(expected.program))
  }

  expect json.decode<Week>(week_with_hours) == expected
  expect json.encode(expected) == week_with_hours.trim()
}

test "saved hours that break a rule aren't read" {
  saved = json.encode(first_draft())
  (sound, damaged) = each(
    (`"start":600`, `"start":602`),
    (`"start":600`, `"start":355`),
    (`"end":780`, `"end":1440`),
    (`"end":780`, `"end":600`),
    (`"end":780`, `"end":705`),
    (`"end":990`, `"end":1115`),
    (`,{"start":600,"end":780}`, ""),
    (`"end":780}`, `"end":780},{"start":900,"end":960}`),
  )
  expect saved.contains(sound) and json.try_decode<Week>(saved.replace(sound, damaged)) is none
}

test "a saved program that breaks a rule isn't read" {
  saved = json.encode(first_draft())
  (sound, damaged) = each(
    (`"title":"Andante"`, `"title":" "`),
    (`"minutes":80`, `"minutes":82`),
    (`"work":4`, `"work":9`),
    (`"movement":13`, `"movement":99`),
    (`"works":[`, `"works":[{"id":1,"composer":"Sibelius","title":"Finlandia"},`),
    (`"away":[`, `"away":["friday_morning",`),
  )
  expect saved.contains(sound) and json.try_decode<Week>(saved.replace(sound, damaged)) is none
}

test "any week reads back as it was saved, in the same order" (gestures: [Gesture; 24]) {
  week = played(gestures)
  read_back = json.decode<Week>(json.encode(week))
  expect read_back == week and read_back.program.in_order() == week.program.in_order()
}
