import ./changes { Place }
import ./first_draft { first_draft }
import ./gestures { Gesture, played }

// The page wrote this before the program could be edited.
pub const week_without_program: Str = embed "week_without_program.json"

test "a week that was saved without a program opens unchanged, with the sample" {
  var expected = first_draft()
  expected.apply(:move([6], Place { session: :tuesday_afternoon, before: none }))
  expected.apply(:split(7, 10, Place { session: :friday_morning, before: none }))
  expect json.try_decode<Week>(week_without_program) == expected
}

test "a saved program that breaks a rule isn't read" {
  saved = json.encode(first_draft())
  (sound, damaged) = each(
    (`"title":"Andante"`, `"title":" "`),
    (`"minutes":80`, `"minutes":82`),
    (`"work":4`, `"work":9`),
    (`"movement":13`, `"movement":99`),
    (`"works":[`, `"works":[{"id":1,"composer":"Sibelius","title":"Finlandia"},`),
    (`"away":[`, `"away":["friday_morning",`),
  )
  expect saved.contains(sound) and json.try_decode<Week>(saved.replace(sound, damaged)) is none
}

test "any week reads back as it was saved, in the same order" (gestures: [Gesture; 24]) {
  week = played(gestures)
  read_back = json.decode<Week>(json.encode(week))
  expect read_back == week and read_back.program.in_order() == week.program.in_order()
}
