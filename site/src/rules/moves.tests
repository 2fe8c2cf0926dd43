import ./comparisons { play_and_compare }
import ./first_draft { first_draft }
import ./gestures { Gesture }
import ./model { Model }
import ./outline { rows_of }

test "moving, splitting, joining, placing and sending back do what the model does" (
  gestures: [Gesture; 24],
) {
  var week = first_draft()
  for gesture in gestures { play_and_compare(gesture, edit week) }
}

test "every step and every drop in the first draft does what the model does" {
  model = Model(first_draft())
  for row in 0..model.movable().size {
    var all: List<Gesture> = [:press(u8(row), :earlier), :press(u8(row), :later)]
    for target in 0..model.spans().size {
      all.extend([:drop(u8(row), u8(target), false), :drop(u8(row), u8(target), true)])
    }

    for gesture in all {
      var week = first_draft()
      play_and_compare(gesture, edit week)
    }
  }
}

test "a step later and a step earlier bring a movement back" {
  week = first_draft()
  for part in week.parts[..18] {
    var parts = copy week.parts
    for direction in [Direction.later, Direction.earlier] {
      rows = rows_of(week.hours, parts)
      row = rows.first_where(it => it.part()?.id == part.id) else panic("the row has gone")
      place = step(row, direction, rows) else panic("there's no step")
      parts = Change.move([part.id], place).applied_to(parts) else panic("the move was refused")
      expect (rows_of(week.hours, parts) == rows_of(week.hours, week.parts))
        == (direction == :earlier)
    }
  }
}
