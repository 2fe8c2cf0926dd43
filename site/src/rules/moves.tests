// Plays random changes on the week, and compares what the outline shows with a plain model that
// goes through each session a minute at a time.
import ./calendar { Session }
import ./calls
import ./first_draft { first_draft }
import ./outline { rows_of }
import ./program { Movement }
import ./roster { Player }
import ./week { Week }

type Gesture =
  | drop(row: u8, target: u8, is_below: Bool)
  | press(row: u8, direction: Direction)
  | split(slot: u8, minutes: u8, session: Session)

fn movable(week: Week, pick: u8) -> Row {
  rows = rows_of(week.slots).filter(row => row.is_movable())
  rows[pick % rows.size]
}

fn change_for(gesture: Gesture, week: Week) -> Change? {
  match gesture {
    :drop(pick, target, is_below) => {
      place = if is_below {
        below(movable(week, target), week.slots)
      } else {
        above(movable(week, target))
      }

      move_to(movable(week, pick), place, week.slots)
    }
    :press(pick, direction) => {
      row = movable(week, pick)
      move_to(row, try step(row, direction, rows_of(week.slots)), week.slots)
    }
    :split(pick, minutes, session) =>
      :split(week.slots[pick % week.slots.size].id, minutes % 45, Place { session, before: none })
  }
}

fn played(gestures: [Gesture]) -> Week {
  var week = first_draft()
  for gesture in gestures {
    change = change_for(gesture, week) else continue
    week.apply(change) catch _ { continue }
  }

  week
}

// What's rehearsed in each minute of a session, with none for a minute of a break.
fn each_minute(week: Week, session: Session) -> List<Movement?> {
  var minutes = List<Movement?>()
  for slot in week.slots.filter(it => it.session == session) {
    rested_at = (minutes.find_last_where(it => it is none) else -1) + 1
    if minutes.size - rested_at + slot.minutes > 90 { minutes.grow_by(15, none) }
    minutes.grow_by(slot.minutes, slot.movement)
  }

  minutes
}

test "each session's lamps and calls match the model" (gestures: [Gesture; 8], player: Player) {
  week = played(gestures)
  for row in rows_of(week.slots).filter(it => it.level == :session) {
    minutes = each_minute(week, row.session)
    expect row.session.start + minutes.size <= row.session.end

    plays = minutes.map(it => it is some(movement) and movement.needs(player))
    lamp = row.lamps[Int(player)]
    call = calls.call_for(player, row.times)
    (some(first), some(last)) = (plays.find(true), plays.find_last_where(it => it)) else {
      expect lamp.glow() == :unlit and call is none
      continue
    }

    expect call
      == calls.Call { from: row.session.start + first, until: row.session.start + last + 1 }
    expect lamp.playing == plays.count(it => it)
    expect lamp.waiting == minutes[first..last + 1].count(it => it is not none) - lamp.playing
  }
}

test "a step later and a step earlier bring a movement back" {
  week = first_draft()
  for slot in week.slots[..18] {
    var slots = copy week.slots
    for direction in [Direction.later, Direction.earlier] {
      rows = rows_of(slots)
      row = rows.first_where(it => it.slot()?.id == slot.id) else panic("the row has gone")
      place = step(row, direction, rows) else panic("there's no step")
      slots = Change.move([slot.id], place).applied_to(slots) else panic("the move was refused")
      expect (rows_of(slots) == rows_of(week.slots)) == (direction == :earlier)
    }
  }
}
