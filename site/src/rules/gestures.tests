// Things that a person can do to the week, for tests to draw at random.
import ./calendar { Session }
import ./changes { Change, Place }
import ./first_draft { first_draft }
import ./moves { Direction, above, below, move_to, step }
import ./outline { rows_of }
import ./week { Week }

// Each number picks one of the rows, slots or places that the week has by then.
pub type Gesture =
  | drop(row: u8, target: u8, is_below: Bool)
  | press(row: u8, direction: Direction)
  | split(slot: u8, minutes: u8, session: Session, position: u8)
  | join(slot: u8, into: u8)

pub fn picked<T: Copy>(choices: [T], pick: u8) -> T { choices[pick % choices.size] }

pub fn change_for(gesture: Gesture, week: Week) -> Change? {
  rows = rows_of(week.slots)
  movable = rows.filter(row => row.is_movable())
  slots = rows.filter_map(row => row.slot())
  match gesture {
    :drop(pick, target, is_below) => {
      over = picked(rows, target)
      place = if is_below and over.is_movable() { below(over, week.slots) } else { above(over) }
      move_to(picked(movable, pick), place, week.slots)
    }
    :press(pick, direction) => {
      row = picked(movable, pick)
      move_to(row, try step(row, direction, rows), week.slots)
    }
    :split(pick, minutes, session, position) => {
      ids = slots.filter(slot => slot.session == session).map(slot => slot.id)
      place = Place { session, before: ids.get(position % (ids.size + 1)) }
      :split(picked(slots, pick).id, minutes % 45, place)
    }
    :join(pick, into) => {
      slot = picked(slots, pick)
      others = slots.filter(other => other.movement == slot.movement and other != slot)
      if others.is_empty() { none } else { :join(slot.id, picked(others, into).id) }
    }
  }
}

// The first draft, after those of the gestures that it doesn't refuse.
pub fn played(gestures: [Gesture]) -> Week {
  var week = first_draft()
  for gesture in gestures {
    change = change_for(gesture, week) else continue
    week.apply(change) catch _ { continue }
  }

  week
}
