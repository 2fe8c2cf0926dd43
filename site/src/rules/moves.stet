// Turns what a person does to a row into a change to the week.
import ./calendar { Session }
import ./changes { Change, Place }
import ./outline { Row }
import ./timetable { Slot }

pub type Direction = earlier | later

// The place just before a row's first slot. For a day or a session, that's its start.
pub fn above(row: Row) -> Place {
  first = row.times.first_where(timed => timed.slot.session == row.session)
  Place { session: row.session, before: first?.slot.id }
}

// The place just after a work or a movement.
pub fn below(row: Row, slots: [Slot]) -> Place {
  ids = slots.filter(slot => slot.session == row.session).map(slot => slot.id)
  last = ids.find_last_where(id => row.slot_ids().has(id)) else panic("the row isn't in the week")
  Place { session: row.session, before: ids.get(last + 1) }
}

// Returns none if the row is at that place already.
pub fn move_to(row: Row, place: Place, slots: [Slot]) -> Change? {
  ids = row.slot_ids()
  is_there = ids.any(id => place.before == id) or place == below(row, slots)
  if is_there { none } else { :move(ids, place) }
}

// One step takes a movement past a movement, or a work past a work. From either end of a session it
// goes on to the next session that way. Returns none at the ends of the week.
pub fn step(row: Row, direction: Direction, rows: [Row]) -> Place? {
  peers = rows.filter(other => other.level == row.level and other.session == row.session)
  at = try peers.find_where(other => other.id == row.id)
  sessions = rows.filter(other => other.level == :session)
  match direction {
    :earlier if at > 0 => above(peers[at - 1])
    :earlier => Place { session: try Session.all.get(Int(row.session) - 1), before: none }
    :later if at + 2 < peers.size => above(peers[at + 2])
    :later if at + 1 < peers.size => Place { session: row.session, before: none }
    :later => above(try sessions.get(Int(row.session) + 1))
  }
}
