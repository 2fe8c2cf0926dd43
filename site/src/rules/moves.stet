// Turns what a person does to a row into a change to the week.
import ./bookings { Bookings }
import ./calendar { Session }
import ./changes { Change, Place, has_distinct_ids }
import ./outline { Row }
import ./timetable { Slot, Timed, order_in, times_in }

part proofs/moves

pub type Direction = earlier | later

// The place just before a row's first slot. For a day or a session, that's its start.
pub fn above(row: Row) -> Place {
  first: read Timed? = row.times.first_where(timed => timed.slot.session == row.session)
  Place { session: row.session, before: first?.slot.id }
}

// The place just after a work or a movement.
pub fn below(row: Row, slots: [Slot]) -> Place {
  ids = slots.filter(slot => slot.session == row.session).map(slot => slot.id)
  last = ids.find_last_where(id => row.slot_ids().has(id)) else panic("the row isn't in the week")
  Place { session: row.session, before: ids.get(last + 1) }
}

// Returns none if the row is at that place already.
pub fn move_to(row: Row, place: Place, slots: [Slot]) -> Change? {
  claim result is none or result == Change.move(row.slot_ids(), place)

  ids = row.slot_ids()
  is_there = ids.any(id => place.before == id) or place == below(row, slots)
  if is_there { none } else { :move(ids, place) }
}

// The place that has this many of a session's slots above it.
spec fn gap(at: Int, session: Session, slots: [Slot]) -> Place {
  Place { session, before: order_in(session, slots).get(at)?.id }
}

// A move is passed over just if it's aimed at the row's own top or bottom, or inside it.
pub proof fn no_move_is_dropped(
  bookings: Bookings,
  slots: [Slot],
  row: Row,
  from: Size,
  session: Session,
  at: Size,
) {
  require has_distinct_ids(slots) and row.stands_at(from, times_in(row.session, bookings, slots))
  require at <= order_in(session, slots).size

  spec until = from + row.times.size
  claim (move_to(row, gap(at, session, slots), slots) is none)
    == (session == row.session and from <= at <= until)

  edges_are_found(bookings, slots, row, from)
  ids_pick_the_row(bookings, slots, row, from)
  if at < order_in(session, slots).size {
    spec id = order_in(session, slots)[at].id
    prove row.slot_ids().has(id) == (session == row.session and from <= at < until)
  }

  ids_differ_across_sessions(slots)
}

// A drop above or below a row is aimed just above or just below it.
pub proof fn edges_are_found(bookings: Bookings, slots: [Slot], row: Row, from: Size) {
  require has_distinct_ids(slots) and row.stands_at(from, times_in(row.session, bookings, slots))

  claim above(row) == gap(from, row.session, slots)
  claim below(row, slots) == gap(from + row.times.size, row.session, slots)

  ids_pick_the_row(bookings, slots, row, from)
}

// A move takes the row's own slots, in the row's order, and no others.
pub proof fn a_row_moves_whole(bookings: Bookings, slots: [Slot], row: Row, from: Size) {
  require has_distinct_ids(slots) and row.stands_at(from, times_in(row.session, bookings, slots))

  spec ids = row.slot_ids()
  claim slots.filter(slot => ids.has(slot.id)) == row.times.map(timed => timed.slot)

  ids_pick_the_row(bookings, slots, row, from)
  picked_from_one_session(slots, ids, row.session)

  // In that session, the ids pick nothing above the row, all of the row, and nothing below it.
  spec order = order_in(row.session, slots)
  spec until = from + row.times.size
  filter_none(order[..from], slot => ids.has(slot.id))
  filter_all(order[from..until], slot => ids.has(slot.id))
  filter_none(order[until..], slot => ids.has(slot.id))
  prove order == order[..from] + order[from..until] + order[until..]
}

// One step takes a movement past a movement, or a work past a work. From either end of a session it
// goes on to the next session that way. Returns none at the ends of the week.
pub fn step(row: Row, direction: Direction, rows: [Row]) -> Place? {
  peers = rows.filter(other => other.level == row.level and other.session == row.session)
  at = try peers.find_where(other => other.id == row.id)
  sessions = rows.filter(other => other.level == :session)
  match direction {
    :earlier if at > 0 => above(peers[at - 1])
    :earlier => Place { session: try Session.all.get(Int(row.session) - 1), before: none }
    :later if at + 2 < peers.size => above(peers[at + 2])
    :later if at + 1 < peers.size => Place { session: row.session, before: none }
    :later => above(try sessions.get(Int(row.session) + 1))
  }
}
