// Turns what a person does to a row into a change to the week.
import ./calendar { Session }
import ./changes { Change, Place, has_distinct_ids }
import ./outline { Row }
import ./timetable { Part, Timed, order_in, times_in }
import ./week_hours { WeekHours }

part proofs/moves

pub type Direction = earlier | later

// The place just before a row's first part. For a day or a session, that's its start.
pub fn above(row: Row) -> Place {
  first: read Timed? = row.times.first_where(timed => timed.part.session == row.session)
  Place { session: row.session, before: first?.part.id }
}

// The place just after a work or a movement.
pub fn below(row: Row, parts: [Part]) -> Place {
  ids = parts.filter(part => part.session == row.session).map(part => part.id)
  last = ids.find_last_where(id => row.part_ids().has(id)) else panic("the row isn't in the week")
  Place { session: row.session, before: ids.get(last + 1) }
}

// Returns none if the row is at that place already.
pub fn move_to(row: Row, place: Place, parts: [Part]) -> Change? {
  claim result is none or result == Change.move(row.part_ids(), place)

  ids = row.part_ids()
  is_there = ids.any(id => place.before == id) or place == below(row, parts)
  if is_there { none } else { :move(ids, place) }
}

// The place that has this many of a session's parts above it.
spec fn gap(at: Int, session: Session, parts: [Part]) -> Place {
  Place { session, before: order_in(session, parts).get(at)?.id }
}

// A move is passed over just if it's aimed at the row's own top or bottom, or inside it.
pub proof fn no_move_is_dropped(
  week_hours: WeekHours,
  parts: [Part],
  row: Row,
  from: Size,
  session: Session,
  at: Size,
) {
  require has_distinct_ids(parts) and row.stands_at(from, times_in(row.session, week_hours, parts))
  require at <= order_in(session, parts).size

  spec until = from + row.times.size
  claim (move_to(row, gap(at, session, parts), parts) is none)
    == (session == row.session and from <= at <= until)

  edges_are_found(week_hours, parts, row, from)
  ids_pick_the_row(week_hours, parts, row, from)
  if at < order_in(session, parts).size {
    spec id = order_in(session, parts)[at].id
    prove row.part_ids().has(id) == (session == row.session and from <= at < until)
  }

  ids_differ_across_sessions(parts)
}

// A drop above or below a row is aimed just above or just below it.
pub proof fn edges_are_found(week_hours: WeekHours, parts: [Part], row: Row, from: Size) {
  require has_distinct_ids(parts) and row.stands_at(from, times_in(row.session, week_hours, parts))

  claim above(row) == gap(from, row.session, parts)
  claim below(row, parts) == gap(from + row.times.size, row.session, parts)

  ids_pick_the_row(week_hours, parts, row, from)
}

// A move takes the row's own parts, in the row's order, and no others.
pub proof fn a_row_moves_whole(week_hours: WeekHours, parts: [Part], row: Row, from: Size) {
  require has_distinct_ids(parts) and row.stands_at(from, times_in(row.session, week_hours, parts))

  spec ids = row.part_ids()
  claim parts.filter(part => ids.has(part.id)) == row.times.map(timed => timed.part)

  ids_pick_the_row(week_hours, parts, row, from)
  picked_from_one_session(parts, ids, row.session)

  // In that session, the ids pick nothing above the row, all of the row, and nothing below it.
  spec order = order_in(row.session, parts)
  spec until = from + row.times.size
  filter_none(order[..from], part => ids.has(part.id))
  filter_all(order[from..until], part => ids.has(part.id))
  filter_none(order[until..], part => ids.has(part.id))
  prove order == order[..from] + order[from..until] + order[until..]
}

// One step takes a movement past a movement, or a work past a work. From either end of a session it
// goes on to the next session that way. Returns none at the ends of the week.
pub fn step(row: Row, direction: Direction, rows: [Row]) -> Place? {
  peers = rows.filter(other => other.level == row.level and other.session == row.session)
  at = try peers.find_where(other => other.id == row.id)
  sessions = rows.filter(other => other.level == :session)
  match direction {
    :earlier if at > 0 => above(peers[at - 1])
    :earlier => Place { session: try Session.all.get(Int(row.session) - 1), before: none }
    :later if at + 2 < peers.size => above(peers[at + 2])
    :later if at + 1 < peers.size => Place { session: row.session, before: none }
    :later => above(try sessions.get(Int(row.session) + 1))
  }
}
