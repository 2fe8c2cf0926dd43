// Turns what a person does to a row into a change to the week.
import ./calendar { Session }
import ./changes { Change, Place, Share, Transfer, has_distinct_ids, next_id }
import ./outline { Row }
import ./timetable { Part, Timed, order_in, times_in }
import ./week { Week }
import ./week_hours { WeekHours }

part proofs/moves

pub type Direction = earlier | later

// Where a work or a movement can be moved to.
pub type Target = at(Place) | unplaced

// The place just before a row's first part. For a day or a session, that's its start. A row that's
// not yet placed has none.
pub fn above(row: Row) -> Place? {
  session = try row.session
  first: read Timed? = row.times.first_where(timed => timed.part.session == session)
  Place { session, before: first?.part.id }
}

// The place just after a work or a movement. A row that's not yet placed has none.
pub fn below(row: Row, parts: [Part]) -> Place? {
  session = try row.session
  ids = parts.filter(part => part.session == session).map(part => part.id)
  last = ids.find_last_where(id => row.part_ids().has(id)) else panic("the row isn't in the week")
  Place { session, before: ids.get(last + 1) }
}

// All of a work or a movement, on its way to a session.
pub fn whole(row: Row) -> Transfer {
  if row.is_placed() { :move(row.part_ids()) } else { :place(row.shares) }
}

// Some of a movement's row, on its way to a session.
pub fn portion(row: Row, minutes: Int) -> Transfer {
  if row.part() is some(it) {
    :split(it.id, minutes)
  } else {
    :place([Share { ..row.shares[0], minutes }])
  }
}

// The parts in sessions that this movement's row could be joined to, in the outline's order.
pub fn other_parts(row: Row, rows: [Row]) -> List<Timed> {
  id = row.movement()?.id
  rows
    .filter(it => it.part() is some(part) and part.movement.id == id and it.id != row.id)
    .map(it => it.times[0])
}

// Gives all of a movement's row to another of its parts.
pub fn join_to(row: Row, into: Part) -> Change {
  if row.part() is some(it) { :join(it.id, into.id) } else { :top_up(row.shares[0], into.id) }
}

// Returns none if the row is there already.
pub fn move_to(row: Row, target: Target, parts: [Part]) -> Change? {
  claim if target is :at(place) and row.is_placed() {
    result is none or result == Change.move(row.part_ids(), place)
  }

  ids = row.part_ids()
  match target {
    :at(place) if ids.any(id => place.before == id) or place == below(row, parts) => none
    :at(place) => whole(row).to(place)
    :unplaced if row.is_placed() => :send_back(ids)
    :unplaced => none
  }
}

// The place that has this many of a session's parts above it.
spec fn gap(at: Int, session: Session, parts: [Part]) -> Place {
  Place { session, before: order_in(session, parts).get(at)?.id }
}

// A move is passed over just if it's aimed at the row's own top or bottom, or inside it.
pub proof fn no_move_is_dropped(
  week_hours: WeekHours,
  parts: [Part],
  row: Row,
  home: Session,
  from: Size,
  session: Session,
  at: Size,
) {
  require has_distinct_ids(parts) and row.session == home
  require row.stands_at(from, times_in(home, week_hours, parts))
  require at <= order_in(session, parts).size

  spec until = from + row.times.size
  claim (move_to(row, :at(gap(at, session, parts)), parts) is none)
    == (session == home and from <= at <= until)

  edges_are_found(week_hours, parts, row, home, from)
  ids_pick_the_row(week_hours, parts, row, home, from)
  if at < order_in(session, parts).size {
    spec id = order_in(session, parts)[at].id
    prove row.part_ids().has(id) == (session == home and from <= at < until)
  }

  ids_differ_across_sessions(parts)
}

// A drop above or below a row is aimed just above or just below it.
pub proof fn edges_are_found(
  week_hours: WeekHours,
  parts: [Part],
  row: Row,
  home: Session,
  from: Size,
) {
  require has_distinct_ids(parts) and row.session == home
  require row.stands_at(from, times_in(home, week_hours, parts))

  claim above(row) == gap(from, home, parts)
  claim below(row, parts) == gap(from + row.times.size, home, parts)

  ids_pick_the_row(week_hours, parts, row, home, from)
}

// A move takes the row's own parts, in the row's order, and no others.
pub proof fn a_row_moves_whole(
  week_hours: WeekHours,
  parts: [Part],
  row: Row,
  home: Session,
  from: Size,
) {
  require has_distinct_ids(parts) and row.session == home
  require row.stands_at(from, times_in(home, week_hours, parts))

  spec ids = row.part_ids()
  claim parts.filter(part => ids.has(part.id)) == row.times.map(timed => timed.part)

  ids_pick_the_row(week_hours, parts, row, home, from)
  picked_from_one_session(parts, ids, home)

  // In that session, the ids pick nothing above the row, all of the row, and nothing below it.
  spec order = order_in(home, parts)
  spec until = from + row.times.size
  filter_none(order[..from], part => ids.has(part.id))
  filter_all(order[from..until], part => ids.has(part.id))
  filter_none(order[until..], part => ids.has(part.id))
  prove order == order[..from] + order[from..until] + order[until..]
}

// One step takes a movement past a movement, or a work past a work. From either end of a session it
// goes on to the next session that way. Returns none at the ends of the week, or for a row
// that's not yet placed.
pub fn step(row: Row, direction: Direction, rows: [Row]) -> Place? {
  session = try row.session
  peers = rows.filter(other => other.level == row.level and other.session == session)
  at = try peers.find_where(other => other.id == row.id)
  sessions = rows.filter(other => other.level == :session)
  match direction {
    :earlier if at > 0 => above(peers[at - 1])
    :earlier => Place { session: try Session.all.get(Int(session) - 1), before: none }
    :later if at + 2 < peers.size => above(peers[at + 2])
    :later if at + 1 < peers.size => Place { session, before: none }
    :later => above(try sessions.get(Int(session) + 1))
  }
}

// The part that a change moves, makes or adds to, or the first of several, as it is afterwards. One
// that sends parts back has none.
pub fn landing(change: Change, before: [Part], after: Week) -> Timed? {
  id = match change {
    :move(ids, _) => try ids.first()
    :split(_, _, _) | :place(_, _) => next_id(before)
    :join(_, into) | :top_up(_, into) => into
    :send_back(_) => return none
  }

  part = try after.parts.first_where(it => it.id == id)
  times_in(part.session, after.hours, after.parts).first_where(it => it.part.id == id)
}
