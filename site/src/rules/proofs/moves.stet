part of moves

proof fn ids_differ_across_sessions(parts: [Part]) {
  require has_distinct_ids(parts)
  claim every one: Session {
    every other: Session {
      every i, a in order_in(one, parts) {
        every j, b in order_in(other, parts) { a.id != b.id or (one == other and i == j) }
      }
    }
  }

  changes.ids_differ(parts)
}

proof fn ids_pick_the_row(
  week_hours: WeekHours,
  parts: [Part],
  row: Row,
  home: Session,
  from: Size,
) {
  require has_distinct_ids(parts) and row.session == home
  require row.stands_at(from, times_in(home, week_hours, parts))

  spec until = from + row.times.size
  spec ids = row.part_ids()
  claim until <= order_in(home, parts).size
  claim row.times.map(timed => timed.part) == order_in(home, parts)[from..until]
  claim every session: Session {
    every at, part in order_in(session, parts) {
      ids.has(part.id) == (session == home and from <= at < until)
    }
  }

  ids_differ_across_sessions(parts)
  spec order = order_in(home, parts)
  prove every i, id in ids { id == order[from + i].id }
}

proof fn picked_from_one_session(parts: [Part], ids: [Int], session: Session) {
  require every part in parts { part.session == session or not ids.has(part.id) }
  claim parts.filter(part => ids.has(part.id))
    == order_in(session, parts).filter(part => ids.has(part.id))

  if parts.size > 0 {
    picked_from_one_session(parts[..parts.size - 1], ids, session)
  }
}
