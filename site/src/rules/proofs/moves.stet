part of moves

proof fn ids_differ_across_sessions(slots: [Slot]) {
  require has_distinct_ids(slots)
  claim every one: Session {
    every other: Session {
      every i, a in order_in(one, slots) {
        every j, b in order_in(other, slots) { a.id != b.id or (one == other and i == j) }
      }
    }
  }

  changes.ids_differ(slots)
}

proof fn ids_pick_the_row(bookings: Bookings, slots: [Slot], row: Row, from: Size) {
  require has_distinct_ids(slots) and row.stands_at(from, times_in(row.session, bookings, slots))

  spec until = from + row.times.size
  spec ids = row.slot_ids()
  claim until <= order_in(row.session, slots).size
  claim row.times.map(timed => timed.slot) == order_in(row.session, slots)[from..until]
  claim every session: Session {
    every at, slot in order_in(session, slots) {
      ids.has(slot.id) == (session == row.session and from <= at < until)
    }
  }

  ids_differ_across_sessions(slots)
  spec order = order_in(row.session, slots)
  prove every i, id in ids { id == order[from + i].id }
}

proof fn picked_from_one_session(slots: [Slot], ids: [Int], session: Session) {
  require every slot in slots { slot.session == session or not ids.has(slot.id) }
  claim slots.filter(slot => ids.has(slot.id))
    == order_in(session, slots).filter(slot => ids.has(slot.id))

  if slots.size > 0 {
    picked_from_one_session(slots[..slots.size - 1], ids, session)
  }
}
