part of changes

pub spec fn no_id_repeats(slots: [Slot]) -> Bool {
  every i in 0..slots.size {
    every j in 0..i { slots[j].id != slots[i].id }
  }
}

pub proof fn ids_differ(slots: [Slot]) {
  claim if has_distinct_ids(slots) { no_id_repeats(slots) }
}

// An insertion in the whole week's slots is an insertion in one session's running order.
proof fn insertion_lands(slots: [Slot], added: [Slot], to: Place, at: Size) {
  require at == (position(slots, to.before) else slots.size)
  claim if no_id_repeats(slots)
      and to.is_among(slots)
      and added.all(it => it.session == to.session) {
    is_put_at(to, added, slots, slots[..at] + added + slots[at..])
  }

  if no_id_repeats(slots) and to.is_among(slots) and added.all(it => it.session == to.session) {
    prove slots == slots[..at] + slots[at..]

    prove every session: Session {
      order_in(session, slots[..at] + added + slots[at..])
        == order_in(session, slots[..at])
          + order_in(session, added)
          + order_in(session, slots[at..])
    }

    prove order_in(to.session, added) == added
    prove every session: Session { session == to.session or order_in(session, added).size == 0 }

    // What's left of that session after `at` begins with the slot that was aimed at.
    spec late = order_in(to.session, slots[at..])
    prove late.size == 0 or late[0].id == to.before
  }
}
