part of changes

pub spec fn no_id_repeats(parts: [Part]) -> Bool {
  every i in 0..parts.size {
    every j in 0..i { parts[j].id != parts[i].id }
  }
}

pub proof fn ids_differ(parts: [Part]) {
  claim if has_distinct_ids(parts) { no_id_repeats(parts) }
}

// An insertion in the whole week's parts is an insertion in one session's running order.
proof fn insertion_lands(parts: [Part], added: [Part], to: Place, at: Size) {
  require at == (position(parts, to.before) else parts.size)
  claim if no_id_repeats(parts)
      and to.is_among(parts)
      and added.all(it => it.session == to.session) {
    is_put_at(to, added, parts, parts[..at] + added + parts[at..])
  }

  if no_id_repeats(parts) and to.is_among(parts) and added.all(it => it.session == to.session) {
    prove parts == parts[..at] + parts[at..]

    prove every session: Session {
      order_in(session, parts[..at] + added + parts[at..])
        == order_in(session, parts[..at])
          + order_in(session, added)
          + order_in(session, parts[at..])
    }

    prove order_in(to.session, added) == added
    prove every session: Session { session == to.session or order_in(session, added).size == 0 }

    // What's left of that session after `at` begins with the part that was aimed at.
    spec late = order_in(to.session, parts[at..])
    prove late.size == 0 or late[0].id == to.before
  }
}
