part of refit

proof fn whole_week(movement: Movement, slots: [Slot]) {
  claim minutes_of(movement, slots) == minutes_during(movement.id, 0, Session.all.size, slots)
}

proof fn sessions_add_up(id: Int, first: Int, middle: Int, until: Int, slots: [Slot]) {
  require first <= middle <= until
  claim minutes_during(id, first, until, slots)
    == minutes_during(id, first, middle, slots) + minutes_during(id, middle, until, slots)
}

proof fn before_and_after(movement: Movement, at: Size, slots: [Slot]) {
  require at < slots.size and slots[at].movement.id == movement.id

  spec session = Int(slots[at].session)
  claim minutes_of(movement, slots)
    == minutes_before(at, slots)
      + slots[at].minutes
      + minutes_during(movement.id, session, session + 1, slots[at + 1..])
      + minutes_during(movement.id, session + 1, Session.all.size, slots)
}

// Of a movement's minutes in `seen`, each session keeps what the earlier sessions leave room for.
spec fn has_earliest(kept: [Slot], seen: [Slot], program: Program, slots: [Slot]) -> Bool {
  every id, movement in program.movements {
    every session in 0..Session.all.size {
      room = max(0, movement.minutes - minutes_during(id, 0, session, slots))
      minutes_during(id, session, session + 1, kept)
        == min(room, minutes_during(id, session, session + 1, seen))
    }
  }
}

proof fn keeps_earliest(kept: [Slot], at: Size, program: Program, slots: [Slot]) {
  require kept.size <= at < slots.size <= Size.max_items()
    and has_earliest(kept, slots[..at], program, slots)

  spec grown = if cut(at, program, slots) is some(it) { kept + [it] } else { kept }
  claim has_earliest(grown, slots[..at + 1], program, slots)

  spec slot = slots[at]
  spec left = cut(at, program, slots)?.minutes else 0
  prove slots[..at + 1] == slots[..at] + [slot]
  prove every id, movement in program.movements {
    every session in 0..Session.all.size {
      room = max(0, movement.minutes - minutes_during(id, 0, session, slots))
      minutes_during(id, session, session + 1, grown)
        == min(room, minutes_during(id, session, session + 1, slots[..at + 1]))
    }
  } by {
    spec is_here = slot.movement.id == id and Int(slot.session) == session
    spec seen = minutes_during(id, session, session + 1, slots[..at])
    prove minutes_during(id, session, session + 1, slots[..at + 1])
      == seen + if is_here { slot.minutes } else { 0 }
    prove minutes_during(id, session, session + 1, grown)
      == minutes_during(id, session, session + 1, kept) + if is_here { left } else { 0 }
    prove if is_here {
      left == max(
        0,
        min(slot.minutes, movement.minutes - minutes_during(id, 0, session, slots) - seen),
      )
    }
  }
}

proof fn earliest_add_up(kept: [Slot], program: Program, slots: [Slot], id: Int, until: Size) {
  require has_earliest(kept, slots, program, slots)
    and program.movements.has(id)
    and until <= Session.all.size
  claim minutes_during(id, 0, until, kept)
    == min(program.movements[id].minutes, minutes_during(id, 0, until, slots))

  if until > 0 {
    earliest_add_up(kept, program, slots, id, until - 1)
    sessions_add_up(id, 0, until - 1, until, kept)
    sessions_add_up(id, 0, until - 1, until, slots)
  }
}

pub proof fn dropping_adds_no_minutes(soloist: Soloist, slots: [Slot], movement: Movement) {
  spec kept = slots.filter(slot => not soloist.misses(slot.movement, slot.session))
  claim minutes_of(movement, kept) <= minutes_of(movement, slots)
}

pub proof fn dropping_adds_no_ids(soloist: Soloist, slots: [Slot], id: Int) {
  spec kept = slots.filter(slot => not soloist.misses(slot.movement, slot.session))
  claim count_of(id, kept) <= count_of(id, slots)
}

// Taking minutes out of a session can move its breaks. The rest of this file shows that it never
// adds one, so that no edit can make a session overrun.

// The minutes that have been played since the last break, at the end of this running order.
spec fn stretch(order: [Slot]) -> Int {
  claim 0 <= result <= longest_stretch

  last = order.last() else return 0
  played = stretch(order[..order.size - 1]) + last.minutes
  if played > longest_stretch { last.minutes } else { played }
}

spec fn breaks(order: [Slot]) -> Int {
  last = order.last() else return 0
  rest = order[..order.size - 1]
  breaks(rest) + if stretch(rest) + last.minutes > longest_stretch { 1 } else { 0 }
}

pub spec fn is_no_slower(short: [Slot], long: [Slot]) -> Bool {
  short.sum(slot => Int(slot.minutes)) <= long.sum(slot => Int(slot.minutes))
    and (breaks(short) < breaks(long)
      or (breaks(short) == breaks(long) and stretch(short) <= stretch(long)))
}

// One more slot goes on the longer list, and what's left of it on the shorter.
proof fn stays_no_slower(short: [Slot], left: Slot?, long: [Slot], slot: Slot) {
  require every session: Session {
    is_no_slower(order_in(session, short), order_in(session, long))
  }

  require if left is some(it) { it.session == slot.session and it.minutes <= slot.minutes }

  spec grown = if left is some(it) { short + [it] } else { short }
  claim every session: Session {
    is_no_slower(order_in(session, grown), order_in(session, long + [slot]))
  }

  one_more(order_in(slot.session, long), slot)
  if left is some(it) { one_more(order_in(slot.session, short), it) }
}

proof fn one_more(order: [Slot], slot: Slot) {
  spec played = stretch(order) + slot.minutes
  claim stretch(order + [slot]) == if played > longest_stretch { slot.minutes } else { played }
  claim breaks(order + [slot]) == breaks(order) + if played > longest_stretch { 1 } else { 0 }
}

pub proof fn dropping_is_no_slower(soloist: Soloist, slots: [Slot]) {
  spec kept = slots.filter(slot => not soloist.misses(slot.movement, slot.session))
  claim every session: Session {
    is_no_slower(order_in(session, kept), order_in(session, slots))
  }

  if slots.last() is some(last) {
    spec rest = slots[..slots.size - 1]
    dropping_is_no_slower(soloist, rest)
    stays_no_slower(
      rest.filter(slot => not soloist.misses(slot.movement, slot.session)),
      if soloist.misses(last.movement, last.session) { none } else { some(last) },
      rest,
      last,
    )
  }
}

proof fn breaks_are_counted(session: Session, bookings: Bookings, slots: [Slot]) {
  spec order = order_in(session, slots)
  spec times = timetable.times_in(session, bookings, slots)
  claim times.count(it => it.follows_break) == breaks(order)

  prove every i in 0..order.size {
    times[i].end - times[i].playing_since == stretch(order[..i + 1])
  }

  prove every i in 0..order.size + 1 {
    times[..i].count(it => it.follows_break) == breaks(order[..i])
  }
}

pub proof fn finishes_no_later(session: Session, bookings: Bookings, short: [Slot], long: [Slot]) {
  require is_no_slower(order_in(session, short), order_in(session, long))
  claim finish(session, bookings, short) <= finish(session, bookings, long)

  // Each finishes after just its minutes and its breaks.
  breaks_are_counted(session, bookings, short)
  breaks_are_counted(session, bookings, long)
}
