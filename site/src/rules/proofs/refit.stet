part of refit

proof fn whole_week(movement: Movement, parts: [Part]) {
  claim minutes_of(movement, parts) == minutes_during(movement.id, 0, Session.all.size, parts)
}

proof fn sessions_add_up(id: Int, first: Int, middle: Int, until: Int, parts: [Part]) {
  require first <= middle <= until
  claim minutes_during(id, first, until, parts)
    == minutes_during(id, first, middle, parts) + minutes_during(id, middle, until, parts)
}

proof fn before_and_after(movement: Movement, at: Size, parts: [Part]) {
  require at < parts.size and parts[at].movement.id == movement.id

  spec session = Int(parts[at].session)
  claim minutes_of(movement, parts)
    == minutes_before(at, parts)
      + parts[at].minutes
      + minutes_during(movement.id, session, session + 1, parts[at + 1..])
      + minutes_during(movement.id, session + 1, Session.all.size, parts)
}

// Of a movement's minutes in `seen`, each session keeps what the earlier sessions leave room for.
spec fn has_earliest(kept: [Part], seen: [Part], program: Program, parts: [Part]) -> Bool {
  every id, movement in program.movements {
    every session in 0..Session.all.size {
      room = max(0, movement.minutes - minutes_during(id, 0, session, parts))
      minutes_during(id, session, session + 1, kept)
        == min(room, minutes_during(id, session, session + 1, seen))
    }
  }
}

proof fn keeps_earliest(kept: [Part], at: Size, program: Program, parts: [Part]) {
  require kept.size <= at < parts.size <= Size.max_items()
    and has_earliest(kept, parts[..at], program, parts)

  spec grown = if cut(at, program, parts) is some(it) { kept + [it] } else { kept }
  claim has_earliest(grown, parts[..at + 1], program, parts)

  spec part = parts[at]
  spec left = cut(at, program, parts)?.minutes else 0
  prove parts[..at + 1] == parts[..at] + [part]
  prove every id, movement in program.movements {
    every session in 0..Session.all.size {
      room = max(0, movement.minutes - minutes_during(id, 0, session, parts))
      minutes_during(id, session, session + 1, grown)
        == min(room, minutes_during(id, session, session + 1, parts[..at + 1]))
    }
  } by {
    spec is_here = part.movement.id == id and Int(part.session) == session
    spec seen = minutes_during(id, session, session + 1, parts[..at])
    prove minutes_during(id, session, session + 1, parts[..at + 1])
      == seen + if is_here { part.minutes } else { 0 }
    prove minutes_during(id, session, session + 1, grown)
      == minutes_during(id, session, session + 1, kept) + if is_here { left } else { 0 }
    prove if is_here {
      left == max(
        0,
        min(part.minutes, movement.minutes - minutes_during(id, 0, session, parts) - seen),
      )
    }
  }
}

proof fn earliest_add_up(kept: [Part], program: Program, parts: [Part], id: Int, until: Size) {
  require has_earliest(kept, parts, program, parts)
    and program.movements.has(id)
    and until <= Session.all.size
  claim minutes_during(id, 0, until, kept)
    == min(program.movements[id].minutes, minutes_during(id, 0, until, parts))

  if until > 0 {
    earliest_add_up(kept, program, parts, id, until - 1)
    sessions_add_up(id, 0, until - 1, until, kept)
    sessions_add_up(id, 0, until - 1, until, parts)
  }
}

pub proof fn dropping_adds_no_minutes(soloist: Soloist, parts: [Part], movement: Movement) {
  spec kept = parts.filter(part => not soloist.misses(part.movement, part.session))
  claim minutes_of(movement, kept) <= minutes_of(movement, parts)
}

pub proof fn dropping_adds_no_ids(soloist: Soloist, parts: [Part], id: Int) {
  spec kept = parts.filter(part => not soloist.misses(part.movement, part.session))
  claim count_of(id, kept) <= count_of(id, parts)
}

// Taking minutes out of a session can move its breaks. The rest of this file shows that it never
// adds one, so that no edit can make a session overrun.

// The minutes that have been played since the last break, at the end of this running order.
spec fn stretch(order: [Part]) -> Int {
  claim 0 <= result <= longest_stretch

  last = order.last() else return 0
  played = stretch(order[..order.size - 1]) + last.minutes
  if played > longest_stretch { last.minutes } else { played }
}

spec fn breaks(order: [Part]) -> Int {
  last = order.last() else return 0
  rest = order[..order.size - 1]
  breaks(rest) + if stretch(rest) + last.minutes > longest_stretch { 1 } else { 0 }
}

pub spec fn is_no_slower(short: [Part], long: [Part]) -> Bool {
  short.sum(part => Int(part.minutes)) <= long.sum(part => Int(part.minutes))
    and (breaks(short) < breaks(long)
      or (breaks(short) == breaks(long) and stretch(short) <= stretch(long)))
}

// One more part goes on the longer list, and what's left of it on the shorter.
proof fn stays_no_slower(short: [Part], left: Part?, long: [Part], part: Part) {
  require every session: Session {
    is_no_slower(order_in(session, short), order_in(session, long))
  }

  require if left is some(it) { it.session == part.session and it.minutes <= part.minutes }

  spec grown = if left is some(it) { short + [it] } else { short }
  claim every session: Session {
    is_no_slower(order_in(session, grown), order_in(session, long + [part]))
  }

  one_more(order_in(part.session, long), part)
  if left is some(it) { one_more(order_in(part.session, short), it) }
}

proof fn one_more(order: [Part], part: Part) {
  spec played = stretch(order) + part.minutes
  claim stretch(order + [part]) == if played > longest_stretch { part.minutes } else { played }
  claim breaks(order + [part]) == breaks(order) + if played > longest_stretch { 1 } else { 0 }
}

pub proof fn dropping_is_no_slower(soloist: Soloist, parts: [Part]) {
  spec kept = parts.filter(part => not soloist.misses(part.movement, part.session))
  claim every session: Session {
    is_no_slower(order_in(session, kept), order_in(session, parts))
  }

  if parts.last() is some(last) {
    spec rest = parts[..parts.size - 1]
    dropping_is_no_slower(soloist, rest)
    stays_no_slower(
      rest.filter(part => not soloist.misses(part.movement, part.session)),
      if soloist.misses(last.movement, last.session) { none } else { some(last) },
      rest,
      last,
    )
  }
}

proof fn breaks_are_counted(session: Session, week_hours: WeekHours, parts: [Part]) {
  spec order = order_in(session, parts)
  spec times = timetable.times_in(session, week_hours, parts)
  claim times.count(it => it.follows_break) == breaks(order)

  prove every i in 0..order.size {
    times[i].end - times[i].playing_since == stretch(order[..i + 1])
  }

  prove every i in 0..order.size + 1 {
    times[..i].count(it => it.follows_break) == breaks(order[..i])
  }
}

pub proof fn finishes_no_later(
  session: Session,
  week_hours: WeekHours,
  short: [Part],
  long: [Part],
) {
  require is_no_slower(order_in(session, short), order_in(session, long))
  claim finish(session, week_hours, short) <= finish(session, week_hours, long)

  // Each finishes after just its minutes and its breaks.
  breaks_are_counted(session, week_hours, short)
  breaks_are_counted(session, week_hours, long)
}
