// What an edit to the program does to the parts.
import ./calendar { Session }
import ./changes { count_of, minutes_of }
import ./program { Movement, Program, Soloist }
import ./timetable { Part, PartMinutes, finish, longest_stretch, order_in }
import ./week_hours { WeekHours }

part proofs/refit

// A movement's minutes in the sessions that are numbered from `first` up to `until`.
fn minutes_during(movement_id: Int, first: Int, until: Int, parts: [Part]) -> Int {
  parts.sum(it => if it.movement.id == movement_id and first <= Int(it.session) < until {
    it.minutes
  } else {
    0
  })
}

// The minutes of this part's movement that come before it in the week. Parts are in order within a
// session, but one session's may be stored before or after another's.
fn minutes_before(at: Size, parts: [Part]) -> Int {
  (id, session) = (parts[at].movement.id, Int(parts[at].session))
  minutes_during(id, 0, session, parts) + minutes_during(id, session, session + 1, parts[..at])
}

// What an edit leaves of one part. A cut falls first on the minutes that are in no session, and
// then on the movement's parts, latest first.
spec fn left_of(at: Int, program: Program, parts: [Part]) -> [Part] {
  part = parts.get(at) else return []
  movement = program.movements.get(part.movement.id) else return []
  session = Int(part.session)
  excess = minutes_of(movement, parts) - movement.minutes
  later = minutes_during(movement.id, session, session + 1, parts[at + 1..])
    + minutes_during(movement.id, session + 1, Session.all.size, parts)
  minutes = part.minutes - max(0, excess - later)
  if minutes > 0 { [Part { ..part, movement: Frozen.of(movement), minutes }] } else { [] }
}

// The parts with the movements as this program has them.
pub fn cut_to(program: Program, parts: [Part]) -> List<Part> {
  // Apart from what's cut, every part keeps its session, its order and its minutes.
  claim result == range_list(0, parts.size).flat_map(at => left_of(at, program, parts))

  // No minute is taken out of a session while the movement has one that's not yet placed.
  claim every _, movement in program.movements {
    minutes_of(movement, result) == min(movement.minutes, minutes_of(movement, parts))
  }

  claim every part in result { program.has(part.movement) }
  claim every id: Int { count_of(id, result) <= count_of(id, parts) }
  claim every session: Session {
    is_no_slower(order_in(session, result), order_in(session, parts))
  }

  var kept = List<Part>()
  for at in 0..parts.size {
    invariant kept == range_list(0, at).flat_map(i => left_of(i, program, parts))
    invariant kept.size <= at
    invariant every it in kept { program.has(it.movement) }
    invariant every id: Int { count_of(id, kept) <= count_of(id, parts[..at]) }
    invariant every session: Session {
      is_no_slower(order_in(session, kept), order_in(session, parts[..at]))
    }

    invariant has_earliest(kept, parts[..at], program, parts)

    left = cut(at, program, parts)
    proof stays_no_slower(kept, left, parts[..at], parts[at])
    proof keeps_earliest(kept, at, program, parts)
    prove parts[..at] + [parts[at]] == parts[..at + 1]
    if left is some(part) { kept.push(part) }
  }

  prove every id, movement in program.movements {
    minutes_of(movement, kept) == min(movement.minutes, minutes_of(movement, parts))
  } by {
    earliest_add_up(kept, program, parts, id, Session.all.size)
    whole_week(movement, kept)
    whole_week(movement, parts)
  }

  kept
}

// A movement keeps the earliest of its minutes, up to what it's given.
fn cut(at: Size, program: Program, parts: [Part]) -> Part? {
  proved require at < parts.size

  claim left_of(at, program, parts) == if result is some(it) { [it] } else { [] }

  part = parts[at]
  movement = try program.movements.get(part.movement.id)
  proof before_and_after(movement, at, parts)
  minutes = try PartMinutes.of(min(part.minutes, movement.minutes - minutes_before(at, parts)))
  Part { ..part, movement: Frozen.of(movement), minutes }
}
