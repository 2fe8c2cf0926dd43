// What an edit to the program does to the slots.
import ./bookings { Bookings }
import ./calendar { Session }
import ./changes { count_of, minutes_of }
import ./program { Movement, Program, Soloist }
import ./timetable { Minutes, Slot, finish, longest_stretch, order_in }

part proofs/refit

// A movement's minutes in the sessions that are numbered from `first` up to `until`.
fn minutes_during(movement_id: Int, first: Int, until: Int, slots: [Slot]) -> Int {
  slots.sum(it => if it.movement.id == movement_id and first <= Int(it.session) < until {
    it.minutes
  } else {
    0
  })
}

// The minutes of this slot's movement that come before it in the week. Slots are in order within a
// session, but one session's may be stored before or after another's.
fn minutes_before(at: Size, slots: [Slot]) -> Int {
  (id, session) = (slots[at].movement.id, Int(slots[at].session))
  minutes_during(id, 0, session, slots) + minutes_during(id, session, session + 1, slots[..at])
}

// What an edit leaves of one slot. A cut falls first on the minutes that are in no session, and
// then on the movement's slots, latest first.
spec fn left_of(at: Int, program: Program, slots: [Slot]) -> [Slot] {
  slot = slots.get(at) else return []
  movement = program.movements.get(slot.movement.id) else return []
  session = Int(slot.session)
  excess = minutes_of(movement, slots) - movement.minutes
  later = minutes_during(movement.id, session, session + 1, slots[at + 1..])
    + minutes_during(movement.id, session + 1, Session.all.size, slots)
  minutes = slot.minutes - max(0, excess - later)
  if minutes > 0 { [Slot { ..slot, movement: Frozen.of(movement), minutes }] } else { [] }
}

// The slots with the movements as this program has them.
pub fn cut_to(program: Program, slots: [Slot]) -> List<Slot> {
  // Apart from what's cut, every slot keeps its session, its order and its minutes.
  claim result == range_list(0, slots.size).flat_map(at => left_of(at, program, slots))

  // No minute is taken out of a session while the movement has one that's not yet placed.
  claim every _, movement in program.movements {
    minutes_of(movement, result) == min(movement.minutes, minutes_of(movement, slots))
  }

  claim every slot in result { program.has(slot.movement) }
  claim every id: Int { count_of(id, result) <= count_of(id, slots) }
  claim every session: Session {
    is_no_slower(order_in(session, result), order_in(session, slots))
  }

  var kept = List<Slot>()
  for at in 0..slots.size {
    invariant kept == range_list(0, at).flat_map(i => left_of(i, program, slots))
    invariant kept.size <= at
    invariant every it in kept { program.has(it.movement) }
    invariant every id: Int { count_of(id, kept) <= count_of(id, slots[..at]) }
    invariant every session: Session {
      is_no_slower(order_in(session, kept), order_in(session, slots[..at]))
    }

    invariant has_earliest(kept, slots[..at], program, slots)

    left = cut(at, program, slots)
    proof stays_no_slower(kept, left, slots[..at], slots[at])
    proof keeps_earliest(kept, at, program, slots)
    prove slots[..at] + [slots[at]] == slots[..at + 1]
    if left is some(slot) { kept.push(slot) }
  }

  prove every id, movement in program.movements {
    minutes_of(movement, kept) == min(movement.minutes, minutes_of(movement, slots))
  } by {
    earliest_add_up(kept, program, slots, id, Session.all.size)
    whole_week(movement, kept)
    whole_week(movement, slots)
  }

  kept
}

// A movement keeps the earliest of its minutes, up to what it's given.
fn cut(at: Size, program: Program, slots: [Slot]) -> Slot? {
  proved require at < slots.size

  claim left_of(at, program, slots) == if result is some(it) { [it] } else { [] }

  slot = slots[at]
  movement = try program.movements.get(slot.movement.id)
  proof before_and_after(movement, at, slots)
  minutes = try Minutes.of(min(slot.minutes, movement.minutes - minutes_before(at, slots)))
  Slot { ..slot, movement: Frozen.of(movement), minutes }
}
