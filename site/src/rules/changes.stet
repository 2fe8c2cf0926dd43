// What moving, splitting and joining do to the slots. week.stet decides whether they're allowed.
import ./calendar { Session }
import ./program { Movement }
import ./timetable { Minutes, Slot }

// Just before the slot that has this id, or else at the end of the session.
pub data Place { session: Session, before: Int? }

pub type Change =
  | move(ids: List<Int>, to: Place)
  | split(id: Int, minutes: Int, to: Place)
  | join(id: Int, into: Int)

pub fn minutes_of(movement: Movement, slots: [Slot]) -> Int {
  slots.sum(slot => if slot.movement == movement { slot.minutes } else { 0 })
}

fn count_of(id: Int, slots: [Slot]) -> Int { slots.count(slot => slot.id == id) }

pub fn has_distinct_ids(slots: [Slot]) -> Bool {
  claim result == every id: Int { count_of(id, slots) <= 1 }

  slots.all(slot => count_of(slot.id, slots) <= 1)
}

// Returns none for a change that makes no sense, such as a split that leaves nothing behind.
pub fn Change.applied_to(self, slots: [Slot]) -> List<Slot>? {
  // No movement loses or gains a minute.
  claim if result is some(changed) {
    every movement: Movement { minutes_of(movement, changed) == minutes_of(movement, slots) }
  }

  claim if result is some(changed) and has_distinct_ids(slots) { has_distinct_ids(changed) }

  match self {
    :move(ids, to) => moved(slots, ids, to)
    :split(id, minutes, to) => split(slots, try position(slots, id), minutes, to)
    :join(id, into) => joined(slots, try position(slots, id), try position(slots, into))
  }
}

fn position(slots: [Slot], id: Int?) -> Size? { slots.find_where(slot => slot.id == id) }

// The id that the next split gives to its new slot.
pub fn next_id(slots: [Slot]) -> Int {
  claim every slot in slots { slot.id < result }

  (slots.map(slot => slot.id).max() else 0) + 1
}

fn moved(slots: [Slot], ids: [Int], to: Place) -> List<Slot> {
  claim every movement: Movement { minutes_of(movement, result) == minutes_of(movement, slots) }
  claim every id: Int { count_of(id, result) == count_of(id, slots) }

  var going = List<Slot>(), staying = List<Slot>()
  for at, slot in slots {
    invariant every id: Int {
      count_of(id, going) + count_of(id, staying) == count_of(id, slots[..at])
    }

    invariant every movement: Movement {
      minutes_of(movement, going) + minutes_of(movement, staying)
        == minutes_of(movement, slots[..at])
    }

    if ids.has(slot.id) {
      going.push(Slot { ..slot, session: to.session })
    } else {
      staying.push(slot)
    }
  }

  inserted(staying, going, to.before)
}

fn inserted(slots: [Slot], added: [Slot], before: Int?) -> List<Slot> {
  claim every movement: Movement {
    minutes_of(movement, result) == minutes_of(movement, slots) + minutes_of(movement, added)
  }

  claim every id: Int {
    count_of(id, result) == count_of(id, slots) + count_of(id, added)
  }

  at = position(slots, before) else slots.size
  slots[..at] + added + slots[at..]
}

fn split(take slots: List<Slot>, at: Size, minutes: Int, to: Place) -> List<Slot>? {
  going = try Minutes.of(minutes)
  added = Slot {
    id: next_id(slots),
    movement: slots[at].movement,
    minutes: going,
    session: to.session,
  }

  slots[at].minutes = try Minutes.of(slots[at].minutes - going)
  inserted(slots, [added], to.before)
}

fn joined(take slots: List<Slot>, from: Size, into: Size) -> List<Slot>? {
  if from == into or slots[from].movement != slots[into].movement { return none }
  slots[into].minutes = try Minutes.of(slots[into].minutes + slots[from].minutes)
  _ = slots.remove(from)
  slots
}
