// What an edit to the program does to the slots.
import ./program { Program }
import ./timetable { Slot }

// The minutes of this slot's movement that come before it in the week. Slots are in order within a
// session, but one session's may be stored before or after another's.
fn minutes_before(at: Size, slots: [Slot]) -> Int {
  slot = slots[at]
  earlier = slots.sum(
    it => if it.movement.id == slot.movement.id and Int(it.session) < Int(slot.session) {
      it.minutes
    } else {
      0
    }
  )
  above = slots[..at].sum(
    it => if it.movement.id == slot.movement.id and it.session == slot.session {
      it.minutes
    } else {
      0
    }
  )
  earlier + above
}

// The slots with the movements as this program has them. A movement keeps the earliest of its
// minutes, up to what it's given, so a cut falls first on those that are in no session.
pub fn cut_to(program: Program, slots: [Slot]) -> List<Slot> {
  var kept = List<Slot>()
  for at, slot in slots {
    movement = program.movements.get(slot.movement.id) else continue
    minutes = min(slot.minutes, movement.minutes - minutes_before(at, slots))
    if minutes > 0 {
      kept.push(Slot { ..slot, movement: Frozen.of(movement), minutes })
    }
  }

  kept
}
