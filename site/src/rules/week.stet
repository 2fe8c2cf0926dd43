// A rehearsal week that keeps every rule. The page only ever holds one of these, so no handler can
// put it in a state that breaks them.
import json { Json }
import ./calendar { Session }
import ./calls
import ./changes { Change, has_distinct_ids, minutes_of }
import ./program { Movement }
import ./roster { soloist }
import ./timetable { Slot, finish, times_in }

pub type Refusal =
  | soloist_away(session: Session)
  | overrun(session: Session, finish: Int, breaks: Int)
  | senseless

pub spec fn Refusal.is_true_of(self, slots: [Slot]) -> Bool {
  match self {
    :soloist_away(session) => not session.has_soloist
      and any slot in slots { slot.session == session and slot.movement.work.is_concerto }
    :overrun(session, end, breaks) => end == finish(session, slots)
      and end > session.end
      and breaks == times_in(session, slots).count(it => it.follows_break)
    :senseless => false
  }
}

pub type Week { pub readonly slots: List<Slot> }
  // Every movement has exactly the minutes that the program gives it.
  claim every movement in Movement.all { minutes_of(movement, @slots) == movement.minutes }
  claim ends_on_time(@slots)
  claim has_soloist_when_needed(@slots)
  claim has_distinct_ids(@slots)

pub Week is Json

fn ends_on_time(slots: [Slot]) -> Bool {
  Session.all.all(session => finish(session, slots) <= session.end)
}

fn has_soloist_when_needed(slots: [Slot]) -> Bool {
  slots.all(slot => slot.session.has_soloist or not slot.movement.work.is_concerto)
}

pub spec fn can_be_held(slots: [Slot]) -> Bool {
  ends_on_time(slots) and has_soloist_when_needed(slots)
}

// Why these slots can't be the week, or none if they can.
fn objection(slots: [Slot]) -> Refusal? {
  claim (result is none) == (ends_on_time(slots) and has_soloist_when_needed(slots))
  claim if result is some(refusal) { refusal.is_true_of(slots) }

  for slot in slots {
    if slot.movement.work.is_concerto and not slot.session.has_soloist {
      return :soloist_away(slot.session)
    }
  }

  for session in Session.all {
    end = finish(session, slots)
    if end > session.end {
      return :overrun(session, end, times_in(session, slots).count(it => it.follows_break))
    }
  }

  none
}

pub fn Week.from_slots(slots: [Slot]) -> Week? {
  is_complete = Movement.all.all(movement => minutes_of(movement, slots) == movement.minutes)
  if is_complete and has_distinct_ids(slots) and objection(slots) is none {
    Week { slots }
  } else {
    none
  }
}

pub fn Week.apply(edit self, change: Change) {
  spec proposed = change.applied_to(old @slots)

  // A change is made exactly if it keeps the rules. If it's refused, nothing shifts.
  claim succeeds
    == (proposed is some(slots) and ends_on_time(slots) and has_soloist_when_needed(slots))
  claim if fails { identical(self, old self) } else { proposed == @slots }

  // The reason that's given is true.
  claim if fails Refusal(refusal) {
    if proposed is some(slots) { refusal.is_true_of(slots) } else { refusal == :senseless }
  }

  claim never panics

  changed = change.applied_to(@slots) else fail Refusal.senseless
  if objection(changed) is some(refusal) { fail refusal }
  @slots = changed
}

// Whatever the week, nobody is called before a session opens or kept after it should end.
pub proof fn calls_stay_in_hours(week: Week, session: Session, player: roster.Player) {
  claim if calls.call_for(player, times_in(session, week.slots)) is some(call) {
    session.start <= call.from and call.until <= session.end
  }

  prove every it in times_in(session, week.slots) {
    session.start <= it.start and it.end <= finish(session, week.slots)
  }
}

// Whatever the week, the soloist isn't called while she's away.
pub proof fn soloist_is_left_alone(week: Week, session: Session) {
  claim session.has_soloist or calls.call_for(soloist, times_in(session, week.slots)) is none
}
