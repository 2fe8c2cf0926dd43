// A rehearsal week that keeps every rule. The page only ever holds one of these, so no handler can
// put it in a state that breaks them.
import json { Json }
import ./calendar { Session }
import ./calls
import ./changes { Change, Share, count_of, has_distinct_ids, minutes_of, minutes_shared }
import ./program { Movement, Program }
import ./refit {
  cut_to, dropping_adds_no_ids, dropping_adds_no_minutes, dropping_is_no_slower, finishes_no_later,
}
import ./roster
import ./saved_week { SavedWeek }
import ./timetable { Slot, finish, times_in }

pub type Refusal =
  | soloist_away(session: Session)
  | overrun(session: Session, finish: Int, breaks: Int)
  | too_long(minutes: Int)
  | senseless

pub spec fn Refusal.is_true_of(self, program: Program, slots: [Slot]) -> Bool {
  match self {
    :soloist_away(session) => program.soloist.away.has(session)
      and any slot in slots { slot.session == session and slot.movement.is_concerto() }
    :overrun(session, end, breaks) => end == finish(session, slots)
      and end > session.end
      and breaks == times_in(session, slots).count(it => it.follows_break)
    :too_long(_) | :senseless => false
  }
}

pub spec fn Refusal.explains(self, change: Change, week: Week) -> Bool {
  if change.applied_to(week.slots) is some(slots) and keeps_to(week.program, slots) {
    @is_true_of(week.program, slots)
  } else if change.overlong_part(week.slots) is some(minutes) {
    self == :too_long(minutes)
  } else {
    self == :senseless
  }
}

pub type Week { pub readonly program: Program, pub readonly slots: List<Slot> }
  claim keeps_to(@program, @slots)
  claim ends_on_time(@slots)
  claim has_soloist_when_needed(@program, @slots)
  claim has_distinct_ids(@slots)

pub Week is Json { is_saved = true }

pub Week is StandIn {
  fn stand_in(self) -> SavedWeek { SavedWeek(self) }
  fn from_stand_in(take saved: SavedWeek) -> Week? { saved.restored() }
}

// Each slot has one of the program's movements, and none has more minutes than it's given. The rest
// of its minutes are those that aren't yet placed.
fn keeps_to(program: Program, slots: [Slot]) -> Bool {
  slots.all(slot => program.has(slot.movement))
    and program.movements.all((_, movement) => minutes_of(movement, slots) <= movement.minutes)
}

fn ends_on_time(slots: [Slot]) -> Bool {
  Session.all.all(session => finish(session, slots) <= session.end)
}

fn has_soloist_when_needed(program: Program, slots: [Slot]) -> Bool {
  slots.all(slot => not program.soloist.misses(slot.movement, slot.session))
}

pub spec fn can_be_held(program: Program, slots: [Slot]) -> Bool {
  keeps_to(program, slots) and ends_on_time(slots) and has_soloist_when_needed(program, slots)
}

// Why these slots can't be the week, or none if they can.
fn objection(program: Program, slots: [Slot]) -> Refusal? {
  claim (result is none) == (ends_on_time(slots) and has_soloist_when_needed(program, slots))
  claim if result is some(refusal) { refusal.is_true_of(program, slots) }

  for slot in slots {
    if program.soloist.misses(slot.movement, slot.session) { return :soloist_away(slot.session) }
  }

  for session in Session.all {
    end = finish(session, slots)
    if end > session.end {
      return :overrun(session, end, times_in(session, slots).count(it => it.follows_break))
    }
  }

  none
}

pub fn Week.from_slots(program: Program, slots: [Slot]) -> Week? {
  if keeps_to(program, slots) and has_distinct_ids(slots) and objection(program, slots) is none {
    Week { program, slots }
  } else {
    none
  }
}

pub fn Week.apply(edit self, change: Change) {
  spec proposed = change.applied_to(old @slots)

  // A change is made exactly if it keeps the rules. If it's refused, nothing shifts.
  claim succeeds == (proposed is some(slots) and can_be_held(@program, slots))
  claim if fails { identical(self, old self) } else { proposed == @slots }
  claim identical(@program, old @program)

  // The reason that's given is true.
  claim if fails Refusal(refusal) { refusal.explains(change, old self) }

  claim never panics

  @slots = @slots_after(change)
}

// The slots that a change would leave. It fails if the change would be refused.
pub fn Week.slots_after(self, change: Change) -> List<Slot> {
  spec proposed = change.applied_to(@slots)
  claim succeeds == (proposed is some(slots) and can_be_held(@program, slots))
  claim if succeeds { proposed == result }
  claim if fails Refusal(refusal) { refusal.explains(change, self) }

  changed = change.applied_to(@slots) else {
    if change.overlong_part(@slots) is some(minutes) { fail Refusal.too_long(minutes) }
    fail Refusal.senseless
  }

  // Only these two could ask for minutes that the program doesn't have.
  if change is :place(_, _) | :top_up(_, _) and not keeps_to(@program, changed) {
    fail Refusal.senseless
  }

  if objection(@program, changed) is some(refusal) { fail refusal }
  changed
}

// Takes an edited program. Returns the parts that had to be sent back, since they need the soloist
// while the soloist is away.
pub fn Week.adopt(edit self, program: Program) -> List<Slot> {
  spec left = cut_to(program, old @slots)

  // After any cuts, just the parts that would call an absent soloist go.
  claim identical(@program, program)
  claim @slots == left.filter(
    it => not (program.soloist.away.has(it.session) and it.movement.scoring.has(:soloist))
  )
  claim result
    == left.filter(it => program.soloist.away.has(it.session) and it.movement.scoring.has(:soloist))
  claim never panics

  cut = cut_to(program, @slots)
  proof dropping_is_no_slower(program.soloist, cut)
  spec kept = cut.filter(slot => not program.soloist.misses(slot.movement, slot.session))
  prove every slot in kept { program.has(slot.movement) }
  prove every _, movement in program.movements {
    minutes_of(movement, kept) <= movement.minutes
  } by {
    dropping_adds_no_minutes(program.soloist, cut, movement)
  }

  prove keeps_to(program, kept)
  prove every id: Int { count_of(id, kept) <= count_of(id, @slots) } by {
    dropping_adds_no_ids(program.soloist, cut, id)
  }

  prove every session: Session { finish(session, kept) <= finish(session, @slots) } by {
    finishes_no_later(session, kept, @slots)
  }

  @program = program
  @slots = cut.filter(slot => not program.soloist.misses(slot.movement, slot.session))
  cut.filter(slot => program.soloist.misses(slot.movement, slot.session))
}

// The minutes that are in no session, with one share for each movement, in program order.
pub fn Week.unplaced(self) -> List<Share> {
  // A movement's minutes in sessions, plus those not yet placed, are just what the program gives
  // it.
  claim every _, movement in @program.movements {
    minutes_of(movement, @slots) + minutes_shared(movement, result) == movement.minutes
  }

  claim every share in result {
    @program.has(share.movement)
      and share.minutes == share.movement.minutes - minutes_of(share.movement, @slots)
  }

  movements = @program.in_order()
  prove every id, _ in @program.movements { movements.count(it => it.id == id) == 1 }

  var shares = List<Share>()
  for at, movement in movements {
    invariant every id, it in @program.movements {
      minutes_shared(it, shares)
        == movements[..at].count(other => other.id == id) * (it.minutes - minutes_of(it, @slots))
    }

    minutes = movement.minutes - minutes_of(movement, @slots)
    if minutes > 0 { shares.push(Share { movement, minutes }) }
  }

  shares
}

pub fn Week.unplaced_minutes(self) -> Int { @unplaced().sum(share => Int(share.minutes)) }

// Whatever the week, nobody is called before a session opens or kept after it should end.
pub proof fn calls_stay_in_hours(week: Week, session: Session, player: roster.Player) {
  claim if calls.call_for(player, times_in(session, week.slots)) is some(call) {
    session.start <= call.from and call.until <= session.end
  }

  prove every it in times_in(session, week.slots) {
    session.start <= it.start and it.end <= finish(session, week.slots)
  }
}

// Whatever the week, the soloist isn't called while away.
pub proof fn soloist_is_left_alone(week: Week, session: Session) {
  claim not week.program.soloist.away.has(session)
    or calls.call_for(:soloist, times_in(session, week.slots)) is none
}
