// A rehearsal week that keeps every rule. The page only ever holds one of these, so no handler can
// put it in a state that breaks them.
import json { Json }
import ./calendar { Session }
import ./calls
import ./changes { Change, Share, count_of, has_distinct_ids, minutes_of, minutes_shared }
import ./program { Program, Soloist }
import ./refit {
  cut_to, dropping_adds_no_ids, dropping_adds_no_minutes, dropping_is_no_slower, finishes_no_later,
}
import ./roster
import ./saved_week { SavedWeek }
import ./time_text { clock, duration, span }
import ./timetable { Part, finish, longest_stretch, starts_shift_everything, times_in }
import ./week_hours { Hours, WeekHours, shortest_gap }

pub type Refusal =
  | soloist_away(session: Session)
  | overrun(session: Session, end: Int, finish: Int, breaks: Int)
  | too_long(minutes: Int)
  | too_close(other: Session, hours: Hours)
  | senseless

pub fn Refusal.reason(self, soloist: Soloist) -> Text {
  match self {
    :soloist_away(session) => "The concerto needs {soloist.name}, who is away on {session.title()}."
    :overrun(session, end, finish, breaks) => {
      counting = if breaks == 0 { "" } else { ", counting {breaks.with_noun("break", "breaks")}" }
      "{session.title()} would run {duration(finish - end)} past {clock(end)}{counting}."
    }
    :too_long(minutes) => "A part of {minutes} min would have no break, so none may be longer than {longest_stretch} minutes."
    :too_close(other, hours) => "{other.title()} is {span(hours.start, hours.end)}, and a day's second session has to start at least {shortest_gap} minutes after its first ends."
    :senseless => "That doesn't fit the week as it is now."
  }
}

pub spec fn Refusal.is_true_of(
  self,
  program: Program,
  week_hours: WeekHours,
  parts: [Part],
) -> Bool {
  match self {
    :soloist_away(session) => program.soloist.away.has(session)
      and any part in parts { part.session == session and part.movement.is_concerto() }
    :overrun(session, end, finished, breaks) => end == week_hours.of(session).end
      and finished == finish(session, week_hours, parts)
      and finished > end
      and breaks == times_in(session, week_hours, parts).count(it => it.follows_break)
    :too_long(_) | :too_close(_, _) | :senseless => false
  }
}

pub spec fn Refusal.explains(self, change: Change, week: Week) -> Bool {
  if change.applied_to(week.parts) is some(parts) and keeps_to(week.program, parts) {
    @is_true_of(week.program, week.hours, parts)
  } else if change.overlong_part(week.parts) is some(minutes) {
    self == :too_long(minutes)
  } else {
    self == :senseless
  }
}

pub type Week {
  pub readonly program: Program,
  pub readonly hours: WeekHours,
  pub readonly parts: List<Part>,
}
  claim keeps_to(@program, @parts)
  claim ends_on_time(@hours, @parts)
  claim has_soloist_when_needed(@program, @parts)
  claim has_distinct_ids(@parts)

pub Week is Json { is_saved = true }

pub Week is StandIn {
  fn stand_in(self) -> SavedWeek { SavedWeek(self) }
  fn from_stand_in(take saved: SavedWeek) -> Week? { saved.restored() }
}

// Each part has one of the program's movements, and none has more minutes than it's given. The rest
// of its minutes are those that aren't yet placed.
fn keeps_to(program: Program, parts: [Part]) -> Bool {
  parts.all(part => program.has(part.movement))
    and program.movements.all((_, movement) => minutes_of(movement, parts) <= movement.minutes)
}

fn ends_on_time(week_hours: WeekHours, parts: [Part]) -> Bool {
  Session.all.all(session => finish(session, week_hours, parts) <= week_hours.of(session).end)
}

fn has_soloist_when_needed(program: Program, parts: [Part]) -> Bool {
  parts.all(part => not program.soloist.misses(part.movement, part.session))
}

pub spec fn can_be_held(program: Program, week_hours: WeekHours, parts: [Part]) -> Bool {
  keeps_to(program, parts)
    and ends_on_time(week_hours, parts)
    and has_soloist_when_needed(program, parts)
}

// Why these parts can't be the week, or none if they can.
fn objection(program: Program, week_hours: WeekHours, parts: [Part]) -> Refusal? {
  claim (result is none)
    == (ends_on_time(week_hours, parts) and has_soloist_when_needed(program, parts))
  claim if result is some(refusal) { refusal.is_true_of(program, week_hours, parts) }

  for part in parts {
    if program.soloist.misses(part.movement, part.session) { return :soloist_away(part.session) }
  }

  for session in Session.all {
    (end, finished) = (week_hours.of(session).end, finish(session, week_hours, parts))
    if finished > end {
      breaks = times_in(session, week_hours, parts).count(it => it.follows_break)
      return :overrun(session, end, finished, breaks)
    }
  }

  none
}

pub fn Week.from_parts(program: Program, week_hours: WeekHours, parts: [Part]) -> Week? {
  if keeps_to(program, parts)
      and has_distinct_ids(parts)
      and objection(program, week_hours, parts) is none {
    Week { program, hours: week_hours, parts }
  } else {
    none
  }
}

pub fn Week.apply(edit self, change: Change) {
  spec proposed = change.applied_to(old @parts)

  // A change is made exactly if it keeps the rules. If it's refused, nothing shifts.
  claim succeeds == (proposed is some(parts) and can_be_held(@program, @hours, parts))
  claim if fails { identical(self, old self) } else { proposed == @parts }
  claim identical(@program, old @program) and @hours == old @hours

  // The reason that's given is true.
  claim if fails Refusal(refusal) { refusal.explains(change, old self) }

  claim never panics

  @parts = @parts_after(change)
}

// The parts that a change would leave. It fails if the change would be refused.
pub fn Week.parts_after(self, change: Change) -> List<Part> {
  spec proposed = change.applied_to(@parts)
  claim succeeds == (proposed is some(parts) and can_be_held(@program, @hours, parts))
  claim if succeeds { proposed == result }
  claim if fails Refusal(refusal) { refusal.explains(change, self) }

  changed = change.applied_to(@parts) else {
    if change.overlong_part(@parts) is some(minutes) { fail Refusal.too_long(minutes) }
    fail Refusal.senseless
  }

  // Only these two could ask for minutes that the program doesn't have.
  if change is :place(_, _) | :top_up(_, _) and not keeps_to(@program, changed) {
    fail Refusal.senseless
  }

  prove keeps_to(@program, changed)
  if objection(@program, @hours, changed) is some(refusal) { fail refusal }
  changed
}

// Takes an edited program. Returns the parts that had to be sent back, since they need the soloist
// while the soloist is away.
pub fn Week.adopt(edit self, program: Program) -> List<Part> {
  spec left = cut_to(program, old @parts)

  // After any cuts, just the parts that would call an absent soloist go.
  claim identical(@program, program) and @hours == old @hours
  claim @parts == left.filter(
    it => not (program.soloist.away.has(it.session) and it.movement.scoring.has(:soloist))
  )
  claim result
    == left.filter(it => program.soloist.away.has(it.session) and it.movement.scoring.has(:soloist))
  claim never panics

  cut = cut_to(program, @parts)
  proof dropping_is_no_slower(program.soloist, cut)
  spec kept = cut.filter(part => not program.soloist.misses(part.movement, part.session))
  prove every part in kept { program.has(part.movement) }
  prove every _, movement in program.movements {
    minutes_of(movement, kept) <= movement.minutes
  } by {
    dropping_adds_no_minutes(program.soloist, cut, movement)
  }

  prove keeps_to(program, kept)
  prove every id: Int { count_of(id, kept) <= count_of(id, @parts) } by {
    dropping_adds_no_ids(program.soloist, cut, id)
  }

  prove every session: Session {
    finish(session, @hours, kept) <= finish(session, @hours, @parts)
  } by {
    finishes_no_later(session, @hours, kept, @parts)
  }

  @program = program
  @parts = cut.filter(part => not program.soloist.misses(part.movement, part.session))
  cut.filter(part => program.soloist.misses(part.movement, part.session))
}

// Gives a session new hours. It fails if they're too close to its day's other session, or too short
// for what it holds.
pub fn Week.set_hours(edit self, session: Session, hours: Hours) {
  spec was = old @hours
  spec has_gap = every other: Session { not was.is_too_close(session, hours, other) }
  spec needed = finish(session, was, old @parts) - was.of(session).start

  // The hours are taken exactly if they keep the rules. If they're refused, nothing shifts.
  claim succeeds == (has_gap and needed <= hours.end - hours.start)
  claim if fails { identical(self, old self) } else { @hours.of(session) == hours }
  claim identical(@program, old @program) and identical(@parts, old @parts)

  // Every other session keeps its hours and its timetable, and so its calls.
  claim every other: Session {
    other == session
      or (@hours.of(other) == was.of(other)
        and times_in(other, @hours, @parts) == times_in(other, was, @parts))
  }

  // The reason that's given is true.
  claim if fails Refusal(refusal) {
    match refusal {
      :too_close(other, theirs) =>
        theirs == was.of(other) and was.is_too_close(session, hours, other)
      :overrun(overrun, end, finished, _) => overrun == session
        and end == hours.end
        and finished == hours.start + needed
        and finished > end
      else => false
    }
  }

  claim never panics

  if @hours.clash(session, hours) is some(other) { fail Refusal.too_close(other, @hours.of(other)) }

  changed = @hours.changed(session, hours)
  proof starts_shift_everything(session, @hours, changed, @parts)
  prove every other: Session {
    other == session or finish(other, changed, @parts) <= changed.of(other).end
  } by {
    starts_shift_everything(other, @hours, changed, @parts)
  }

  if objection(@program, changed, @parts) is some(refusal) { fail refusal }
  @hours = changed
}

// The minutes that are in no session, with one share for each movement, in program order.
pub fn Week.unplaced(self) -> List<Share> {
  // A movement's minutes in sessions, plus those not yet placed, are just what the program gives
  // it.
  claim every _, movement in @program.movements {
    minutes_of(movement, @parts) + minutes_shared(movement, result) == movement.minutes
  }

  claim every share in result {
    @program.has(share.movement)
      and share.minutes == share.movement.minutes - minutes_of(share.movement, @parts)
  }

  movements = @program.in_order()
  prove every id, _ in @program.movements { movements.count(it => it.id == id) == 1 }

  var shares = List<Share>()
  for at, movement in movements {
    invariant every id, it in @program.movements {
      minutes_shared(it, shares)
        == movements[..at].count(other => other.id == id) * (it.minutes - minutes_of(it, @parts))
    }

    minutes = movement.minutes - minutes_of(movement, @parts)
    if minutes > 0 { shares.push(Share { movement, minutes }) }
  }

  shares
}

pub fn Week.unplaced_minutes(self) -> Int { @unplaced().sum(share => Int(share.minutes)) }

// Whatever the week, nobody is called before a session opens or kept after it should end.
pub proof fn calls_stay_in_hours(week: Week, session: Session, player: roster.Player) {
  spec hours = week.hours.of(session)
  claim if calls.call_for(player, times_in(session, week.hours, week.parts)) is some(call) {
    hours.start <= call.from and call.until <= hours.end
  }

  prove every it in times_in(session, week.hours, week.parts) {
    hours.start <= it.start and it.end <= finish(session, week.hours, week.parts)
  }
}

// Whatever the hours, nobody is wanted in two places at once, or without half an hour in between.
pub proof fn calls_leave_a_rest(
  week: Week,
  first: Session,
  second: Session,
  player: roster.Player,
) {
  require first.day == second.day and Int(first) < Int(second)

  claim if calls.call_for(player, times_in(first, week.hours, week.parts)) is some(early)
      and calls.call_for(player, times_in(second, week.hours, week.parts)) is some(late) {
    early.until + 30 <= late.from
  }

  calls_stay_in_hours(week, first, player)
  calls_stay_in_hours(week, second, player)
}

// Whatever the week, the soloist isn't called while away.
pub proof fn soloist_is_left_alone(week: Week, session: Session) {
  claim not week.program.soloist.away.has(session)
    or calls.call_for(:soloist, times_in(session, week.hours, week.parts)) is none
}
