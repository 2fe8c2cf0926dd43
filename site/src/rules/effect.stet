// What a change to the week does to the players.
import ./calendar { Session }
import ./call_sheet { is_off }
import ./calls { is_called, total_waiting }
import ./roster { Player }
import ./time_text { duration }
import ./timetable { Part }
import ./week { Week }

// `waiting` is how many more minutes people wait, so a change that saves some has less than zero.
// `rehearsed` is how many more minutes are in sessions.
pub data Effect { waiting: Int, calls_added: Int, calls_dropped: Int, rehearsed: Int = 0 }

// How many people have this session off on the first week's call sheet, and not on the second's.
spec fn no_longer_off(session: Session, first: [Part], second: [Part]) -> Int {
  Player.all.count(player => is_off(player, session, first) and not is_off(player, session, second))
}

pub fn Effect.between(before: Week, after: Week) -> Effect {
  claim total_waiting(before.hours, before.parts) + result.waiting
    == total_waiting(after.hours, after.parts)

  // The calls are exactly those by which the call sheet changes from Off, and to Off.
  claim result.calls_added
    == Session.all.sum(session => no_longer_off(session, before.parts, after.parts))
  claim result.calls_dropped
    == Session.all.sum(session => no_longer_off(session, after.parts, before.parts))
  claim never panics

  Effect {
    waiting: total_waiting(after.hours, after.parts) - total_waiting(before.hours, before.parts),
    calls_added: calls_added(before.parts, after.parts),
    calls_dropped: calls_added(after.parts, before.parts),
    rehearsed: after.parts.sum(part => Int(part.minutes))
      - before.parts.sum(part => Int(part.minutes)),
  }
}

// Whoever has this session off on the first week's call sheet has it off on the second's.
pub spec fn stays_off(session: Session, first: [Part], second: [Part]) -> Bool {
  every player: Player {
    if is_off(player, session, first) { is_off(player, session, second) }
  }
}

pub fn calls_added(before: [Part], after: [Part]) -> Int {
  claim result == Session.all.sum(session => no_longer_off(session, before, after))
  claim if result == 0 {
    every session: Session { stays_off(session, before, after) }
  }

  proof zero_means_all_stay_off(before, after)
  Session.all.sum(session => newly_called(session, before, after))
}

proof fn zero_means_all_stay_off(first: [Part], second: [Part]) {
  spec total = Session.all.sum(session => no_longer_off(session, first, second))
  claim if total == 0 {
    every session: Session { stays_off(session, first, second) }
  }

  prove every session: Session { no_longer_off(session, first, second) >= 0 }
  prove every session: Session {
    if total == 0 { stays_off(session, first, second) }
  } by {
    prove Session.all.has(session)
    prove no_longer_off(session, first, second) == 0
    count_range(
      Player.all,
      player => is_off(player, session, first) and not is_off(player, session, second),
    )
  }
}

fn newly_called(session: Session, before: [Part], after: [Part]) -> Int {
  claim result == no_longer_off(session, before, after)

  proof count_same(
    Player.all,
    player => is_off(player, session, before) and not is_off(player, session, after),
    player => is_called(player, session, after) and not is_called(player, session, before),
  )
  Player.all.count(
    player => is_called(player, session, after) and not is_called(player, session, before)
  )
}

// Such as "2 h less waiting, 3 calls added, 1 call dropped".
pub fn Effect.describe(self) -> Text {
  amount = "{duration(@waiting.abs())} {if @waiting < 0 { "less" } else { "more" }}"
  var text = if @waiting == 0 { "no change in waiting" } else { "{amount} waiting" }
  if @calls_added > 0 {
    text.add(", {@calls_added.with_noun("call", "calls")} added")
  }

  if @calls_dropped > 0 {
    text.add(", {@calls_dropped.with_noun("call", "calls")} dropped")
  }

  text
}
