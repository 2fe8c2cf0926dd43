// Looks for the places that leave people waiting least. It only proposes, and the week decides.
import ./calendar { Session }
import ./calls { Baseline, total_waiting }
import ./changes { Change, Place, Transfer }
import ./effect { calls_added, stays_off }
import ./forecast { Forecast, forecast }
import ./moves { move_to }
import ./outline { Row, rows_of }
import ./week { Week }

// Every place in a session. They're listed last first, so that a tie disturbs the fewest start
// times.
fn places_in(session: Session, week: Week) -> List<Place> {
  claim every place: Place {
    result.has(place) == (place.session == session and place.is_among(week.parts))
  }

  var places: List<Place> = [Place { session, before: none }]
  for part in reverse week.parts {
    if part.session == session { places.push(Place { session, before: part.id }) }
  }

  places
}

// Whenever `other` is allowed, so is this, and it leaves people waiting no longer.
spec fn is_as_good(outcome: Forecast, other: Forecast) -> Bool {
  :allowed(_, theirs) = other else return true
  outcome is :allowed(_, ours) and ours.waiting <= theirs.waiting
}

// The best place in a session for a transfer. If all are refused, it's the one that comes closest.
pub fn best_place(week: Week, session: Session, transfer: Transfer) -> Place {
  claim result.session == session and result.is_among(week.parts)
  claim every place: Place {
    if place.session == session and place.is_among(week.parts) {
      is_as_good(forecast(week, transfer.to(result)), forecast(week, transfer.to(place)))
    }
  }

  places_in(session, week).min_by(place => cost(forecast(week, transfer.to(place))))
    else panic("even an empty session has an end")
}

fn cost(outcome: Forecast) -> (Bool, Int) {
  match outcome {
    :allowed(_, effect) => (false, effect.waiting)
    :refused(:overrun(_, _, finish, _)) => (true, finish)
    :refused(_) => (true, 0)
  }
}

pub data Advice { row: Row, place: Place }

// The waiting that a move would add. One that's refused, goes nowhere or adds a call counts as
// none.
spec fn added_by(row: Row, place: Place, week: Week) -> Int {
  change = move_to(row, :at(place), week.parts) else return 0
  :allowed(_, it) = forecast(week, change) else return 0
  if it.calls_added == 0 { it.waiting } else { 0 }
}

spec fn Advice.keeps_sessions_off(self, week: Week) -> Bool {
  after = Change.move(@row.part_ids(), @place).applied_to(week.parts) else return false
  every session: Session { stays_off(session, week.parts, after) }
}

// Of the moves of a work or a movement that add no call, the one that saves the most waiting. It's
// none if none of them saves any.
pub fn best_move(week: Week) -> Advice? {
  // Nobody is called to a session that they had off.
  claim if result is some(advice) { advice.keeps_sessions_off(week) }

  // The advice is a move that's allowed, adds no call, and saves some waiting.
  claim if result is some(advice) {
    rows_of(week.hours, week.parts).has(advice.row)
      and advice.row.level is :work | :movement
      and added_by(advice.row, advice.place, week) < 0
  }

  // No move of any row to any place saves more, unless it adds a call.
  claim every row in rows_of(week.hours, week.parts) {
    least = if result is some(advice) { added_by(advice.row, advice.place, week) } else { 0 }
    every place: Place {
      if row.level is :work | :movement and place.is_among(week.parts) {
        least <= added_by(row, place, week)
      }
    }
  }

  places = Session.all.flat_map(session => places_in(session, week))
  prove every place: Place {
    if place.is_among(week.parts) { places.has(place) }
  } by {
    prove places_in(place.session, week).has(place)
  }

  rows = rows_of(week.hours, week.parts).filter(row => row.is_movable())
  waiting = total_waiting(week.hours, week.parts)
  baseline = Baseline(week.hours, week.parts)

  // Of two moves that save as much, one that stays in its session wins, and then the shorter.
  var best: Advice? = none, best_rank = (0, false, 0)
  for done, row in rows {
    invariant if best is some(it) {
      rows.has(it.row) and best_rank.0 == added_by(it.row, it.place, week) and best_rank.0 < 0
    } else {
      best_rank == (0, false, 0)
    }

    invariant if best is some(it) { it.keeps_sessions_off(week) }
    invariant every tried in rows[..done] {
      every to in places { best_rank.0 <= added_by(tried, to, week) }
    }

    spec so_far = best_rank.0
    for at, place in places {
      invariant best_rank.0 <= so_far
      invariant every to in places[..at] { best_rank.0 <= added_by(row, to, week) }

      change = move_to(row, :at(place), week.parts) else continue
      next = week.parts_after(change) catch _ { continue }
      added = baseline.waiting_with(week.hours, next) - waiting
      rank = (added, place.session != row.session, row.minutes())
      prove added_by(row, place, week)
        == if calls_added(week.parts, next) == 0 { rank.0 } else { 0 }

      // A whole forecast of each move would be slow, so calls are only counted for one that leads.
      if rank < best_rank and calls_added(week.parts, next) == 0 {
        (best, best_rank) = (Advice { row, place }, rank)
      }
    }
  }

  best
}
