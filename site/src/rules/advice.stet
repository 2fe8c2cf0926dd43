// Looks for the places that leave people waiting least. It only proposes, and the week decides.
import ./calendar { Session }
import ./changes { Change, Place }
import ./forecast { Forecast, forecast }
import ./moves { move_to }
import ./outline { Row, rows_of }
import ./week { Week }

// Every place in a session. They're listed last first, so that a tie disturbs the fewest start
// times.
fn places_in(session: Session, week: Week) -> List<Place> {
  var places: List<Place> = [Place { session, before: none }]
  for slot in reverse week.slots {
    if slot.session == session { places.push(Place { session, before: slot.id }) }
  }

  places
}

// The best place in a session for a change. If all are refused, it's the one that comes closest.
pub fn best_place(week: Week, session: Session, change_for: fn(Place) -> Change) -> Place {
  places_in(session, week).min_by(place => cost(forecast(week, change_for(place))))
    else panic("even an empty session has an end")
}

fn cost(outcome: Forecast) -> (Bool, Int) {
  match outcome {
    :allowed(_, added) => (false, added)
    :refused(:overrun(_, finish, _)) => (true, finish)
    :refused(_) => (true, 0)
  }
}

pub data Advice { row: Row, place: Place }

// The one move of a work or a movement that saves the most waiting, or none if no move saves any.
pub fn best_move(week: Week) -> Advice? {
  places = Session.all.flat_map(session => places_in(session, week))
  rows = rows_of(week.slots).filter(row => row.is_movable())

  // Of two moves that save as much, one that stays in its session wins, and then the shorter.
  var best: Advice? = none, best_rank = (0, false, 0)
  for row in rows {
    for place in places {
      change = move_to(row, place, week.slots) else continue
      :allowed(_, added) = forecast(week, change) else continue
      rank = (added, place.session != row.session, row.minutes())
      if rank < best_rank { (best, best_rank) = (Advice { row, place }, rank) }
    }
  }

  best
}
