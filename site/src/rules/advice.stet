// Looks for the places that leave people waiting least. It only proposes, and the week decides.
import ./calendar { Session }
import ./changes { Change, Place }
import ./forecast { Forecast, forecast }
import ./week { Week }

// Every place in a session. They're listed last first, so that a tie disturbs the fewest start
// times.
fn places_in(session: Session, week: Week) -> List<Place> {
  var places: List<Place> = [Place { session, before: none }]
  for slot in reverse week.slots {
    if slot.session == session { places.push(Place { session, before: slot.id }) }
  }

  places
}

// The best place in a session for a change. If all are refused, it's the one that comes closest.
pub fn best_place(week: Week, session: Session, change_for: fn(Place) -> Change) -> Place {
  places_in(session, week).min_by(place => cost(forecast(week, change_for(place))))
    else panic("even an empty session has an end")
}

fn cost(outcome: Forecast) -> (Bool, Int) {
  match outcome {
    :allowed(_, added) => (false, added)
    :refused(:overrun(_, finish, _)) => (true, finish)
    :refused(_) => (true, 0)
  }
}
