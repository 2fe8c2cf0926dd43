// Asks how much of a movement's time should go to another session, and to which.
import widgets/dialog
import ../dialogs
import ../plan
import ../rules/advice { best_place }
import ../rules/calendar { Session }
import ../rules/changes { Place }
import ../rules/forecast { Forecast, forecast }
import ../rules/moves { portion }
import ../rules/outline { Row }
import ../rules/timetable { longest_stretch, split_step }
import ./choice { Choice }

data Offer { place: Place, outcome: Forecast }

fn offers_for(row: Row, minutes: Int) -> List<Offer> {
  others = Session.all.filter(session => row.session != session)
  others.map(session => {
    place = best_place(plan.week, session, portion(row, minutes))
    Offer { place, outcome: forecast(plan.week, portion(row, minutes).to(place)) }
  })
}

pub view SplitDialog(row: Row) {
  var minutes: Int = min(row.minutes() / (2 * split_step) * split_step, longest_stretch)
  var session: Session? = none
  live whereabouts: Text = if row.session is some(it) { "on {it.title()}" } else { "to place" }
  live offers = offers_for(row, @minutes)
  live accepted = @offers.first_where(
    offer => @session == offer.place.session and offer.outcome is :allowed(_, _)
  )

  <dialog.Dialog aria-label="Split a movement" on.close={dialogs.close_split()}>
    <form on.submit={if @accepted is some(offer) { dialogs.split(row, @minutes, offer.place) }}>
      <h2>"Split {row.full_title()}"</h2>
      <div class="shares">
        <p><strong>"{@minutes} min"</strong>" to move"</p>
        <p><strong>"{row.minutes() - @minutes} min"</strong>" left {@whereabouts}"</p>
        <input
          type="range"
          aria-label="Minutes to move"
          min={split_step}
          max={row.minutes() - split_step}
          step={split_step}
          value={edit @minutes}
        />
      </div>
      <fieldset>
        <legend>"Move them to"</legend>
        for offer in @offers key offer.place.session {
          <label>
            <input
              type="radio"
              name="session"
              value={offer.place.session.name}
              checked={@session == offer.place.session}
              on.change={@session = offer.place.session}
            />
            <Choice title={offer.place.session.title()} outcome={offer.outcome}/>
          </label>
        }
      </fieldset>
      <footer>
        <button type="button" on.click={dialogs.close_split()}>"Cancel"</button>
        <button class="primary" disabled={@accepted is none}>"Split"</button>
      </footer>
    </form>
  </dialog.Dialog>
}
