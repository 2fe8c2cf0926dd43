// Asks how much of a movement's time should go to another session, and to which.
import widgets/dialog
import ../plan
import ../rules/advice { best_place }
import ../rules/calendar { Session }
import ../rules/changes { Place }
import ../rules/forecast { Forecast, forecast }
import ../rules/timetable { Slot, split_step }
import ./choice { Choice }

data Offer { place: Place, outcome: Forecast }

fn offers_for(slot: Slot, minutes: Int) -> List<Offer> {
  others = Session.all.filter(session => session != slot.session)
  others.map(session => {
    place = best_place(plan.week, session, :split(slot.id, minutes))
    Offer { place, outcome: forecast(plan.week, :split(slot.id, minutes, place)) }
  })
}

pub view SplitDialog(slot: Slot) {
  var minutes: Int = slot.minutes / (2 * split_step) * split_step
  var session: Session? = none
  live offers = offers_for(slot, @minutes)
  live accepted = @offers.first_where(
    offer => @session == offer.place.session and offer.outcome is :allowed(_, _)
  )

  <dialog.Dialog aria-label="Split a movement" on.close={plan.cancel_split()}>
    <form on.submit={if @accepted is some(offer) { plan.split(slot, @minutes, offer.place) }}>
      <h2>"Split {slot.movement.full_title()}"</h2>
      <div class="shares">
        <p><strong>"{@minutes} min"</strong>" to move"</p>
        <p><strong>"{slot.minutes - @minutes} min"</strong>" left on {slot.session.title()}"</p>
        <input
          type="range"
          aria-label="Minutes to move"
          min={split_step}
          max={slot.minutes - split_step}
          step={split_step}
          value={edit @minutes}
        />
      </div>
      <fieldset>
        <legend>"Move them to"</legend>
        for offer in @offers key offer.place.session {
          <label>
            <input
              type="radio"
              name="session"
              value={offer.place.session.name}
              checked={@session == offer.place.session}
              on.change={@session = offer.place.session}
            />
            <Choice title={offer.place.session.title()} outcome={offer.outcome}/>
          </label>
        }
      </fieldset>
      <footer>
        <button type="button" on.click={plan.cancel_split()}>"Cancel"</button>
        <button class="primary" disabled={@accepted is none}>"Split"</button>
      </footer>
    </form>
  </dialog.Dialog>
}
