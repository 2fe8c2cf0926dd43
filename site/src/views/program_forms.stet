// The dialogs that edit the program.
import browser
import ../changing
import ../plan
import ../rules/calendar { Session }
import ../rules/program { Movement, Soloist, Work }
import ../rules/roster { Instrument }
import ../rules/typed { read_minutes, read_name, read_scoring }
import ./form { Form }

// A work or a movement whose id isn't in the program is a new one.
pub type Subject = work(id: Int) | movement(work: Work, id: Int) | soloist

pub view ProgramForm(subject: Subject, on.close) {
  match subject {
    :work(id) => <WorkForm key={id} id={id} on.close={on.close()}/>
    :movement(work, id) => <MovementForm key={id} work={work} id={id} on.close={on.close()}/>
    :soloist => <SoloistForm on.close={on.close()}/>
  }
}

view WorkForm(id: Int, on.close) {
  live saved: Work? = plan.week.program.works.get(id)
  var composer: Text = @saved?.composer else ""
  var title: Text = @saved?.title else ""

  fn save() {
    is_new = @saved is none
    changing.edit_program(:put_work(Work {
      id,
      composer: read_name(@composer, "composer"),
      title: read_name(@title, "title"),
    }))

    if is_new { go_to_work(id) }
  }

  <Form
    heading={if @saved is none { "New work" } else { "Edit the work" }}
    save={save}
    on.close={on.close()}
  >
    <label>"Composer" <input value={edit @composer}/></label>
    <label>"Title" <input value={edit @title}/></label>
  </Form>
}

// A new work needs a movement next.
action go_to_work(id: Int) {
  restart if running

  await next_draw()
  if document.query_selector("button#add-to-{id}") is some(button) { button.focus() }
}

view MovementForm(work: Work, id: Int, on.close) {
  live saved: Movement? = plan.week.program.movements.get(id)
  var title: Text = @saved?.title else ""
  var minutes: Text = if @saved is some(it) { "{it.minutes}" } else { "" }
  var ticked: List<Instrument> = if @saved is some(it) {
    it.scoring
  } else {
    plan.week.program.scoring_at_end_of(work)
  }

  fn save() {
    changing.edit_program(:put_movement(Movement {
      id,
      work,
      title: read_name(@title, "title"),
      minutes: read_minutes(@minutes),
      scoring: read_scoring(@ticked),
    }))
  }

  <Form
    heading="{if @saved is none { "New movement" } else { "Edit a movement" }} of {work.full_title()}"
    save={save}
    on.close={on.close()}
  >
    <div class="pair">
      <label>"Title" <input value={edit @title}/></label>
      <label>"Minutes" <input inputmode="numeric" value={edit @minutes}/></label>
    </div>
    <fieldset>
      <legend>"Instruments"</legend>
      <div class="row">
        <button
          type="button"
          class="small"
          on.click={@ticked = Instrument.all.filter(it => it != :soloist or @ticked.has(it))}
        >
          "Whole orchestra"
        </button>
        <button type="button" class="small" on.click={@ticked = []}>"None"</button>
      </div>
      <div class="ticks">
        for choice in Instrument.all {
          <label>
            <input
              type="checkbox"
              checked={@ticked.has(choice)}
              on.change={
                if checked { @ticked.push(choice) } else { @ticked.retain(it => it != choice) }
              }
            />
            {choice.title(plan.soloist)}
          </label>
        }
      </div>
    </fieldset>
  </Form>
}

view SoloistForm(on.close) {
  var name: Text = plan.soloist.name
  var instrument: Text = plan.soloist.instrument
  var is_away = Session.all.map(session => plan.soloist.away.has(session))

  fn save() {
    changing.edit_program(:set_soloist(Soloist {
      name: read_name(@name, "soloist's name"),
      instrument: read_name(@instrument, "instrument"),
      away: Session.all.filter(session => @is_away[Int(session)]),
    }))
  }

  <Form heading="The soloist" save={save} on.close={on.close()}>
    <label>"Name" <input value={edit @name}/></label>
    <label>"Instrument" <input value={edit @instrument}/></label>
    <fieldset>
      <legend>"Away on"</legend>
      for session in Session.all {
        <label>
          <input type="checkbox" checked={edit @is_away[Int(session)]}/>{session.title()}
        </label>
      }
    </fieldset>
  </Form>
}
