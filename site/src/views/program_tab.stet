// The program's works and movements, and its soloist, with the buttons that edit them.
import icons { Icon }
import ../changing
import ../dialogs
import ../plan
import ../rules/program { Work }
import ./program_forms { ProgramForm, Subject }

pub view ProgramTab() {
  var editing: Subject? = none
  live works = plan.week.program.works.values()
  live minutes = plan.week.program.in_order().sum(movement => Int(movement.minutes))

  // Another tab may have changed or removed what the form is about.
  task close_stale_form {
    restart on plan.week.program

    @editing = none
  }

  if @editing is some(subject) {
    <ProgramForm subject={subject} on.close={@editing = none}/>
  }
  <div class="program">
    <header>
      <p class="muted">"{@works.size.with_noun("work", "works")} · {@minutes} min to rehearse"</p>
      <button disabled={@works.is_empty()} on.click={dialogs.begin_erase(:program)}>
        "New program"
      </button>
      <button on.click={@editing = :work(plan.week.program.new_work_id())}>
        <Icon name={icons.plus}/>"Add a work"
      </button>
    </header>
    <SoloistCard on.open={@editing = :soloist}/>
    for work in @works { <WorkCard work={work} on.open={@editing = value}/> }
    if @works.is_empty() {
      <p class="empty">
        "The program has no works. Choose Add a work, and then give it a movement."
      </p>
    }
  </div>
}

view SoloistCard(on.open) {
  live away = plan.soloist.away.map(session => session.title()).join(", ")

  <section class="soloist" aria-label="Soloist">
    <header>
      <div>
        <h2>{plan.soloist.name}</h2>
        <small class="muted">
          "{plan.soloist.chair()} · "
          if @away.is_empty() { "Never away" } else { "Away on {@away}" }
        </small>
      </div>
      <button class="small" on.click={on.open()}>"Edit soloist"</button>
    </header>
  </section>
}

view WorkCard(work: Work, on.open: Subject) {
  live movements = plan.week.program.movements_of(work)

  // The card takes the focus when one of its movements is removed.
  <section class="work" tabindex="-1" aria-label={work.full_title()}>
    <header>
      <h2>{work.full_title()}</h2>
      <Buttons
        name={work.full_title()}
        on.open={on.open(:work(work.id))}
        on.remove={changing.edit_program(:remove_work(work))}
      />
    </header>
    <ul>
      for movement in @movements {
        <li>
          <strong>{movement.title}</strong>
          <span class="length">"{movement.minutes} min"</span>
          <small class="muted">{movement.instruments(plan.soloist)}</small>
          <Buttons
            name={movement.title}
            on.open={on.open(:movement(work, movement.id))}
            on.remove={changing.edit_program(:remove_movement(movement))}
          />
        </li>
      }
    </ul>
    <button
      id="add-to-{work.id}"
      class="small"
      aria-label="Add a movement to {work.full_title()}"
      on.click={on.open(:movement(work, plan.week.program.new_movement_id()))}
    >
      <Icon name={icons.plus}/>"Add a movement"
    </button>
  </section>
}

view Buttons(name: Str, on.open, on.remove) {
  <button class="small" aria-label="Edit {name}" on.click={on.open()}>"Edit"</button>
  <button class="small ghost" aria-label="Remove {name}" on.click={on.remove()}>
    <Icon name={icons.trash_2}/><span class="wide-only">"Remove"</span>
  </button>
}
