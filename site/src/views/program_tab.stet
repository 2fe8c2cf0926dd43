// The program's works and movements, and its soloist, with the buttons that edit them.
import icons { Icon }
import ../plan
import ../rules/program { Movement, Work }

pub view ProgramTab() {
  live works = plan.week.program.works.values()
  live minutes = plan.week.program.in_order().sum(movement => Int(movement.minutes))

  <div class="program">
    <header>
      <p class="muted">"{@works.size.with_noun("work", "works")} · {@minutes} min to rehearse"</p>
      <button disabled={@works.is_empty()} on.click={plan.revise(:clear)}>"New program"</button>
    </header>
    for work in @works { <WorkCard work={work}/> }
    if @works.is_empty() {
      <p class="empty">
        "The program has no works. Choose Add a work, and then give it a movement."
      </p>
    }
  </div>
}

view WorkCard(work: Work) {
  live movements = plan.week.program.movements_of(work)

  // The card takes the focus when one of its movements is removed.
  <section class="work" tabindex="-1" aria-label={work.full_title()}>
    <header>
      <h2>{work.full_title()}</h2>
      <Buttons name={work.full_title()} on.remove={plan.revise(:remove_work(work))}/>
    </header>
    <ul>
      for movement in @movements {
        <li>
          <div>
            <strong>{movement.title}</strong>
            <small class="muted">{movement.instruments(plan.soloist)}</small>
          </div>
          <span class="length">"{movement.minutes} min"</span>
          <Buttons name={movement.title} on.remove={plan.revise(:remove_movement(movement))}/>
        </li>
      }
    </ul>
  </section>
}

view Buttons(name: Str, on.remove) {
  <button class="small ghost" aria-label="Remove {name}" on.click={on.remove()}>
    <Icon name={icons.trash_2}/><span class="wide-only">"Remove"</span>
  </button>
}
