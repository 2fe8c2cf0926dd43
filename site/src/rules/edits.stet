// The edits that can be made to a program.
import ./calendar { Session }
import ./program { Movement, Program, Soloist, Work }
import ./timetable { Part }

// A work or a movement is added if its id is new.
pub type Edit =
  | put_work(Work)
  | put_movement(Movement)
  | remove_work(Work)
  | remove_movement(Movement)
  | set_soloist(Soloist)
  | clear

pub fn Edit.applied_to(self, take program: Program) -> Program {
  match self {
    :put_work(work) => program.put_work(work)
    :put_movement(movement) => program.put_movement(movement)
    :remove_work(work) => program.remove_work(work.id)
    :remove_movement(movement) => program.remove_movement(movement.id)
    :set_soloist(soloist) => program.soloist = soloist
    :clear => return Program(program.soloist)
  }

  program
}

// Such as "Added Sibelius Finlandia".
pub fn Edit.deed(self, before: Program) -> Text {
  match self {
    :put_work(it) if before.works.has(it.id) => "Changed {it.full_title()}"
    :put_work(it) => "Added {it.full_title()}"
    :put_movement(it) if before.movements.has(it.id) => "Changed {it.full_title()}"
    :put_movement(it) => "Added {it.minutes} min of {it.full_title()}"
    :remove_work(it) => "Removed {it.full_title()}"
    :remove_movement(it) => "Removed {it.full_title()}"
    :set_soloist(_) => "Changed the soloist"
    :clear => "Began a new program"
  }
}

// Why an edit sent these parts back. It's none if there are none.
pub fn why_sent_back(parts: [Part], soloist: Soloist) -> Text? {
  first = try parts.first()
  count = Set.of(parts.map(part => part.movement.id)).size
  what: Text = if count == 1 { first.movement.full_title() } else { "{count} movements" }
  minutes = parts.sum(part => Int(part.minutes))
  away = Session.all
    .filter(it => parts.any(part => part.session == it))
    .map(it => it.title())
    .join(" and ")
  "{minutes} min of {what} went to Not yet placed, since {soloist.name} is away on {away}."
}
