// The edits that can be made to a program.
import ./program { Movement, Program, Soloist, Work }

// A work or a movement is added if its id is new.
pub type Edit =
  | put_work(Work)
  | put_movement(Movement)
  | remove_work(Work)
  | remove_movement(Movement)
  | set_soloist(Soloist)
  | clear

pub fn Edit.applied_to(self, take program: Program) -> Program {
  match self {
    :put_work(work) => program.put_work(work)
    :put_movement(movement) => program.put_movement(movement)
    :remove_work(work) => program.remove_work(work.id)
    :remove_movement(movement) => program.remove_movement(movement.id)
    :set_soloist(soloist) => program.soloist = soloist
    :clear => return Program(program.soloist)
  }

  program
}
