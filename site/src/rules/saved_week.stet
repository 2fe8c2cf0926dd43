// A week as it's saved. Each work and movement is written once, and the rest name it by its id.
import json { Json }
import ./bookings { Bookings, Hours, usual_bookings }
import ./calendar { Session }
import ./program { Length, Movement, Name, Program, Scoring, Soloist, Work }
import ./sample { Sample, sample_program }
import ./timetable { Minutes, Slot }
import ./week { Week }

// Weeks were once saved without a program, and those have the sample. Those that were saved
// without hours have the usual ones.
pub data SavedWeek {
  slots: List<SavedSlot>,
  program: SavedProgram? = none,
  hours: List<Hours>? = none,
}

pub SavedWeek is Json

pub data SavedProgram { works: List<Work>, movements: List<SavedMovement>, soloist: Soloist }
pub SavedProgram is Json

pub data SavedMovement { id: Int, work: Int, title: Name, minutes: Length, scoring: Scoring }
pub SavedMovement is Json

pub data SavedSlot { id: Int, movement: Int, minutes: Minutes, session: Session }

pub SavedSlot is Json {
  version = 2
  fn upgrade(take old: SavedSlotV1) -> SavedSlot {
    SavedSlot {
      id: old.id,
      movement: old.movement.id(),
      minutes: old.minutes,
      session: old.session,
    }
  }
}

data SavedSlotV1 { id: Int, movement: Sample, minutes: Minutes, session: Session }
pub SavedSlotV1 is Json

pub fn SavedWeek.new(week: Week) -> SavedWeek {
  slots = week.slots.map(it => SavedSlot {
    id: it.id,
    movement: it.movement.id,
    minutes: it.minutes,
    session: it.session,
  })

  SavedWeek { slots, program: SavedProgram(week.program), hours: week.bookings.all }
}

// Returns none if what was saved breaks a rule.
pub fn SavedWeek.restored(self) -> Week? {
  program = if @program is some(saved) { try saved.restored() } else { sample_program() }
  bookings = if @hours is some(all) { try Bookings.from_hours(all) } else { usual_bookings() }
  var slots = List<Slot>()
  for it in @slots {
    movement = try program.movements.get(it.movement)
    slots.push(Slot {
      id: it.id,
      movement: Frozen.of(movement),
      minutes: it.minutes,
      session: it.session,
    })
  }

  Week.from_slots(program, bookings, slots)
}

fn SavedProgram.new(program: Program) -> SavedProgram {
  movements = program.movements.values().map(it => SavedMovement {
    id: it.id,
    work: it.work.id,
    title: it.title,
    minutes: it.minutes,
    scoring: it.scoring,
  })

  SavedProgram { works: program.works.values(), movements, soloist: program.soloist }
}

fn SavedProgram.restored(self) -> Program? {
  var program = Program(@soloist)
  for work in @works {
    if program.works.has(work.id) { return none }
    program.put_work(work)
  }

  for it in @movements {
    if program.movements.has(it.id) { return none }
    work = try program.works.get(it.work)
    program.put_movement(Movement {
      id: it.id,
      work,
      title: it.title,
      minutes: it.minutes,
      scoring: it.scoring,
    })
  }

  program
}
