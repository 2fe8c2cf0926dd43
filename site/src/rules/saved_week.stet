// A week as it's saved. Each work and movement is written once, and the rest name it by its id.
import json { Json }
import ./calendar { Session }
import ./program { Movement, MovementMinutes, Name, Program, Scoring, Soloist, Work }
import ./sample { Sample, sample_program }
import ./timetable { Part, PartMinutes }
import ./week { Week }
import ./week_hours { Hours, WeekHours, usual_hours }

// Weeks were once saved without a program, and those have the sample. Those that were saved
// without hours have the usual ones.
pub data SavedWeek {
  parts: List<SavedPart>,
  program: SavedProgram? = none,
  hours: List<Hours>? = none,
}

pub SavedWeek is Json { parts as "slots" }

pub data SavedProgram { works: List<Work>, movements: List<SavedMovement>, soloist: Soloist }
pub SavedProgram is Json

pub data SavedMovement {
  id: Int,
  work: Int,
  title: Name,
  minutes: MovementMinutes,
  scoring: Scoring,
}

pub SavedMovement is Json

pub data SavedPart { id: Int, movement: Int, minutes: PartMinutes, session: Session }

pub SavedPart is Json {
  version = 2
  fn upgrade(take old: SavedPartV1) -> SavedPart {
    SavedPart {
      id: old.id,
      movement: old.movement.id(),
      minutes: old.minutes,
      session: old.session,
    }
  }
}

data SavedPartV1 { id: Int, movement: Sample, minutes: PartMinutes, session: Session }
pub SavedPartV1 is Json

pub fn SavedWeek.new(week: Week) -> SavedWeek {
  parts = week.parts.map(it => SavedPart {
    id: it.id,
    movement: it.movement.id,
    minutes: it.minutes,
    session: it.session,
  })

  SavedWeek { parts, program: SavedProgram(week.program), hours: week.hours.all }
}

// Returns none if what was saved breaks a rule.
pub fn SavedWeek.restored(self) -> Week? {
  program = if @program is some(saved) { try saved.restored() } else { sample_program() }
  week_hours = if @hours is some(all) { try WeekHours.from_hours(all) } else { usual_hours() }
  var parts = List<Part>()
  for it in @parts {
    movement = try program.movements.get(it.movement)
    parts.push(Part {
      id: it.id,
      movement: Frozen.of(movement),
      minutes: it.minutes,
      session: it.session,
    })
  }

  Week.from_parts(program, week_hours, parts)
}

fn SavedProgram.new(program: Program) -> SavedProgram {
  movements = program.movements.values().map(it => SavedMovement {
    id: it.id,
    work: it.work.id,
    title: it.title,
    minutes: it.minutes,
    scoring: it.scoring,
  })

  SavedProgram { works: program.works.values(), movements, soloist: program.soloist }
}

fn SavedProgram.restored(self) -> Program? {
  var program = Program(@soloist)
  for work in @works {
    if program.works.has(work.id) { return none }
    program.put_work(work)
  }

  for it in @movements {
    if program.movements.has(it.id) { return none }
    work = try program.works.get(it.work)
    program.put_movement(Movement {
      id: it.id,
      work,
      title: it.title,
      minutes: it.minutes,
      scoring: it.scoring,
    })
  }

  program
}
