// Things that a person can do to the week, for tests to draw at random.
import ./calendar { Session }
import ./changes { Change, Place, Share }
import ./edits { Edit }
import ./first_draft { first_draft }
import ./moves { Direction, above, below, move_to, step }
import ./outline { rows_of }
import ./program { Movement, Program, Soloist, Work }
import ./roster { Instrument }
import ./timetable { Part }
import ./week { Week }
import ./week_hours { Hours, Time }

// Each number picks one of the rows, parts or places that the week has by then.
pub type Gesture =
  | drop(row: u8, target: u8, is_below: Bool)
  | press(row: u8, direction: Direction)
  | split(part: u8, minutes: u8, session: Session, position: u8)
  | join(part: u8, into: u8)
  | send_back(row: u8)
  | place(share: u8, portion: Portion, session: Session, position: u8)
  | top_up(share: u8, into: u8)
  | edit_program(EditGesture)
  | set_hours(session: Session, start: u8, end: u8)

// What a person does to make an Edit. All that it adds has one title, and has to stay distinct.
pub type EditGesture =
  | add_work
  | rename_work(work: u8)
  | remove_work(work: u8)
  | add_movement(work: u8, steps: u8, scoring: [Instrument; 3])
  | change_movement(movement: u8, steps: u8?, instrument: Instrument?, has_soloist: Bool)
  | remove_movement(movement: u8)
  | set_away([Session; 2])

// Most are short, so that they cut as often as they add.
fn length_for(steps: u8) -> Int {
  5 + 5 * Int(if steps < 200 { steps % 12 } else { steps - 196 })
}

pub fn EditGesture.edit_to(self, program: Program) -> Edit? {
  works = program.works.values()
  match self {
    :add_work => :put_work(Work { id: program.new_work_id(), composer: "Anon", title: "Air" })
    :rename_work(pick) =>
      :put_work(Work { ..(try picked(works, pick)), composer: "Anon", title: "Air" })
    :remove_work(pick) => :remove_work(try picked(works, pick))
    :add_movement(pick, steps, scoring) => :put_movement(Movement {
      id: program.new_movement_id(),
      work: try picked(works, pick),
      title: "Air",
      minutes: length_for(steps),
      scoring: scoring.map(it => it),
    })
    :change_movement(pick, steps, instrument, has_soloist) => {
      var movement = try picked(program.in_order(), pick)
      if steps is some(it) { movement.minutes = length_for(it) }
      if instrument is some(it) { movement.scoring = [it] }
      if has_soloist { movement.scoring = movement.scoring + [:soloist] }
      :put_movement(movement)
    }
    :remove_movement(pick) => :remove_movement(try picked(program.in_order(), pick))
    :set_away(away) => :set_soloist(Soloist { ..program.soloist, away: away.map(it => it) })
  }
}

// Most times are within an hour and a half of the one that the session has, where the rules bite.
fn time_for(pick: u8, now: Time) -> Time? {
  Time.of(if pick < 148 { now + 5 * (Int(pick) % 37 - 18) } else { 360 + 10 * (Int(pick) - 148) })
}

pub fn hours_for(start: u8, end: u8, now: Hours) -> Hours? {
  (from, until) = (try time_for(start, now.start), try time_for(end, now.end))
  if from < until { Hours { start: from, end: until } } else { none }
}

// How much is placed: all that's left of a work, all of a movement, or some of it.
pub type Portion = work | movement | minutes(u8)

pub fn Portion.of(self, shares: [Share], pick: u8) -> List<Share>? {
  share = try picked(shares, pick)
  match self {
    :work => shares.filter(it => it.movement.work == share.movement.work)
    :movement => [share]
    :minutes(wanted) => [Share { ..share, minutes: 1 + wanted % share.minutes }]
  }
}

pub fn picked<T: Copy>(choices: [T], pick: u8) -> T? {
  if choices.is_empty() { none } else { choices[pick % choices.size] }
}

pub fn change_for(gesture: Gesture, week: Week) -> Change? {
  rows = rows_of(week.hours, week.parts)
  movable = rows.filter(row => row.is_movable())
  parts = rows.filter_map(row => row.part())
  match gesture {
    :drop(pick, target, is_below) => {
      over = try picked(rows, target)
      place = if is_below and over.is_movable() { below(over, week.parts) } else { above(over) }
      move_to(try picked(movable, pick), :at(try place), week.parts)
    }
    :press(pick, direction) => {
      row = try picked(movable, pick)
      move_to(row, :at(try step(row, direction, rows)), week.parts)
    }
    :split(pick, minutes, session, position) =>
      :split((try picked(parts, pick)).id, minutes % 45, gap_in(session, position, parts))
    :join(pick, into) => {
      part = try picked(parts, pick)
      others = parts.filter(other => other.movement == part.movement and other != part)
      :join(part.id, (try picked(others, into)).id)
    }
    :send_back(pick) => :send_back((try picked(movable, pick)).part_ids())
    :place(pick, portion, session, position) =>
      :place(try portion.of(week.unplaced(), pick), gap_in(session, position, parts))
    :top_up(pick, into) => {
      share = try picked(week.unplaced(), pick)
      own = parts.filter(part => part.movement.id == share.movement.id)
      :top_up(share, (try picked(own, into)).id)
    }
    :edit_program(_) | :set_hours(_, _, _) => none
  }
}

fn gap_in(session: Session, position: u8, parts: [Part]) -> Place {
  ids = parts.filter(part => part.session == session).map(part => part.id)
  Place { session, before: ids.get(position % (ids.size + 1)) }
}

// The first draft, after those of the gestures that it doesn't refuse.
pub fn played(gestures: [Gesture]) -> Week {
  var week = first_draft()
  for gesture in gestures {
    if gesture is :edit_program(drawn) and drawn.edit_to(week.program) is some(it) {
      _ = week.adopt(it.applied_to(week.program))
    }

    if gesture is :set_hours(session, start, end)
        and hours_for(start, end, week.hours.of(session)) is some(hours) {
      week.set_hours(session, hours) catch _ { continue }
    }

    change = change_for(gesture, week) else continue
    week.apply(change) catch _ { continue }
  }

  week
}
