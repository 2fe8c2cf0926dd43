// Moves and joins rows, or says why not.
import widgets/menus
import ./changing
import ./notices
import ./plan
import ./rules/advice { best_move }
import ./rules/moves { Direction, Target, join_to, move_to, other_parts }
import ./rules/outline { Row }
import ./rules/timetable { Part }
import ./selection

pub fn move(row: Row, target: Target) {
  change = move_to(row, target, plan.week.parts) else return
  changing.make(:rearrange(row, :move, change), plan.week)
}

pub fn join(row: Row, into: Part) {
  changing.make(:rearrange(row, :join, join_to(row, into)), plan.week)
}

pub fn make_best_move() {
  plan.catch_up()
  if best_move(plan.week) is some(best) {
    move(best.row, :at(best.place))
  } else {
    notices.say("No single move would cut the waiting without adding a call.")
  }
}

pub fn step(direction: Direction) {
  row = copy selection.row
  if not row.is_movable() {
    return notices.refuse("Days and sessions stay as they're booked.")
  }

  if not row.is_placed() {
    return notices.refuse("This isn't yet placed, so drag it or use Move to… instead.")
  }

  place = moves.step(row, direction, plan.rows)
    else return notices.refuse("The week has no {direction.name} place.")
  move(row, :at(place))
}

pub fn begin_move() {
  if not selection.row.is_movable() { return notices.refuse("A day or a session can't be moved.") }
  menus.open_menu("move-menu")
}

pub fn begin_join() {
  movement = selection.row.movement() else return notices.refuse("Only a movement can be joined.")
  if other_parts(selection.row, plan.rows).is_empty() {
    qualifier = if selection.row.minutes() < movement.minutes { " in a session" } else { "" }
    return notices.refuse("This movement has no other part{qualifier}.")
  }

  menus.open_menu("join-menu")
}
