// The week as the conductor sent it, which keeps the rules but leaves a lot of people waiting.
import ./calendar { Session }
import ./sample { Sample, sample_program }
import ./timetable { Part, PartMinutes }
import ./week { Week }
import ./week_hours { usual_hours }

// The row of the finale that keeps the trombones until the end of Monday.
pub const first_selection = "movement-4"

table running_order(session: Session) -> List<(Sample, PartMinutes)> {
  :monday_evening     => [(:brahms_4, 30), (:brahms_2, 30), (:brahms_3, 25), (:brahms_4, 25)]
  :tuesday_afternoon  => [(:ravel_1, 15), (:strauss, 25), (:ravel_3, 45), (:ravel_2, 25)]
  :tuesday_evening    => [(:beethoven_1, 40), (:beethoven_2, 30), (:brahms_1, 30)]
  :thursday_afternoon => [(:ravel_4, 30), (:beethoven_3, 45), (:ravel_5, 15)]
  :thursday_evening   => [(:brahms_1, 40)]
  :friday_morning     => [(:ravel_5, 20), (:strauss, 20), (:beethoven_1, 30), (:brahms_4, 25)]
}

pub fn first_draft() -> Week { sample_week(running_order) }

// The sample program in the usual hours, with this running order for each session.
pub fn sample_week(order_of: fn(Session) -> List<(Sample, PartMinutes)>) -> Week {
  var parts = List<Part>()
  for session in Session.all {
    for (it, minutes) in order_of(session) { parts.push(it.part(parts.size + 1, minutes, session)) }
  }

  Week.from_parts(sample_program(), usual_hours(), parts)
    else panic("the running order breaks a rule")
}

// Changes that cancel out may leave the parts with other ids, or stored in another order.
pub fn matches_first_draft(week: Week) -> Bool {
  has_sample =
    week.program == sample_program() and week.program.in_order() == sample_program().in_order()
  has_sample and week.hours == usual_hours() and Session.all.all(session => {
    order = week.parts.filter(part => part.session == session)
    order.map(part => (part.movement.id, part.minutes))
      == running_order(session).map(((it, minutes)) => (it.id(), minutes))
  })
}
