// The week as the conductor sent it, which keeps the rules but leaves a lot of people waiting.
import ./bookings { usual_bookings }
import ./calendar { Session }
import ./sample { Sample, sample_program }
import ./timetable { Minutes, Slot }
import ./week { Week }

table running_order(session: Session) -> List<(Sample, Minutes)> {
  :monday_evening     => [(:brahms_4, 30), (:brahms_2, 30), (:brahms_3, 25), (:brahms_4, 25)]
  :tuesday_afternoon  => [(:ravel_1, 15), (:strauss, 25), (:ravel_3, 45), (:ravel_2, 25)]
  :tuesday_evening    => [(:beethoven_1, 40), (:beethoven_2, 30), (:brahms_1, 30)]
  :thursday_afternoon => [(:ravel_4, 30), (:beethoven_3, 45), (:ravel_5, 15)]
  :thursday_evening   => [(:brahms_1, 40)]
  :friday_morning     => [(:ravel_5, 20), (:strauss, 20), (:beethoven_1, 30), (:brahms_4, 25)]
}

pub fn first_draft() -> Week { sample_week(running_order) }

// The sample program in the usual hours, with this running order for each session.
pub fn sample_week(order_of: fn(Session) -> List<(Sample, Minutes)>) -> Week {
  var slots = List<Slot>()
  for session in Session.all {
    for (it, minutes) in order_of(session) { slots.push(it.slot(slots.size + 1, minutes, session)) }
  }

  Week.from_slots(sample_program(), usual_bookings(), slots)
    else panic("the running order breaks a rule")
}

// Changes that cancel out may leave the slots with other ids, or stored in another order.
pub fn matches_first_draft(week: Week) -> Bool {
  has_sample =
    week.program == sample_program() and week.program.in_order() == sample_program().in_order()
  has_sample and week.bookings == usual_bookings() and Session.all.all(session => {
    order = week.slots.filter(slot => slot.session == session)
    order.map(slot => (slot.movement.id, slot.minutes))
      == running_order(session).map(((it, minutes)) => (it.id(), minutes))
  })
}
