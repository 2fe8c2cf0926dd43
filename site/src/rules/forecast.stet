// What a change would do, before it's made.
import ./calls { total_waiting }
import ./changes { Change }
import ./week { Refusal, Week, can_be_held }
import ./words { effect, reason }

// `added` is how many more minutes people would wait, so a good change has less than zero.
pub type Forecast = allowed(week: Week, added: Int) | refused(Refusal)

pub fn forecast(week: Week, change: Change) -> Forecast {
  spec proposed = change.applied_to(week.slots)

  // A preview shows what the change would really do, or a true reason that it would be refused.
  claim (result is :allowed(_, _)) == (proposed is some(slots) and can_be_held(slots))
  claim if result is :allowed(after, added) {
    proposed == after.slots and total_waiting(week.slots) + added == total_waiting(after.slots)
  }

  claim if result is :refused(refusal) {
    if proposed is some(slots) { refusal.is_true_of(slots) } else { refusal == :senseless }
  }

  var next = week
  next.apply(change) catch refusal { return :refused(refusal) }
  added = total_waiting(next.slots) - total_waiting(week.slots)
  :allowed(next, added)
}

pub fn Forecast.describe(self) -> Text {
  match self {
    :allowed(_, added) => effect(added)
    :refused(refusal) => reason(refusal)
  }
}

pub type Verdict = better | same | worse | refused

pub fn Forecast.verdict(self) -> Verdict {
  match self {
    :allowed(_, added) if added < 0 => :better
    :allowed(_, 0) => :same
    :allowed(_, _) => :worse
    :refused(_) => :refused
  }
}
