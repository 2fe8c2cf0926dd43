// What a change would do, before it's made.
import ./calls { total_waiting }
import ./changes { Change }
import ./week { Refusal, Week }
import ./words { effect, reason }

// `added` is how many more minutes people would wait, so a good change has less than zero.
pub type Forecast = allowed(week: Week, added: Int) | refused(Refusal)

pub fn forecast(week: Week, change: Change) -> Forecast {
  var next = week
  next.apply(change) catch refusal { return :refused(refusal) }
  added = total_waiting(next.slots) - total_waiting(week.slots)
  :allowed(next, added)
}

pub fn Forecast.describe(self) -> Text {
  match self {
    :allowed(_, added) => effect(added)
    :refused(refusal) => reason(refusal)
  }
}

pub type Verdict = better | same | worse | refused

pub fn Forecast.verdict(self) -> Verdict {
  match self {
    :allowed(_, added) if added < 0 => :better
    :allowed(_, 0) => :same
    :allowed(_, _) => :worse
    :refused(_) => :refused
  }
}
