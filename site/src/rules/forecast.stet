// What a change would do, before it's made.
import ./changes { Change }
import ./effect { Effect }
import ./program { Soloist }
import ./week { Refusal, Week, can_be_held }

pub type Forecast = allowed(week: Week, effect: Effect) | refused(Refusal)

pub fn forecast(week: Week, change: Change) -> Forecast {
  spec proposed = change.applied_to(week.parts)

  // A preview shows what the change would really do, or a true reason that it would be refused.
  claim (result is :allowed(_, _))
    == (proposed is some(parts) and can_be_held(week.program, week.hours, parts))
  claim if result is :allowed(after, effect) {
    proposed == after.parts and after.hours == week.hours and effect == Effect.between(week, after)
  }

  claim if result is :refused(refusal) { refusal.explains(change, week) }
  claim never panics

  var next = week
  next.apply(change) catch refusal { return :refused(refusal) }
  :allowed(next, Effect.between(week, next))
}

pub fn Forecast.describe(self, soloist: Soloist) -> Text {
  match self {
    :allowed(_, effect) => effect.describe()
    :refused(refusal) => refusal.reason(soloist)
  }
}

pub type Verdict = better | same | worse | refused

// Coming in for a session costs a player far more than some waiting, so no saving makes up for it.
// Nor is it a gain to save waiting by rehearsing less.
pub fn Forecast.verdict(self) -> Verdict {
  match self {
    :allowed(_, it) if it.calls_added > 0 or it.waiting > 0 or it.rehearsed < 0 => :worse
    :allowed(_, it) if it.waiting < 0 => :better
    :allowed(_, _) => :same
    :refused(_) => :refused
  }
}
