// One of several changes to choose from, with what it would do.
import ../plan
import ../rules/forecast { Forecast }

pub view Choice(title: Str, outcome: Forecast) {
  <span class="choice">
    <span>{title}</span>
    <small data-verdict={outcome.verdict().name}>{outcome.describe(plan.soloist)}</small>
  </span>
}
