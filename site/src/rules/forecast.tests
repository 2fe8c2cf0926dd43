import ./changes { Place }
import ./first_draft { first_draft }

fn verdict_on(id: Int, before: Int) -> Verdict {
  forecast(first_draft(), :move([id], Place { session: :monday_evening, before })).verdict()
}

// Monday has the Finale, the Andante, the Allegretto and the Finale again.
test verdict_on {
  4, 2 => :better
  3, 2 => :same
  8, 2 => :worse
  9, 2 => :refused
}

test "no saving makes a change that adds a call look like a gain, or like nothing" (drawn: Effect) {
  if drawn.calls_added > 0 {
    expect Forecast.allowed(first_draft(), drawn).verdict() == :worse
  }
}

test "sending a part back never looks like a gain, or like nothing" {
  for part in first_draft().parts {
    expect forecast(first_draft(), :send_back([part.id])).verdict() == :worse
  }
}
