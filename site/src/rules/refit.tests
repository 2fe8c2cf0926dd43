import ./changes { Place }
import ./edits { Edit }
import ./first_draft { first_draft }
import ./program { Movement, MovementMinutes }
import ./roster { Instrument }
import ./sample { Sample }

// The Finale's parts after an edit. Monday's first has moved to the evening's end, so it's stored
// after Friday's.
fn finale_after(minutes: MovementMinutes, added: [Instrument]) -> Text {
  var week = first_draft()
  week.apply(:move([1], Place { session: :monday_evening, before: none }))
  finale = Sample.brahms_4.movement()
  edited = Movement { ..finale, minutes, scoring: finale.scoring + added }
  _ = week.adopt(Edit.put_movement(edited).applied_to(week.program))
  parts =
    week.parts.filter(part => part.movement.id == finale.id).sorted_by(part => Int(part.session))
  parts.map(part => "{part.session.day.short} {part.minutes}").join(", ")
}

test finale_after {
  300, []        => "Mon 25, Mon 30, Fri 25"
  75, []         => "Mon 25, Mon 30, Fri 20"
  55, []         => "Mon 25, Mon 30"
  45, []         => "Mon 25, Mon 20"
  5, []          => "Mon 5"
  80, [:soloist] => "Fri 25"
  60, [:soloist] => "Fri 5"
}
