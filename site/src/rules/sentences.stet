// The sentences that say what a change to the week did.
import ./calendar { Session }
import ./effect { Effect }
import ./time_text { span }
import ./week { Week }

// Such as "Undone: no change in waiting. Monday evening is now 19:00–21:30."
pub fn sentence_for(deed: Str, before: Week, after: Week) -> Text {
  var text = "{deed}: {Effect.between(before, after).describe()}."
  for sentence in new_hours(before, after) { text.add(" {sentence}") }
  text
}

// A sentence for each session whose hours have changed.
pub fn new_hours(before: Week, after: Week) -> List<Text> {
  Session.all.filter_map(session => {
    hours = after.hours.of(session)
    if hours == before.hours.of(session) { return none }
    "{session.title()} is now {span(hours.start, hours.end)}."
  })
}
