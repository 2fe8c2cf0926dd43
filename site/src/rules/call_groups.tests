import ./calendar { Session }
import ./first_draft { first_draft }
import ./gestures { Gesture, played }
import ./model { Model }
import ./sample { sample_soloist }
import ./time_text { span }
import ./timetable { times_in }

test "those who come first are listed first, even if they leave last" {
  groups = groups_in(times_in(:tuesday_afternoon, first_draft().hours, first_draft().parts))
  calls = groups.map(group => group.call.map(call => span(call.from, call.until)) else "none")

  // The serenade's extra winds leave first, at 14:40, but three groups come before them.
  expect calls == [
    "14:00–15:25",
    "14:00–16:05",
    "14:00–16:05",
    "14:15–14:40",
    "14:15–16:05",
    "14:40–15:25",
    "none",
  ]
}

test "each player is in one group, which has their session in the model" (gestures: [Gesture; 16]) {
  week = played(gestures)
  model = Model(week)
  for session in Session.all {
    order = model.order(session)
    groups = groups_in(times_in(session, week.hours, week.parts))
    expect groups.flat_map(group => group.players).sorted_by(player => Int(player)) == Player.all
    expect Set.of(groups.map(group => group.activities)).size == groups.size
    for group in groups {
      expect not group.players.is_empty() and group.activities.size == order.size
      for player in group.players {
        stay = model.stay(session, player)
        expect (group.call, group.waiting) == (stay.call, stay.spent(:waiting, order))
        for i, part in order {
          expect stay.spent(group.activities[i], [part]) == part.minutes
        }
      }
    }
  }
}

// Those whom a reader would take one of a title's names to mean.
fn meant_by(name: Str) -> List<Player> {
  Player.all.filter(player => {
    is_string = player.instrument is :violin_1 | :violin_2 | :viola | :cello | :bass
    name == player.chair(sample_soloist)
      or name == player.instrument.section.title(sample_soloist)
      or (name == "Strings" and is_string)
  })
}

test "a group's title names its players, and nobody else" (gestures: [Gesture; 16]) {
  week = played(gestures)
  for group in Session.all.flat_map(
    session => groups_in(times_in(session, week.hours, week.parts))
  ) {
    title = group.title(sample_soloist)
    expect title.split_text(", ").list().flat_map(name => meant_by(name)) == group.players
  }
}
