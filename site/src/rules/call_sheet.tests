import ./gestures { Gesture, played }
import ./model { Model }

test "every line of the call sheet matches the model" (gestures: [Gesture; 16]) {
  week = played(gestures)
  model = Model(week)
  expected = Player.all.map(player => {
    stays = Session.all.map(session => model.stay(session, player))
    Line {
      id: player.name,
      name: player.full_name(week.program.soloist),
      chair: player.chair(week.program.soloist),
      playing: stays.sum(stay => stay.spent(:playing, week.parts)),
      waiting: stays.sum(stay => stay.spent(:waiting, week.parts)),
      calls: stays.map(stay => stay.call.map(call => span(call.from, call.until)) else "Off"),
    }
  })

  expect lines_of(week.program.soloist, week.hours, week.parts) == expected
}

test "no two lines share an id, even if the soloist has another player's name" {
  soloist = Soloist { name: "Jun Takeda", instrument: "flute", away: [] }
  expect Set.of(lines_of(soloist, week_hours.usual_hours(), []).map(line => line.id)).size
    == Player.all.size
}
