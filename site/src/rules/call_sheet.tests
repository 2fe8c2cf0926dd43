import ./gestures { Gesture, played }
import ./model { Model }

test "every line of the call sheet matches the model" (gestures: [Gesture; 16]) {
  week = played(gestures)
  model = Model(week)
  expected = Player.all.map(player => {
    stays = Session.all.map(session => model.stay(session, player))
    Line {
      name: player.full_name,
      chair: player.chair(),
      playing: stays.sum(stay => stay.spent(:playing, week.slots)),
      waiting: stays.sum(stay => stay.spent(:waiting, week.slots)),
      calls: stays.map(stay => stay.call.map(call => span(call.from, call.until)) else "Off"),
    }
  })

  expect lines_of(week.slots) == expected
}

test "no two players share a name, since the sheet tells its lines apart by that" {
  expect Set.of(lines_of([]).map(line => line.name)).size == Player.all.size
}
