import ./roster { Player }

fn headcount(it: Sample) -> Int { Player.all.count(player => it.movement().needs(player)) }

test "the serenade for thirteen winds needs thirteen people" { expect headcount(:strauss) == 13 }

test "someone who doubles flute and piccolo is one person" {
  // Tom Thumb has twelve wind instruments for ten wind players, and twenty strings.
  expect scoring(:ravel_2).has(:flute_2) and scoring(:ravel_2).has(:piccolo)
  expect headcount(:ravel_2) == 30
}

test "someone is needed for their second instrument alone" {
  expect not scoring(:ravel_1).has(:oboe_2)
  expect Sample.ravel_1.movement().needs(:tomas)
}

test "the trombones play in only the last movement" {
  expect Sample.all.filter(it => it.movement().needs(:ingrid)) == [Sample.brahms_4]
}

test "the soloist plays in all of the concerto, and in nothing else" {
  for it in Sample.all {
    expect it.movement().needs(:soloist) == (it.work == concerto)
  }
}

test "every instrument has a player" {
  for instrument in Instrument.all {
    expect Player.all.any(player => player.instrument == instrument or player.doubles == instrument)
  }
}
