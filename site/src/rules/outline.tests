import ./changes { Place }
import ./first_draft { first_draft }
import ./gestures { Gesture, played }
import ./model { Model, Span }

fn lamp(id: Str, player: Player) -> Lamp {
  row = rows_of(first_draft().hours, first_draft().parts).first_where(it => it.id == id)
    else panic("no such row")
  row.lamps[Int(player)]
}

test "a lamp is green while playing, amber while waiting, and otherwise unlit" {
  expect lamp("movement-1", :ingrid).glow() == :playing
  expect lamp("movement-2", :ingrid).glow() == :waiting
  expect lamp("work-1", :ingrid).glow() == :both

  // The celesta isn't called until Laideronnette, and is released after it.
  expect [6, 7, 8].map(id => lamp("movement-{id}", :wen).glow()) == [:unlit, :playing, :unlit]
}

test "a day adds up its sessions, and not the time between them" {
  expect lamp("tuesday", :amara) == Lamp { player: :amara, playing: 110 + 70, waiting: 30 }
}

test "a movement that lands inside another work divides it" {
  var week = first_draft()
  week.apply(:move([5], Place { session: :monday_evening, before: 3 }))
  works = rows_of(week.hours, week.parts).filter(row => row.parent == "monday_evening")
  expect works.map(row => "{row.title}, {row.minutes()}")
    == ["Brahms Symphony No. 1, 60", "Ravel Mother Goose Suite, 15", "Brahms Symphony No. 1, 50"]
}

test "every level of the outline adds up to the same totals" {
  week = first_draft()
  for level in [Level.day, Level.session, Level.work, Level.movement] {
    rows = rows_of(week.hours, week.parts).filter(row => row.level == level)
    expect rows.sum(row => row.minutes()) == 545
    expect rows.sum(row => row.waiting()) == calls.total_waiting(week.hours, week.parts)
  }
}

fn sessions_under(span: Span) -> List<Session> {
  Session.all.filter(
    it => it == span.session or (span.level == :day and it.day == span.session.day)
  )
}

fn parts_under(span: Span, model: Model) -> List<Part> {
  if span.level == :day {
    return sessions_under(span).flat_map(session => model.order(session))
  }

  model.order(span.session)[span.from..span.until]
}

test "the rows, their parents and their times match the model" (gestures: [Gesture; 16]) {
  week = played(gestures)
  model = Model(week)
  rows = rows_of(week.hours, week.parts)
  expect model.objections().is_empty()
  expect rows.size == model.spans().size
  expect Set.of(rows.map(row => row.id)).size == rows.size

  for i, span in model.spans() {
    row = rows[i]
    expect row.level == span.level and row.session == span.session
    expect row.times.map(timed => timed.part) == parts_under(span, model)
    expect row.parent == rows[..i].last_where(it => Int(it.level) == Int(row.level) - 1)?.id
    for timed in row.times {
      opening = model.start(timed.part.session)
      minutes = model.each_minute(timed.part.session)
      expect minutes.find_where(it => it == timed.part) == timed.start - opening
      expect minutes.find_last_where(it => it == timed.part) == timed.end - opening - 1
    }
  }
}

test "each of the model's breaks is shown once, above all that follows it" (
  gestures: [Gesture; 16],
) {
  week = played(gestures)
  rows = rows_of(week.hours, week.parts)
  var expected = List<(Text, Int)>()
  for session in Session.all {
    minutes = Model(week).each_minute(session)
    for minute in 1..minutes.size {
      (none, some(part)) = (minutes[minute - 1], minutes[minute]) else continue
      row = rows.first_where(it => it.level is :work | :movement and it.times[0].part == part)
        else panic("the part has no row")
      expected.push((row.id, Model(week).start(session) + minute))
    }
  }

  expect rows.filter_map(row => row.break_before().map(end => (row.id, end))) == expected
}

test "every row's lamps and counts match the model" (gestures: [Gesture; 16]) {
  week = played(gestures)
  model = Model(week)
  rows = rows_of(week.hours, week.parts)
  stays = Player.all.map(player => Session.all.map(session => model.stay(session, player)))
  for i, span in model.spans() {
    parts = parts_under(span, model)
    sessions = sessions_under(span)
    lamps = Player.all.map(player => Lamp {
      player,
      playing: sessions.sum(it => stays[Int(player)][Int(it)].spent(:playing, parts)),
      waiting: sessions.sum(it => stays[Int(player)][Int(it)].spent(:waiting, parts)),
    })

    expect rows[i].lamps == lamps
    expect rows[i].playing_count() == lamps.count(it => it.glow() is :playing | :both)
    expect rows[i].waiting_count() == lamps.count(it => it.glow() is :waiting | :both)
  }

  expect calls.total_waiting(week.hours, week.parts)
    == stays.sum(own => own.sum(it => it.spent(:waiting, week.parts)))
}
