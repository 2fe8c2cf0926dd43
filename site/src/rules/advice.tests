// Compares the advice with a plain search of the model.
import ./first_draft { first_draft }
import ./gestures { Gesture, picked, played }
import ./model { Model }

fn after(week: Week, change: Change) -> Model {
  var next = week
  next.apply(change) catch _ { panic("the advice was refused") }
  Model(next)
}

// A week that's one move away, and how that move ranks: by the waiting that's left, then by
// whether it leaves its session, and then by its length.
data Neighbor { model: Model, rank: (Int, Bool, Int) }

fn neighbors_of(model: Model) -> List<Neighbor> {
  var found = List<Neighbor>()
  for span in model.movable() {
    length = model.order(span.session)[span.from..span.until].sum(part => Int(part.minutes))
    for session in Session.all {
      for at in 0..=model.order(session).size {
        next = model.moved(span, session, at)
        if not next.objections().is_empty() { continue }
        found.push(Neighbor {
          model: next,
          rank: (next.waiting(), session != span.session, length),
        })
      }
    }
  }

  found
}

fn compare_best_move(week: Week) {
  waiting = Model(week).waiting()
  calls = Set.of(Model(week).calls())
  better = neighbors_of(Model(week))
    .filter(it => it.rank.0 < waiting and it.model.calls().all(call => calls.has(call)))
  found = best_move(week)
  expect (found is none) == better.is_empty()

  advice = found else return
  outcome = after(week, :move(advice.row.part_ids(), advice.place))
  best_rank = better.map(it => it.rank).min()
  expect better.any(it => it.rank == best_rank and it.model == outcome)
}

test "the best move is as good as a plain search's" (gestures: [Gesture; 16]) {
  set_time_limit(120s)
  compare_best_move(played(gestures))
}

test "each best move from the first draft matches a plain search, until there's none" {
  set_time_limit(120s)
  var week = first_draft()
  loop {
    compare_best_move(week)
    advice = best_move(week) else break
    week.apply(:move(advice.row.part_ids(), advice.place))
  }

  expect Model(week).waiting() == 0
}

// `options` has the week that each place in the session would give.
fn compare_best_place(week: Week, session: Session, options: [Model], transfer: Transfer) {
  allowed = options.filter(it => it.objections().is_empty())
  match forecast(week, transfer.to(best_place(week, session, transfer))) {
    :allowed(next, effect) => {
      // Of two places that are as good, the later wins.
      expect Model(next) == allowed.reversed().min_by(it => it.waiting())
      expect effect.waiting == Model(next).waiting() - Model(week).waiting()
    }
    :refused(refusal) => {
      closest = options.min_by(it => it.each_minute(session).size) else panic("there's no place")
      expect allowed.is_empty() and closest.objections().has(refusal)
    }
  }
}

test "a row's best place is a plain search's" (gestures: [Gesture; 16], pick: u8) {
  week = played(gestures)
  model = Model(week)
  row = picked(rows_of(week.hours, week.parts).filter(it => it.is_movable()), pick) else return
  span = picked(model.movable(), pick) else panic("the model has no such row")
  for session in Session.all.filter(it => it != row.session) {
    options = List.filled_by(model.order(session).size + 1, at => model.moved(span, session, at))
    compare_best_place(week, session, options, :move(row.part_ids()))
  }
}

test "a split's best place is a plain search's" (gestures: [Gesture; 16], pick: u8, share: u8) {
  week = played(gestures)
  model = Model(week)
  part = picked(model.parts().filter(it => it.minutes > 1), pick) else return
  minutes = 1 + share % (part.minutes - 1)
  for session in Session.all {
    options = List.filled_by(model.order(session).size + 1, at => {
      model.split(part, minutes, session, at) else panic("the split leaves nothing")
    })

    compare_best_place(week, session, options, :split(part.id, minutes))
  }
}

test "the best place for minutes not yet placed is a plain search's" (
  gestures: [Gesture; 16],
  pick: u8,
) {
  week = played(gestures)
  model = Model(week)
  share = picked(model.unplaced().filter(it => it.minutes <= 90), pick) else return
  for session in Session.all {
    options =
      List.filled_by(model.order(session).size + 1, at => model.placed([share], session, at))
    compare_best_place(week, session, options, :place([share]))
  }
}
