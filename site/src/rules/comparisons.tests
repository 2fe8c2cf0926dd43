// Plays a gesture on the week and on the plain model, and compares the two.
import ./calendar { Session }
import ./forecast { forecast }
import ./gestures { EditGesture, Gesture, change_for, hours_for, picked }
import ./model { Model, Span }
import ./moves { Direction }
import ./week { Week }
import ./week_hours { Hours }

// A gesture does just what was asked, or is refused for a true reason. It's only passed over
// without a word if it asks for the week as it is.
pub fn play_and_compare(gesture: Gesture, edit week: Week) {
  if gesture is :edit_program(drawn) { return edit_and_compare(drawn, edit week) }
  if gesture is :set_hours(session, start, end) {
    hours = hours_for(start, end, week.hours.of(session)) else return
    return set_hours_and_compare(session, hours, edit week)
  }

  before = Model(week)
  offered = change_for(gesture, week)
  wanted = asked(gesture, before) catch refusal {
    expect offered is some(it) and forecast(week, it) == :refused(refusal)
    return
  }

  expect (offered is none) == (wanted == before)

  change = offered else return
  objections = wanted?.objections() else [:senseless]
  week.apply(change) catch refusal {
    expect objections.has(refusal) and Model(week) == before
    return
  }

  expect objections.is_empty() and Model(week) == wanted
  expect week.unplaced() == wanted?.unplaced()
}

// What the person asked for, whether or not it's allowed. It's none if it makes no sense, and fails
// if a part would be too long.
fn asked(gesture: Gesture, model: Model) -> Model? {
  parts = model.parts()
  match gesture {
    :drop(pick, target, is_below) => {
      span = picked(model.movable(), pick) else return model
      over = picked(model.spans(), target) else return model
      at = if is_below and over.level is :work | :movement { over.until } else { over.from }
      model.moved(span, over.session, at)
    }
    :press(pick, direction) => {
      span = picked(model.movable(), pick) else return model
      stepped(model, span, direction)
    }
    :split(pick, minutes, session, position) => {
      part = picked(parts, pick) else return model
      model.split(part, minutes % 45, session, position % (model.order(session).size + 1))
    }
    :join(pick, into) => {
      part = picked(parts, pick) else return model
      others = parts.filter(it => it.movement == part.movement and it != part)
      other = picked(others, into) else return model
      model.joined(part, other)
    }
    :send_back(pick) => {
      span = picked(model.movable(), pick) else return model
      model.sent_back(span)
    }
    :place(pick, portion, session, position) => {
      shares = portion.of(model.unplaced(), pick) else return model
      model.placed(shares, session, position % (model.order(session).size + 1))
    }
    :top_up(pick, into) => {
      share = picked(model.unplaced(), pick) else return model
      part = picked(parts.filter(it => it.movement.id == share.movement.id), into) else return model
      model.topped_up(share.minutes, part)
    }
    :edit_program(_) | :set_hours(_, _, _) => model
  }
}

fn stepped(model: Model, span: Span, direction: Direction) -> Model {
  peers = model.spans().filter(it => it.level == span.level and it.session == span.session)
  match direction {
    :earlier if peers.first_where(it => it.until == span.from) is some(peer) =>
      model.moved(span, span.session, peer.from)
    :later if peers.first_where(it => it.from == span.until) is some(peer) =>
      model.moved(span, span.session, peer.until)
    :earlier if Session.all.get(Int(span.session) - 1) is some(session) =>
      model.moved(span, session, model.order(session).size)
    :later if Session.all.get(Int(span.session) + 1) is some(session) =>
      model.moved(span, session, 0)
    else => model
  }
}

fn edit_and_compare(drawn: EditGesture, edit week: Week) {
  program = (drawn.edit_to(week.program) else return).applied_to(week.program)
  wanted = Model(week).with_program(program)
  _ = week.adopt(program)
  expect Model(week) == wanted and wanted.objections().is_empty()
  expect week.unplaced() == wanted.unplaced()
}

fn set_hours_and_compare(session: Session, hours: Hours, edit week: Week) {
  before = Model(week)
  wanted = before.with_hours(session, hours.start, hours.end) catch refusal {
    expect week.set_hours(session, hours) fails refusal
    expect Model(week) == before
    return
  }

  week.set_hours(session, hours) catch refusal {
    expect wanted.objections() == [refusal] and Model(week) == before
    return
  }

  expect wanted.objections().is_empty() and Model(week) == wanted
}
