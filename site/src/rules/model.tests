// A slow, plain week for tests to compare with, written from the rules in README.md. It shares only
// the tables and `needs` with the real code, so keep it apart, however alike the two look.
import ./calendar { Session }
import ./calls { Activity, Call }
import ./changes { Share }
import ./outline { Level }
import ./program { Program }
import ./roster { Player }
import ./timetable { Part, PartMinutes }
import ./week { Refusal, Week }
import ./week_hours { Hours }

// A start, an end and a running order for each session.
pub data Model { program: Program, hours: List<(Int, Int)>, orders: List<List<Part>> }

// A row of the outline, as a range of its session's running order. A day's is empty.
pub data Span { level: Level, session: Session, from: Int, until: Int }

pub fn Model.new(week: Week) -> Model {
  var orders = List.filled(Session.all.size, List<Part>())
  for part in week.parts { orders[Int(part.session)].push(part) }
  hours = week.hours.all.map(it => (Int(it.start), Int(it.end)))
  Model { program: week.program, hours, orders }
}

pub fn Model.start(self, session: Session) -> Int { @hours[Int(session)].0 }

pub fn Model.end(self, session: Session) -> Int { @hours[Int(session)].1 }

pub fn Model.order(self, session: Session) -> List<Part> { @orders[Int(session)] }

pub fn Model.parts(self) -> List<Part> { @orders.flat_map(order => order) }

// The outline's rows, from top to bottom.
pub fn Model.spans(self) -> List<Span> {
  var spans = List<Span>()
  for session in Session.all {
    if spans.last()?.session.day != session.day {
      spans.push(Span { level: :day, session, from: 0, until: 0 })
    }

    works = @order(session).map(part => part.movement.work)
    spans.push(Span { level: :session, session, from: 0, until: works.size })
    for from, work in works {
      if from == 0 or works[from - 1] != work {
        var until = from
        while works.get(until) == work { until += 1 }
        spans.push(Span { level: :work, session, from, until })
      }

      spans.push(Span { level: :movement, session, from, until: from + 1 })
    }
  }

  spans
}

pub fn Model.movable(self) -> List<Span> {
  @spans().filter(span => span.level is :work | :movement)
}

// Puts a row in the gap `at` of a session, where gaps are counted before the row is lifted out.
pub fn Model.moved(self, span: Span, session: Session, at: Int) -> Model {
  going = @order(span.session)[span.from..span.until].map(part => Part { ..part, session })
  lifted = if session == span.session { (at - span.from).clamp(0, going.size) } else { 0 }

  var orders = @orders
  orders[Int(span.session)].remove_range(span.from, span.until)
  for part in reverse going { orders[Int(session)].insert(at - lifted, part) }
  Model { ..self, orders }
}

// Returns none unless there's time on both sides.
pub fn Model.split(self, part: Part, minutes: Int, session: Session, at: Int) -> Model? {
  if not (0 < minutes < part.minutes) { return none }
  var orders = @resized(part, part.minutes - minutes)
  orders[Int(session)].insert(at, Part { ..part, id: @free_id(), minutes, session })
  Model { ..self, orders }
}

fn Model.free_id(self) -> Int {
  var id = 1
  while @parts().any(it => it.id == id) { id += 1 }
  id
}

fn as_part_minutes(minutes: Int) -> PartMinutes {
  if minutes > 90 { fail Refusal.too_long(minutes) }
  minutes
}

// Each movement that has minutes in no session, work by work.
pub fn Model.unplaced(self) -> List<Share> {
  var shares = List<Share>()
  for _, work in @program.works {
    for id, movement in @program.movements {
      var left: Int = movement.minutes
      for order in @orders {
        for part in order {
          if part.movement.id == id { left -= part.minutes }
        }
      }

      if movement.work == work and left != 0 { shares.push(Share { movement, minutes: left }) }
    }
  }

  shares
}

// The week after an edit to its program, which takes each minute that's cut off the week's end.
pub fn Model.with_program(self, program: Program) -> Model {
  var left = Map.of(@parts(), part => (part.id, Int(part.minutes)))
  unplaced = @unplaced()
  for id, movement in @program.movements {
    var to_cut = movement.minutes - (program.movements.get(id)?.minutes else 0)
    to_cut -= unplaced.sum(it => if it.movement.id == id { it.minutes } else { 0 })
    for part in reverse @parts() {
      while part.movement.id == id and to_cut > 0 and left[part.id] > 0 {
        left[part.id] -= 1
        to_cut -= 1
      }
    }
  }

  var orders = List.filled(Session.all.size, List<Part>())
  for part in @parts() {
    if left[part.id] == 0 { continue }
    movement = program.movements[part.movement.id]
    if movement.scoring.has(:soloist) and program.soloist.away.has(part.session) { continue }
    orders[Int(part.session)].push(Part {
      ..part,
      movement: Frozen.of(movement),
      minutes: left[part.id],
    })
  }

  Model { ..self, program, orders }
}

// Fails if a day's second session would start less than 30 minutes after its first ends.
pub fn Model.with_hours(self, session: Session, start: Int, end: Int) -> Model {
  var next = self
  next.hours[Int(session)] = (start, end)
  for (first, second) in [
    (Session.tuesday_afternoon, Session.tuesday_evening),
    (Session.thursday_afternoon, Session.thursday_evening),
  ] {
    if next.start(second) - next.end(first) < 30 {
      other = if session == first { second } else { first }
      fail Refusal.too_close(other, Hours { start: @start(other), end: @end(other) })
    }
  }

  next
}

pub fn Model.sent_back(self, span: Span) -> Model {
  var orders = @orders
  orders[Int(span.session)].remove_range(span.from, span.until)
  Model { ..self, orders }
}

pub fn Model.placed(self, shares: [Share], session: Session, at: Int) -> Model {
  _ = as_part_minutes(shares.map(share => Int(share.minutes)).max() else 1)
  var next = self
  for i, share in shares {
    part = Part {
      id: next.free_id(),
      movement: Frozen.of(share.movement),
      minutes: share.minutes,
      session,
    }

    next.orders[Int(session)].insert(at + i, part)
  }

  next
}

pub fn Model.topped_up(self, minutes: Int, into: Part) -> Model {
  Model { ..self, orders: @resized(into, as_part_minutes(into.minutes + minutes)) }
}

pub fn Model.joined(self, part: Part, into: Part) -> Model {
  orders = @resized(into, as_part_minutes(into.minutes + part.minutes))
  Model { ..self, orders: orders.map(order => order.filter(it => it != part)) }
}

fn Model.resized(self, part: Part, minutes: PartMinutes) -> List<List<Part>> {
  @orders.map(order => order.map(it => if it == part { Part { ..it, minutes } } else { it }))
}

// What's rehearsed in each minute of a session, with none for a minute of a break.
pub fn Model.each_minute(self, session: Session) -> List<Part?> {
  var minutes = List<Part?>()
  for part in @order(session) {
    rested_at = (minutes.find_last_where(it => it is none) else -1) + 1
    if minutes.size - rested_at + part.minutes > 90 { minutes.grow_by(15, none) }
    minutes.grow_by(part.minutes, part)
  }

  minutes
}

pub fn Model.rehearsed(self) -> Int {
  Session.all.sum(session => @each_minute(session).count(it => it is not none))
}

// Every true reason to refuse this week.
pub fn Model.objections(self) -> List<Refusal> {
  var found = List<Refusal>()
  for session in Session.all {
    if @program.soloist.away.has(session)
        and @order(session).any(part => part.movement.scoring.has(:soloist)) {
      found.push(:soloist_away(session))
    }

    minutes = @each_minute(session)
    if @start(session) + minutes.size > @end(session) {
      breaks = minutes.count(it => it is none) / 15
      found.push(:overrun(session, @end(session), @start(session) + minutes.size, breaks))
    }
  }

  found
}

// One player's session: their call, and what they do in each minute that isn't a break.
pub data Stay { call: Call?, minutes: List<(Part, Activity)> }

pub fn Model.stay(self, session: Session, player: Player) -> Stay {
  rehearsed = @each_minute(session)
  plays = rehearsed.map(it => it is some(part) and part.movement.needs(player))
  from = plays.find(true) else 0
  until = (plays.find_last_where(it => it) else -1) + 1

  var stay = Stay { call: none, minutes: [] }
  if from < until {
    stay.call = Call { from: @start(session) + from, until: @start(session) + until }
  }

  for minute, it in rehearsed {
    part = it else continue
    idle: Activity = if from <= minute < until { :waiting } else { :absent }
    stay.minutes.push((part, if plays[minute] { :playing } else { idle }))
  }

  stay
}

pub fn Stay.spent(self, activity: Activity, during: [Part]) -> Int {
  @minutes.count(((part, doing)) => doing == activity and during.has(part))
}

// The minutes that everyone sits out between two things that they play.
pub fn Model.waiting(self) -> Int {
  var total = 0
  for order in @orders {
    for player in Player.all {
      plays = order.map(part => part.movement.needs(player))
      for at, part in order {
        if plays[..at].has(true) and not plays[at] and plays[at..].has(true) {
          total += part.minutes
        }
      }
    }
  }

  total
}

// Each person in each session that they have to come to.
pub fn Model.calls(self) -> List<(Player, Session)> {
  Session.all.flat_map(session => {
    movements = @order(session).map(part => part.movement)
    called = Player.all.filter(player => movements.any(it => it.needs(player)))
    called.map(player => (player, session))
  })
}
