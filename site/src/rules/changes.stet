// What rearranging does to the parts. week.stet decides whether it's allowed.
import ./calendar { Session }
import ./free_id { lowest_free }
import ./program { Movement, most_minutes }
import ./timetable { Part, PartMinutes, longest_stretch, order_in }

part proofs/changes

// Just before the part that has this id, or else at the end of the session.
pub data Place { session: Session, before: Int? }

pub fn Place.is_among(self, parts: [Part]) -> Bool {
  claim result
    == (@before is none or any part in parts { part.id == @before and part.session == @session })

  @before is none or parts.any(part => part.id == @before and part.session == @session)
}

pub type UnplacedMinutes = Int where 1 <= it <= most_minutes

// Some of a movement's minutes that are in no session.
pub data Share { movement: Movement, minutes: UnplacedMinutes }

// `place` makes new parts of minutes that aren't yet placed, and `top_up` joins some to a part.
pub type Change =
  | move(ids: List<Int>, to: Place)
  | split(id: Int, minutes: Int, to: Place)
  | join(id: Int, into: Int)
  | place(shares: List<Share>, to: Place)
  | top_up(share: Share, into: Int)
  | send_back(ids: List<Int>)

// A move, a split or a placing that has no place to go yet.
pub type Transfer = move(ids: List<Int>) | split(id: Int, minutes: Int) | place(shares: List<Share>)

pub fn Transfer.to(self, place: Place) -> Change {
  match self {
    :move(ids) => :move(ids, place)
    :split(id, minutes) => :split(id, minutes, place)
    :place(shares) => :place(shares, place)
  }
}

pub fn minutes_of(movement: Movement, parts: [Part]) -> Int {
  parts.sum(part => if part.movement.id == movement.id { part.minutes } else { 0 })
}

pub fn minutes_shared(movement: Movement, shares: [Share]) -> Int {
  shares.sum(share => if share.movement.id == movement.id { share.minutes } else { 0 })
}

// The minutes of a movement that a change is asked to bring into the sessions, or out of them.
pub spec fn Change.brings_in(self, movement: Movement, parts: [Part]) -> Int {
  match self {
    :move(_, _) | :split(_, _, _) | :join(_, _) => 0
    :place(shares, _) => minutes_shared(movement, shares)
    :top_up(share, _) => minutes_shared(movement, [share])
    :send_back(ids) => -minutes_of(movement, parts.filter(part => ids.has(part.id)))
  }
}

pub fn count_of(id: Int, parts: [Part]) -> Int { parts.count(part => part.id == id) }

pub fn has_distinct_ids(parts: [Part]) -> Bool {
  claim result == every id: Int { count_of(id, parts) <= 1 }

  parts.all(part => count_of(part.id, parts) <= 1)
}

// Returns none for a change that makes no sense, such as a split that leaves nothing behind, or a
// move to a place that isn't there. So it does for one that would make a part too long.
pub fn Change.applied_to(self, parts: [Part]) -> List<Part>? {
  // No movement's parts lose or gain a minute, apart from those that are placed or sent back.
  claim if result is some(changed) {
    every movement: Movement {
      minutes_of(movement, changed) == minutes_of(movement, parts) + @brings_in(movement, parts)
    }
  }

  claim if result is some(changed) and has_distinct_ids(parts) { has_distinct_ids(changed) }

  // Only placing can bring in another movement.
  claim if result is some(changed) and self is not :place(_, _) {
    every it in changed {
      any part in parts { part.movement == it.movement }
    }
  }

  match self {
    :move(_, to) | :split(_, _, to) | :place(_, to) if not to.is_among(parts) => none
    :move(ids, to) if ids.any(id => id == to.before) => none
    :move(ids, to) => moved(parts, ids, to)
    :split(id, minutes, to) => split(parts, try position(parts, id), minutes, to)
    :join(id, into) => joined(parts, try position(parts, id), try position(parts, into))
    :place(shares, to) => inserted(parts, try new_parts(shares, to.session, parts), to)
    :top_up(share, into) => topped_up(parts, share, try position(parts, into))
    :send_back(ids) => parts.filter(part => not ids.has(part.id))
  }
}

// If the change asks for a part that's longer than a stretch, its minutes.
pub fn Change.overlong_part(self, parts: [Part]) -> Int? {
  claim if result is some(minutes) { minutes > longest_stretch and @applied_to(parts) is none }

  longest = match self {
    :join(id, into) => Int(try minutes_in(id, parts)) + try minutes_in(into, parts)
    :place(shares, _) => try shares.map(share => Int(share.minutes)).max()
    :top_up(share, into) => Int(share.minutes) + try minutes_in(into, parts)
    :move(_, _) | :split(_, _, _) | :send_back(_) => return none
  }

  if longest > longest_stretch { longest } else { none }
}

fn minutes_in(id: Int, parts: [Part]) -> PartMinutes? { parts[try position(parts, id)].minutes }

// `changed` has `added` at that place, together and in order. Apart from that, each session has
// just what it has in `others`, in the same order and with the same minutes.
pub spec fn is_put_at(to: Place, added: [Part], others: [Part], changed: [Part]) -> Bool {
  order = order_in(to.session, others)
  at = order.find_where(part => part.id == to.before) else order.size
  order_in(to.session, changed) == order[..at] + added + order[at..] and every session: Session {
    session == to.session or order_in(session, changed) == order_in(session, others)
  }
}

// The parts that move land where they were aimed, in the order that they had. No other is
// disturbed.
pub proof fn a_move_lands(parts: [Part], ids: List<Int>, to: Place) {
  require has_distinct_ids(parts)

  spec going =
    parts.filter(part => ids.has(part.id)).map(part => Part { ..part, session: to.session })
  spec staying = parts.filter(part => not ids.has(part.id))
  spec outcome = Change.move(ids, to).applied_to(parts)
  claim (outcome is not none) == (to.is_among(parts) and every id in ids { id != to.before })
  claim if outcome is some(changed) { is_put_at(to, going, staying, changed) }
}

// A split takes its minutes from a part that stays where it is, and gives them to a new one, which
// lands where it was aimed. No other is disturbed.
pub proof fn a_split_lands(parts: [Part], at: Size, minutes: Int, to: Place) {
  require has_distinct_ids(parts) and at < parts.size

  spec part = parts[at]
  spec outcome = Change.split(part.id, minutes, to).applied_to(parts)
  claim (outcome is not none) == (0 < minutes < part.minutes and to.is_among(parts))
  claim if outcome is some(changed) {
    added = Part { ..part, id: next_id(parts), minutes, session: to.session }
    left = Part { ..part, minutes: part.minutes - minutes }
    is_put_at(to, [added], parts[..at] + [left] + parts[at + 1..], changed)
  }

  ids_differ(parts)
}

// A join takes one part out, and gives its minutes to another, which stays where it is. No other is
// disturbed.
pub proof fn a_join_lands(parts: [Part], from: Size, into: Size) {
  require has_distinct_ids(parts) and from < parts.size and into < parts.size

  spec minutes = parts[from].minutes + parts[into].minutes
  spec outcome = Change.join(parts[from].id, parts[into].id).applied_to(parts)
  claim (outcome is not none)
    == (from != into
      and parts[from].movement == parts[into].movement
      and minutes <= longest_stretch)
  claim if minutes > longest_stretch {
    Change.join(parts[from].id, parts[into].id).overlong_part(parts) == minutes
  }

  claim if outcome is some(changed) {
    grown = parts[..into] + [Part { ..parts[into], minutes }] + parts[into + 1..]
    changed == grown[..from] + grown[from + 1..]
  }

  prove position(parts, parts[from].id) == from
  prove position(parts, parts[into].id) == into
}

// Each share that's placed becomes one new part, and they land where they were aimed, in order. No
// other is disturbed.
pub proof fn a_placing_lands(parts: [Part], shares: List<Share>, to: Place) {
  require has_distinct_ids(parts)

  spec change = Change.place(shares, to)
  spec are_short = shares.all(share => share.minutes <= longest_stretch)
  claim (change.applied_to(parts) is not none) == (are_short and to.is_among(parts))
  claim (change.overlong_part(parts) is none) == are_short
  claim if change.applied_to(parts) is some(changed) {
    new_parts(shares, to.session, parts) is some(added) and is_put_at(to, added, parts, changed)
  }
}

// A share that's joined to a part gives it its minutes. No other is disturbed.
pub proof fn a_top_up_lands(parts: [Part], share: Share, into: Size) {
  require has_distinct_ids(parts) and into < parts.size

  spec minutes = parts[into].minutes + share.minutes
  spec change = Change.top_up(share, parts[into].id)
  claim (change.applied_to(parts) is not none)
    == (parts[into].movement.id == share.movement.id and minutes <= longest_stretch)
  claim if minutes > longest_stretch { change.overlong_part(parts) == minutes }
  claim if change.applied_to(parts) is some(changed) {
    changed == parts[..into] + [Part { ..parts[into], minutes }] + parts[into + 1..]
  }

  prove position(parts, parts[into].id) == into
}

// Sending back takes out just the parts that were named.
pub proof fn sending_back_leaves_the_rest(parts: [Part], ids: List<Int>) {
  claim Change.send_back(ids).applied_to(parts) == parts.filter(part => not ids.has(part.id))
}

fn position(parts: [Part], id: Int?) -> Size? { parts.find_where(part => part.id == id) }

// The id that the next split gives to its new part, which is the lowest that's free.
pub fn next_id(parts: [Part]) -> Int {
  claim every part in parts { part.id != result }

  lowest_free(parts.map(part => part.id))
}

fn moved(parts: [Part], ids: [Int], to: Place) -> List<Part> {
  claim every movement: Movement { minutes_of(movement, result) == minutes_of(movement, parts) }
  claim every id: Int { count_of(id, result) == count_of(id, parts) }
  claim if has_distinct_ids(parts) and to.is_among(parts) and not ids.any(id => id == to.before) {
    added = parts.filter(part => ids.has(part.id)).map(part => Part { ..part, session: to.session })
    is_put_at(to, added, parts.filter(part => not ids.has(part.id)), result)
  }

  var going = List<Part>(), staying = List<Part>()
  for at, part in parts {
    invariant staying == parts[..at].filter(it => not ids.has(it.id))
    invariant going
      == parts[..at].filter(it => ids.has(it.id)).map(it => Part { ..it, session: to.session })
    invariant every id: Int {
      count_of(id, going) + count_of(id, staying) == count_of(id, parts[..at])
    }

    invariant every movement: Movement {
      minutes_of(movement, going) + minutes_of(movement, staying)
        == minutes_of(movement, parts[..at])
    }

    if ids.has(part.id) {
      going.push(Part { ..part, session: to.session })
    } else {
      staying.push(part)
    }
  }

  proof ids_differ(staying)
  inserted(staying, going, to)
}

fn inserted(parts: [Part], added: [Part], to: Place) -> List<Part> {
  claim every movement: Movement {
    minutes_of(movement, result) == minutes_of(movement, parts) + minutes_of(movement, added)
  }

  claim every id: Int {
    count_of(id, result) == count_of(id, parts) + count_of(id, added)
  }

  claim if no_id_repeats(parts)
      and to.is_among(parts)
      and added.all(it => it.session == to.session) {
    is_put_at(to, added, parts, result)
  }

  at = position(parts, to.before) else parts.size
  proof insertion_lands(parts, added, to, at)
  parts[..at] + added + parts[at..]
}

fn split(take parts: List<Part>, at: Size, minutes: Int, to: Place) -> List<Part>? {
  going = try PartMinutes.of(minutes)
  added = Part {
    id: next_id(parts),
    movement: parts[at].movement,
    minutes: going,
    session: to.session,
  }

  parts[at].minutes = try PartMinutes.of(parts[at].minutes - going)
  inserted(parts, [added], to)
}

fn joined(take parts: List<Part>, from: Size, into: Size) -> List<Part>? {
  if from == into or parts[from].movement != parts[into].movement { return none }
  parts[into].minutes = try PartMinutes.of(parts[into].minutes + parts[from].minutes)
  _ = parts.remove(from)
  parts
}

// `added` has a part for each share, with an id that's new to `parts`.
spec fn are_made_of(added: [Part], shares: [Share], session: Session, parts: [Part]) -> Bool {
  added.size == shares.size
    and (every i, it in added {
      it.movement.value == shares[i].movement
        and it.minutes == shares[i].minutes
        and it.session == session
    })
    and (every movement: Movement {
      minutes_of(movement, added) == minutes_shared(movement, shares)
    })
    and every id: Int {
      count_of(id, added) == 0 or count_of(id, added) + count_of(id, parts) == 1
    }
}

fn new_parts(shares: [Share], session: Session, parts: [Part]) -> List<Part>? {
  claim (result is none) == any share in shares { share.minutes > longest_stretch }
  claim if result is some(added) { are_made_of(added, shares, session, parts) }

  var added = List<Part>()
  for at, share in shares {
    invariant are_made_of(added, shares[..at], session, parts)

    minutes = try PartMinutes.of(share.minutes)
    added.push(Part {
      id: next_id(parts + added[..]),
      movement: Frozen.of(share.movement),
      minutes,
      session,
    })
  }

  added
}

fn topped_up(take parts: List<Part>, share: Share, into: Size) -> List<Part>? {
  if parts[into].movement.id != share.movement.id { return none }
  parts[into].minutes = try PartMinutes.of(parts[into].minutes + share.minutes)
  parts
}
