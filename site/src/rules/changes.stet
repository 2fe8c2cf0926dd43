// What rearranging does to the slots. week.stet decides whether it's allowed.
import ./calendar { Session }
import ./free_id { lowest_free }
import ./program { Movement, most_minutes }
import ./timetable { Minutes, Slot, longest_stretch, order_in }

part proofs/changes

// Just before the slot that has this id, or else at the end of the session.
pub data Place { session: Session, before: Int? }

pub fn Place.is_among(self, slots: [Slot]) -> Bool {
  claim result
    == (@before is none or any slot in slots { slot.id == @before and slot.session == @session })

  @before is none or slots.any(slot => slot.id == @before and slot.session == @session)
}

pub type ShareMinutes = Int where 1 <= it <= most_minutes

// Some of a movement's minutes that are in no session.
pub data Share { movement: Movement, minutes: ShareMinutes }

// `place` makes new slots of minutes that aren't yet placed, and `top_up` joins some to a slot.
pub type Change =
  | move(ids: List<Int>, to: Place)
  | split(id: Int, minutes: Int, to: Place)
  | join(id: Int, into: Int)
  | place(shares: List<Share>, to: Place)
  | top_up(share: Share, into: Int)
  | send_back(ids: List<Int>)

pub fn minutes_of(movement: Movement, slots: [Slot]) -> Int {
  slots.sum(slot => if slot.movement.id == movement.id { slot.minutes } else { 0 })
}

pub fn minutes_shared(movement: Movement, shares: [Share]) -> Int {
  shares.sum(share => if share.movement.id == movement.id { share.minutes } else { 0 })
}

// The minutes of a movement that a change is asked to bring into the sessions, or out of them.
pub spec fn Change.brings_in(self, movement: Movement, slots: [Slot]) -> Int {
  match self {
    :move(_, _) | :split(_, _, _) | :join(_, _) => 0
    :place(shares, _) => minutes_shared(movement, shares)
    :top_up(share, _) => minutes_shared(movement, [share])
    :send_back(ids) => -minutes_of(movement, slots.filter(slot => ids.has(slot.id)))
  }
}

pub fn count_of(id: Int, slots: [Slot]) -> Int { slots.count(slot => slot.id == id) }

pub fn has_distinct_ids(slots: [Slot]) -> Bool {
  claim result == every id: Int { count_of(id, slots) <= 1 }

  slots.all(slot => count_of(slot.id, slots) <= 1)
}

// Returns none for a change that makes no sense, such as a split that leaves nothing behind, or a
// move to a place that isn't there. So it does for one that would make a slot too long.
pub fn Change.applied_to(self, slots: [Slot]) -> List<Slot>? {
  // No movement's slots lose or gain a minute, apart from those that are placed or sent back.
  claim if result is some(changed) {
    every movement: Movement {
      minutes_of(movement, changed) == minutes_of(movement, slots) + @brings_in(movement, slots)
    }
  }

  claim if result is some(changed) and has_distinct_ids(slots) { has_distinct_ids(changed) }

  // Only placing can bring in another movement.
  claim if result is some(changed) and self is not :place(_, _) {
    every it in changed {
      any slot in slots { slot.movement == it.movement }
    }
  }

  match self {
    :move(_, to) | :split(_, _, to) | :place(_, to) if not to.is_among(slots) => none
    :move(ids, to) if ids.any(id => id == to.before) => none
    :move(ids, to) => moved(slots, ids, to)
    :split(id, minutes, to) => split(slots, try position(slots, id), minutes, to)
    :join(id, into) => joined(slots, try position(slots, id), try position(slots, into))
    :place(shares, to) => inserted(slots, try new_slots(shares, to.session, slots), to)
    :top_up(share, into) => topped_up(slots, share, try position(slots, into))
    :send_back(ids) => slots.filter(slot => not ids.has(slot.id))
  }
}

// If the change asks for a slot that's longer than a stretch, its minutes.
pub fn Change.overlong_part(self, slots: [Slot]) -> Int? {
  claim if result is some(minutes) { minutes > longest_stretch and @applied_to(slots) is none }

  longest = match self {
    :join(id, into) => Int(try length_of(id, slots)) + try length_of(into, slots)
    :place(shares, _) => try shares.map(share => Int(share.minutes)).max()
    :top_up(share, into) => Int(share.minutes) + try length_of(into, slots)
    :move(_, _) | :split(_, _, _) | :send_back(_) => return none
  }

  if longest > longest_stretch { longest } else { none }
}

fn length_of(id: Int, slots: [Slot]) -> Minutes? { slots[try position(slots, id)].minutes }

// `changed` has `added` at that place, together and in order. Apart from that, each session has
// just what it has in `others`, in the same order and with the same minutes.
pub spec fn is_put_at(to: Place, added: [Slot], others: [Slot], changed: [Slot]) -> Bool {
  order = order_in(to.session, others)
  at = order.find_where(slot => slot.id == to.before) else order.size
  order_in(to.session, changed) == order[..at] + added + order[at..] and every session: Session {
    session == to.session or order_in(session, changed) == order_in(session, others)
  }
}

// The slots that move land where they were aimed, in the order that they had. No other is
// disturbed.
pub proof fn a_move_lands(slots: [Slot], ids: List<Int>, to: Place) {
  require has_distinct_ids(slots)

  spec going =
    slots.filter(slot => ids.has(slot.id)).map(slot => Slot { ..slot, session: to.session })
  spec staying = slots.filter(slot => not ids.has(slot.id))
  spec outcome = Change.move(ids, to).applied_to(slots)
  claim (outcome is not none) == (to.is_among(slots) and every id in ids { id != to.before })
  claim if outcome is some(changed) { is_put_at(to, going, staying, changed) }
}

// A split takes its minutes from a slot that stays where it is, and gives them to a new one, which
// lands where it was aimed. No other is disturbed.
pub proof fn a_split_lands(slots: [Slot], at: Size, minutes: Int, to: Place) {
  require has_distinct_ids(slots) and at < slots.size

  spec slot = slots[at]
  spec outcome = Change.split(slot.id, minutes, to).applied_to(slots)
  claim (outcome is not none) == (0 < minutes < slot.minutes and to.is_among(slots))
  claim if outcome is some(changed) {
    added = Slot { ..slot, id: next_id(slots), minutes, session: to.session }
    left = Slot { ..slot, minutes: slot.minutes - minutes }
    is_put_at(to, [added], slots[..at] + [left] + slots[at + 1..], changed)
  }

  ids_differ(slots)
}

// A join takes one slot out, and gives its minutes to another, which stays where it is. No other is
// disturbed.
pub proof fn a_join_lands(slots: [Slot], from: Size, into: Size) {
  require has_distinct_ids(slots) and from < slots.size and into < slots.size

  spec minutes = slots[from].minutes + slots[into].minutes
  spec outcome = Change.join(slots[from].id, slots[into].id).applied_to(slots)
  claim (outcome is not none)
    == (from != into
      and slots[from].movement == slots[into].movement
      and minutes <= longest_stretch)
  claim if minutes > longest_stretch {
    Change.join(slots[from].id, slots[into].id).overlong_part(slots) == minutes
  }

  claim if outcome is some(changed) {
    grown = slots[..into] + [Slot { ..slots[into], minutes }] + slots[into + 1..]
    changed == grown[..from] + grown[from + 1..]
  }

  prove position(slots, slots[from].id) == from
  prove position(slots, slots[into].id) == into
}

// Each share that's placed becomes one new slot, and they land where they were aimed, in order. No
// other is disturbed.
pub proof fn a_placing_lands(slots: [Slot], shares: List<Share>, to: Place) {
  require has_distinct_ids(slots)

  spec change = Change.place(shares, to)
  spec are_short = shares.all(share => share.minutes <= longest_stretch)
  claim (change.applied_to(slots) is not none) == (are_short and to.is_among(slots))
  claim (change.overlong_part(slots) is none) == are_short
  claim if change.applied_to(slots) is some(changed) {
    new_slots(shares, to.session, slots) is some(added) and is_put_at(to, added, slots, changed)
  }
}

// A share that's joined to a slot gives it its minutes. No other is disturbed.
pub proof fn a_top_up_lands(slots: [Slot], share: Share, into: Size) {
  require has_distinct_ids(slots) and into < slots.size

  spec minutes = slots[into].minutes + share.minutes
  spec change = Change.top_up(share, slots[into].id)
  claim (change.applied_to(slots) is not none)
    == (slots[into].movement.id == share.movement.id and minutes <= longest_stretch)
  claim if minutes > longest_stretch { change.overlong_part(slots) == minutes }
  claim if change.applied_to(slots) is some(changed) {
    changed == slots[..into] + [Slot { ..slots[into], minutes }] + slots[into + 1..]
  }

  prove position(slots, slots[into].id) == into
}

// Sending back takes out just the slots that were named.
pub proof fn sending_back_leaves_the_rest(slots: [Slot], ids: List<Int>) {
  claim Change.send_back(ids).applied_to(slots) == slots.filter(slot => not ids.has(slot.id))
}

fn position(slots: [Slot], id: Int?) -> Size? { slots.find_where(slot => slot.id == id) }

// The id that the next split gives to its new slot, which is the lowest that's free.
pub fn next_id(slots: [Slot]) -> Int {
  claim every slot in slots { slot.id != result }

  lowest_free(slots.map(slot => slot.id))
}

fn moved(slots: [Slot], ids: [Int], to: Place) -> List<Slot> {
  claim every movement: Movement { minutes_of(movement, result) == minutes_of(movement, slots) }
  claim every id: Int { count_of(id, result) == count_of(id, slots) }
  claim if has_distinct_ids(slots) and to.is_among(slots) and not ids.any(id => id == to.before) {
    added = slots.filter(slot => ids.has(slot.id)).map(slot => Slot { ..slot, session: to.session })
    is_put_at(to, added, slots.filter(slot => not ids.has(slot.id)), result)
  }

  var going = List<Slot>(), staying = List<Slot>()
  for at, slot in slots {
    invariant staying == slots[..at].filter(it => not ids.has(it.id))
    invariant going
      == slots[..at].filter(it => ids.has(it.id)).map(it => Slot { ..it, session: to.session })
    invariant every id: Int {
      count_of(id, going) + count_of(id, staying) == count_of(id, slots[..at])
    }

    invariant every movement: Movement {
      minutes_of(movement, going) + minutes_of(movement, staying)
        == minutes_of(movement, slots[..at])
    }

    if ids.has(slot.id) {
      going.push(Slot { ..slot, session: to.session })
    } else {
      staying.push(slot)
    }
  }

  proof ids_differ(staying)
  inserted(staying, going, to)
}

fn inserted(slots: [Slot], added: [Slot], to: Place) -> List<Slot> {
  claim every movement: Movement {
    minutes_of(movement, result) == minutes_of(movement, slots) + minutes_of(movement, added)
  }

  claim every id: Int {
    count_of(id, result) == count_of(id, slots) + count_of(id, added)
  }

  claim if no_id_repeats(slots)
      and to.is_among(slots)
      and added.all(it => it.session == to.session) {
    is_put_at(to, added, slots, result)
  }

  at = position(slots, to.before) else slots.size
  proof insertion_lands(slots, added, to, at)
  slots[..at] + added + slots[at..]
}

fn split(take slots: List<Slot>, at: Size, minutes: Int, to: Place) -> List<Slot>? {
  going = try Minutes.of(minutes)
  added = Slot {
    id: next_id(slots),
    movement: slots[at].movement,
    minutes: going,
    session: to.session,
  }

  slots[at].minutes = try Minutes.of(slots[at].minutes - going)
  inserted(slots, [added], to)
}

fn joined(take slots: List<Slot>, from: Size, into: Size) -> List<Slot>? {
  if from == into or slots[from].movement != slots[into].movement { return none }
  slots[into].minutes = try Minutes.of(slots[into].minutes + slots[from].minutes)
  _ = slots.remove(from)
  slots
}

// `added` has a slot for each share, with an id that's new to `slots`.
spec fn are_made_of(added: [Slot], shares: [Share], session: Session, slots: [Slot]) -> Bool {
  added.size == shares.size
    and (every i, it in added {
      it.movement.value == shares[i].movement
        and it.minutes == shares[i].minutes
        and it.session == session
    })
    and (every movement: Movement {
      minutes_of(movement, added) == minutes_shared(movement, shares)
    })
    and every id: Int {
      count_of(id, added) == 0 or count_of(id, added) + count_of(id, slots) == 1
    }
}

fn new_slots(shares: [Share], session: Session, slots: [Slot]) -> List<Slot>? {
  claim (result is none) == any share in shares { share.minutes > longest_stretch }
  claim if result is some(added) { are_made_of(added, shares, session, slots) }

  var added = List<Slot>()
  for at, share in shares {
    invariant are_made_of(added, shares[..at], session, slots)

    minutes = try Minutes.of(share.minutes)
    added.push(Slot {
      id: next_id(slots + added[..]),
      movement: Frozen.of(share.movement),
      minutes,
      session,
    })
  }

  added
}

fn topped_up(take slots: List<Slot>, share: Share, into: Size) -> List<Slot>? {
  if slots[into].movement.id != share.movement.id { return none }
  slots[into].minutes = try Minutes.of(slots[into].minutes + share.minutes)
  slots
}
