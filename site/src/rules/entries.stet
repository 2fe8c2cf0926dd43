// The whole outline: the sessions' rows, and at their foot those of the minutes not yet placed.
import ./advice { Transfer }
import ./calendar { Session }
import ./changes { Change, Place, Share, UnplacedMinutes, next_id }
import ./moves { move_to }
import ./outline { Lamp, Level, Row }
import ./program { Movement }
import ./roster { Player }
import ./timetable { Part, Timed, longest_stretch, times_in }
import ./week { Week }

pub const unplaced_title = "Not yet placed"

// `shares` has all that's under the row. The heading is at the level of a day.
pub data UnplacedRow { id: Text, parent: Text?, level: Level, title: Text, shares: List<Share> }

pub type Entry = placed(Row) | unplaced(UnplacedRow)

// Where a work or a movement can be moved to.
pub type Target = at(Place) | unplaced

// The id of the row at this level that has a movement's unplaced minutes.
pub fn unplaced_id(level: Level, movement: Movement) -> Text {
  "unplaced-{level.name}-{if level == :work { movement.work.id } else { movement.id }}"
}

// `shares` has to be in program order.
pub fn entries_of(rows: [Row], shares: [Share]) -> List<Entry> {
  heading = UnplacedRow { id: "unplaced", parent: none, level: :day, title: unplaced_title, shares }
  var entries = rows.map(row => Entry.placed(row))
  entries.push(:unplaced(heading))
  for at, share in shares {
    work = share.movement.work
    work_id = unplaced_id(:work, share.movement)
    if at == 0 or shares[at - 1].movement.work != work {
      entries.push(:unplaced(UnplacedRow {
        id: work_id,
        parent: heading.id,
        level: :work,
        title: work.full_title(),
        shares: shares.filter(it => it.movement.work == work),
      }))
    }

    entries.push(:unplaced(UnplacedRow {
      id: unplaced_id(:movement, share.movement),
      parent: work_id,
      level: :movement,
      title: share.movement.title,
      shares: [share],
    }))
  }

  entries
}

pub fn Entry.id(self) -> Text {
  match self {
    :placed(row) => row.id
    :unplaced(row) => row.id
  }
}

pub fn Entry.parent(self) -> Text? {
  match self {
    :placed(row) => row.parent
    :unplaced(row) => row.parent
  }
}

pub fn Entry.level(self) -> Level {
  match self {
    :placed(row) => row.level
    :unplaced(row) => row.level
  }
}

pub fn Entry.title(self) -> Text {
  match self {
    :placed(row) => row.title
    :unplaced(row) => row.title
  }
}

pub fn Entry.minutes(self) -> Int {
  match self {
    :placed(row) => row.minutes()
    :unplaced(row) => row.shares.sum(share => Int(share.minutes))
  }
}

pub fn Entry.movements(self) -> List<Movement> {
  match self {
    :placed(row) => row.times.map(timed => timed.part.movement.value)
    :unplaced(row) => row.shares.map(share => share.movement)
  }
}

// Minutes that aren't yet placed call nobody.
pub fn Entry.lamps(self) -> List<Lamp> {
  match self {
    :placed(row) => row.lamps
    :unplaced(_) => Player.all.map(player => Lamp { player, playing: 0, waiting: 0 })
  }
}

// All of a work or a movement, on its way to a session.
pub fn Entry.whole(self) -> Transfer {
  match self {
    :placed(row) => :move(row.part_ids())
    :unplaced(row) => :place(row.shares)
  }
}

// The longest of a row's unplaced movements, if that's too long to go to any session whole.
pub fn Entry.overlong_share(self) -> Share? {
  :unplaced(row) = self else return none
  longest = try row.shares.max_by(share => Int(share.minutes))
  if longest.minutes > longest_stretch { longest } else { none }
}

pub fn Entry.is_movable(self) -> Bool { @level() is :work | :movement }

pub fn Entry.session(self) -> Session? {
  if self is :placed(row) { row.session } else { none }
}

pub fn Entry.part_ids(self) -> List<Int> {
  if self is :placed(row) { row.part_ids() } else { [] }
}

// The movement that a movement's row stands for. Other rows have none.
pub fn Entry.movement(self) -> Movement? {
  if @level() == :movement { @movements()[0] } else { none }
}

// A name that makes sense away from the outline.
pub fn Entry.full_title(self) -> Text {
  if self is :placed(row) and row.level == :session { return row.session.title() }
  @movement()?.full_title() else @title()
}

// Returns none if it's there already.
pub fn Entry.moved_to(self, target: Target, parts: [Part]) -> Change? {
  match (self, target) {
    (:placed(row), :at(place)) => move_to(row, place, parts)
    (:placed(row), :unplaced) => :send_back(row.part_ids())
    (:unplaced(row), :at(place)) => :place(row.shares, place)
    (:unplaced(_), :unplaced) => none
  }
}

// Some of a movement's row, on its way to a session.
pub fn Entry.portion(self, minutes: UnplacedMinutes) -> Transfer {
  match self {
    :placed(row) => :split(row.times[0].part.id, minutes)
    :unplaced(row) => :place([Share { ..row.shares[0], minutes }])
  }
}

// Gives all of a movement's row to another of its parts.
pub fn Entry.joined_to(self, into: Part) -> Change {
  match self {
    :placed(row) => :join(row.times[0].part.id, into.id)
    :unplaced(row) => :top_up(row.shares[0], into.id)
  }
}

// The part that a change moves, makes or adds to, or the first of several, as it is afterwards. One
// that sends parts back has none.
pub fn landing(change: Change, before: [Part], after: Week) -> Timed? {
  id = match change {
    :move(ids, _) => try ids.first()
    :split(_, _, _) | :place(_, _) => next_id(before)
    :join(_, into) | :top_up(_, into) => into
    :send_back(_) => return none
  }

  part = try after.parts.first_where(it => it.id == id)
  times_in(part.session, after.hours, after.parts).first_where(it => it.part.id == id)
}
