// The rows at the outline's foot, for the minutes that aren't yet placed.
import ./changes { Share }
import ./outline { Lamp, Level, Row }
import ./program { Movement }
import ./roster { Player }

pub const unplaced_title = "Not yet placed"

// The id of the row at this level that has a movement's unplaced minutes.
pub fn unplaced_id(level: Level, movement: Movement) -> Text {
  "unplaced-{level.name}-{if level == :work { movement.work.id } else { movement.id }}"
}

// The heading, and the works and movements under it. `shares` has to be in program order.
pub fn unplaced_rows(shares: [Share]) -> List<Row> {
  heading_id = "unplaced"
  var rows: List<Row> = [unplaced_row(:unplaced, heading_id, none, unplaced_title, shares)]
  for at, share in shares {
    (movement, work) = (share.movement, share.movement.work)
    work_id = unplaced_id(:work, movement)
    if at == 0 or shares[at - 1].movement.work != work {
      own = shares.filter(it => it.movement.work == work)
      rows.push(unplaced_row(:work, work_id, heading_id, work.full_title(), own))
    }

    id = unplaced_id(:movement, movement)
    rows.push(unplaced_row(:movement, id, work_id, movement.title, [share]))
  }

  rows
}

// These minutes call nobody, so every lamp is unlit.
fn unplaced_row(level: Level, id: Str, take parent: Text?, title: Str, shares: [Share]) -> Row {
  lamps = Player.all.map(player => Lamp { player, playing: 0, waiting: 0 })
  Row { id, parent, level, title, session: none, times: [], shares, lamps }
}
