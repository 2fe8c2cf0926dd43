import ./changes { Place }
import ./first_draft { first_draft }

fn lamp(id: Str, player: Player) -> Lamp {
  row = rows_of(first_draft().slots).first_where(it => it.id == id) else panic("no such row")
  row.lamps[Int(player)]
}

test "a lamp is green while playing, amber while waiting, and otherwise unlit" {
  expect lamp("movement-1", :ingrid).glow() == :playing
  expect lamp("movement-2", :ingrid).glow() == :waiting
  expect lamp("work-1", :ingrid).glow() == :both

  // The celesta isn't called until Laideronnette, and is released after it.
  expect [6, 7, 8].map(id => lamp("movement-{id}", :wen).glow()) == [:unlit, :playing, :unlit]
}

test "a day adds up its sessions, and not the time between them" {
  expect lamp("tuesday", :amara) == Lamp { player: :amara, playing: 110 + 70, waiting: 30 }
}

test "a movement that lands inside another work divides it" {
  var week = first_draft()
  week.apply(:move([5], Place { session: :monday_evening, before: 3 }))
  works = rows_of(week.slots).filter(row => row.parent == "monday_evening")
  expect works.map(row => "{row.title}, {row.minutes()}")
    == ["Brahms Symphony No. 1, 60", "Ravel Mother Goose Suite, 15", "Brahms Symphony No. 1, 50"]
}

test "every level of the outline adds up to the same totals" {
  slots = first_draft().slots
  for level in Level.all {
    rows = rows_of(slots).filter(row => row.level == level)
    expect rows.sum(row => row.minutes()) == 545
    expect rows.sum(row => row.waiting()) == calls.total_waiting(slots)
  }
}
