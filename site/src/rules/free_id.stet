// Finds an id for a new part, work or movement.

pub fn lowest_free(taken: [Int]) -> Int {
  claim not taken.has(result)

  ids = taken.sorted()
  var free = 1
  for at, id in ids {
    invariant free <= at + 1
    invariant every seen in ids[..at] { seen != free }

    if id == free { free += 1 }
  }

  free
}
