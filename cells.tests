// Makes a write at each of the given positions, and returns the log of them.
fn Cells.write_all<T: Owned + Copy>(edit self, writes: [(Int, T)]) -> List<Declaration<T>> {
  var log = List<Declaration<T>>()
  for turn, (position, value) in writes {
    @write(position, turn)
    log.push(Declaration { number: turn + 1, statement: :set(position, value) })
  }

  log
}

test "a value reaches the whole group, even from the smaller side of a join" {
  var cells = Cells.new(5)
  log = cells.write_all([(4, 7)])
  cells.join(0, 1, log, on_conflict: :refuse)
  cells.join(1, 2, log, on_conflict: :refuse)
  if each(false, true) {
    cells.join(2, 4, log, on_conflict: :refuse)
  } else {
    cells.join(4, 2, log, on_conflict: :refuse)
  }

  expect cells.write_shown_at(0) == 0 and cells.write_shown_at(3) is none
  expect cells.counts.free == 1
}

test "groups with values can be joined only if the values are equal" {
  var cells = Cells.new(3)
  log = cells.write_all<Text>([(0, "red"), (1, "red"), (2, "blue")])
  expect cells.join(0, 2, log, on_conflict: :refuse) fails Conflict { a: 0, b: 2 }
  cells.join(0, 1, log, on_conflict: :refuse)
  expect cells.root(0) == cells.root(1) and cells.counts.free == 0
  expect value_at(log, try cells.write_shown_at(1)) == "red"
}

test "rolling back takes an implied value away again" {
  var cells = Cells.new(2)
  log = cells.write_all([(0, 7)])
  cells.join(0, 1, log, on_conflict: :refuse)
  cells.roll_back(1)
  expect cells.write_shown_at(0) == 0 and cells.write_shown_at(1) is none and cells.counts.free == 1
}

test "rolling back splits a group as it was joined, and keeps the joins of earlier turns" {
  var cells = Cells.new(5)
  cells.join(0, 1, List<Declaration<Int>>(), on_conflict: :refuse)
  log = cells.write_all([(3, 7), (4, 7)])
  for position in 2..5 { cells.join(1, position, log, on_conflict: :refuse) }
  expect cells.group(0) == [0, 1, 2, 3, 4] and cells.counts == Counts { groups: 1, free: 0 }
  cells.roll_back(2)
  expect [1, 2, 3, 4].map(position => cells.group(position)) == [[0, 1], [2], [3], [4]]
  expect cells.counts == Counts { groups: 4, free: 2 }
}
