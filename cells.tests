test "a value reaches the whole group, even from the smaller side of a join" {
  var cells = Cells<Int>.new(5)
  expect cells.write(4, 7)
  cells.join(0, 1)
  cells.join(1, 2)
  if each(false, true) { cells.join(2, 4) } else { cells.join(4, 2) }
  expect cells.value(0) == 7 and cells.value(3) is none
  expect cells.counts.free == 1
}

test "groups with values can be joined only if the values are equal" {
  var cells = Cells<Text>.new(3)
  expect cells.write(0, "red") and cells.write(1, "red") and cells.write(2, "blue")
  expect cells.join(0, 2) fails Conflict { a: 0, b: 2 }
  cells.join(0, 1)
  expect cells.root(0) == cells.root(1) and cells.counts.free == 0
  expect cells.write(1, "red") and not cells.write(1, "blue")
}

test "rolling back takes an implied value away again" {
  var cells = Cells<Int>.new(2)
  expect cells.write(0, 7)
  cells.join(0, 1)
  cells.roll_back()
  expect cells.value(0) == 7 and cells.value(1) is none and cells.counts.free == 1
}
