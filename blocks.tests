// Counts the cells that a tie visits, by giving it new ones, where each visit makes a join. Real
// callers can't do that, since they have to prove that the blocks agree with the cells.
fn Blocks.visits(edit self, place: Int, facing: Int, length: Int) -> Int {
  var cells = Cells.new(4000)
  @tie(edit cells, place, facing, length, List<Declaration<Int>>(), on_conflict: :refuse)
  4000 - cells.counts.free
}

test "a tie that's declared again visits no cells, whichever stretch is named first" {
  var blocks = Blocks.new()
  length = each(8, 100, 512, 1000)
  expect blocks.visits(0, 2000, length) == length
  expect blocks.visits(0, 2000, length) == 0
  expect blocks.visits(2000, 0, length) == 0
}

test "a tie that follows from a chain of others visits no cells" {
  var blocks = Blocks.new()
  expect blocks.visits(0, 1000, 1000) == 1000
  expect blocks.visits(1000, 8000 - 3000, 1000) == 1000
  expect blocks.visits(0, 8000 - 3000, 1000) == 0
}

test "a tie that extends another visits only the new cells" {
  var blocks = Blocks.new()
  expect blocks.visits(0, 2000, 512) == 512
  expect blocks.visits(0, 2000, 1024) == 512
}

test "only the levels that a tie needs are made" {
  var blocks = Blocks.new()
  expect blocks.visits(0, 2000, 7) == 7 and blocks.levels.is_empty()
  expect blocks.visits(0, 2000, 511) == 511
  expect blocks.levels.map(level => level.width) == [8, 64]
}
