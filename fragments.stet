// Writes a fragment, by checking all of its values and then setting them one at a time.
part of equated

// Writes a fragment's values to the positions from `start` on, each as `set` does. A cell that's
// none is a hole, and writes nothing. If any value is refused, none is written.
pub fn EquatedArray.set_fragment(edit self, start: Int, take fragment: List<T?>) fails Refusal {
  if not @has_stretch(start, fragment.size) { fail :out_of_range }
  if @first_mismatch(start, fragment) is some(offset) { fail :already_known(start + offset) }
  if @first_contradiction(start, fragment) is some(offset) { fail :already_known(start + offset) }
  for offset, cell in take fragment {
    if take cell is some(value) { @set(start + offset, value) }
  }
}

// Returns the offset of the first value that differs from the one that its position shows.
fn EquatedArray.first_mismatch(self, start: Int, fragment: [T?]) -> Int? {
  require 0 <= start <= @size() - fragment.size

  for offset, cell in fragment {
    some(value) = cell else continue
    if @value(start + offset) is some(known) and not are_equal(known, value) { return offset }
  }

  none
}

// Returns the offset of the first value that differs from the one that the fragment itself would
// have given its group by then.
fn EquatedArray.first_contradiction(self, start: Int, fragment: [T?]) -> Int? {
  require 0 <= start <= @size() - fragment.size

  // For the root of each free group, the offset of the value that would fill it.
  var fillers = Map<Int, Int>()
  for offset, cell in fragment {
    some(value) = cell else continue
    root = @cells.root(start + offset)
    if @cells.writes[root] is not none { continue }
    if fillers.get(root) is some(filler) {
      if fragment[filler] is some(earlier) and not are_equal(earlier, value) { return offset }
    } else {
      fillers[root] = offset
    }
  }

  none
}
