// Writes a fragment, by checking all of its values and then setting them one at a time.
part of equated

import ./equality { are_alike, are_equal, differ }
import ./forest { Forest }

// Writes a fragment's values to the positions from `start` on, each as `set` does. A cell that's
// none is a hole, and writes nothing. If any value is refused, none is written.
pub fn EquatedArray.set_fragment(edit self, start: Int, take fragment: List<T?>) fails Refusal {
  spec before = old self
  spec given = old fragment
  claim (fails :out_of_range) == not (0 <= start and start + given.size <= @size())
  claim never fails :conflict(_, _)
  claim if fails :already_known(named) { before.refuses_at(start, given, named - start) }
  claim terminates
  claim @grouping() == old @grouping()
  claim if succeeds {
    before.accepts(start, given)
      and @is_filled_from(before, start, given)
      and @declares_each(before, start, given)
  } else {
    identical(self, before)
  }

  claim if before.shows_every_write() { @shows_every_write() }
  claim Forest.root.calls.size <= 3 * given.size

  if not @has_stretch(start, fragment.size) { fail :out_of_range }
  if @first_mismatch(start, fragment) is some(offset) { fail :already_known(start + offset) }
  if @first_contradiction(start, fragment) is some(offset) { fail :already_known(start + offset) }

  // After those checks, `set` refuses none of these.
  for offset, cell in take fragment {
    invariant @grouping() == old @grouping()
    invariant @is_filled_from(before, start, given[..offset])
    invariant @declares_each(before, start, given[..offset])
    invariant if before.shows_every_write() { @shows_every_write() }
    invariant Forest.root.calls.size <= 2 * given.size + offset

    if take cell is some(value) { @set(start + offset, value) }
  }
}

// Returns the offset of the first value that differs from the one that its position shows.
fn EquatedArray.first_mismatch(self, start: Int, fragment: [T?]) -> Int? {
  require 0 <= start <= @size() - fragment.size
  claim every offset in 0..(result else fragment.size) { not @is_mismatch(start, fragment, offset) }
  claim if result is some(offset) { @is_mismatch(start, fragment, offset) }
  claim Forest.root.calls.size <= fragment.size

  for offset, cell in fragment {
    invariant every earlier in 0..offset { not @is_mismatch(start, fragment, earlier) }
    invariant Forest.root.calls.size <= offset

    some(value) = cell else continue
    if @value(start + offset) is some(known) and not are_equal(known, value) { return offset }
  }

  none
}

// Returns the offset of the first value that differs from the one that the fragment itself would
// have given its group by then.
fn EquatedArray.first_contradiction(self, start: Int, fragment: [T?]) -> Int? {
  require 0 <= start <= @size() - fragment.size
  claim every offset in 0..(result else fragment.size) {
    not @is_contradiction(start, fragment, offset)
  }

  claim if result is some(offset) { @is_contradiction(start, fragment, offset) }
  claim Forest.root.calls.size <= fragment.size

  // For the root of each free group, the offset of the value that would fill it.
  var fillers = Map<Int, Int>()
  for offset, cell in fragment {
    invariant every earlier in 0..offset { not @is_contradiction(start, fragment, earlier) }
    invariant every root, filler in fillers {
      0 <= filler < offset
        and @grouping()[start + filler] == root
        and @fills(start, fragment, filler)
    }

    invariant every earlier in 0..offset {
      if fragment[earlier] is not none and @known(start + earlier) is none {
        fillers.has(@grouping()[start + earlier])
      }
    }

    invariant Forest.root.calls.size <= offset

    some(value) = cell else continue
    root = @cells.root(start + offset)
    if @cells.writes[root] is not none { continue }
    if fillers.get(root) is some(filler) {
      if fragment[filler] is some(earlier) and not are_equal(earlier, value) { return offset }
    } else {
      fillers[root] = offset
    }
  }

  none
}

// The claims are written in terms of these definitions, which are never compiled.

// The cell is a value, and its position shows a different one.
pub spec fn EquatedArray.is_mismatch(self, start: Int, fragment: [T?], offset: Int) -> Bool {
  fragment.get(offset) is some(some(value))
    and @known(start + offset) is some(known)
    and differ(known, value)
}

// The cell is the fragment's first value in a group that has none.
pub spec fn EquatedArray.fills(self, start: Int, fragment: [T?], offset: Int) -> Bool {
  fragment.get(offset) is some(some(_))
    and @known(start + offset) is none
    and every earlier in 0..offset {
      fragment[earlier] is none
        or @grouping().get(start + earlier) != @grouping().get(start + offset)
    }
}

// The cell is a value, and an earlier one that's different would fill its group.
pub spec fn EquatedArray.is_contradiction(self, start: Int, fragment: [T?], offset: Int) -> Bool {
  fragment.get(offset) is some(some(value)) and any earlier in 0..offset {
    @fills(start, fragment, earlier)
      and @grouping().get(start + earlier) == @grouping().get(start + offset)
      and fragment[earlier] is some(other)
      and differ(other, value)
  }
}

pub spec fn EquatedArray.accepts(self, start: Int, fragment: [T?]) -> Bool {
  every offset in 0..fragment.size {
    not @is_mismatch(start, fragment, offset) and not @is_contradiction(start, fragment, offset)
  }
}

// This is the first mismatch, or if there are none, the first contradiction.
pub spec fn EquatedArray.refuses_at(self, start: Int, fragment: [T?], offset: Int) -> Bool {
  if @is_mismatch(start, fragment, offset) {
    every earlier in 0..offset { not @is_mismatch(start, fragment, earlier) }
  } else {
    (every other in 0..fragment.size { not @is_mismatch(start, fragment, other) })
      and @is_contradiction(start, fragment, offset)
      and every earlier in 0..offset { not @is_contradiction(start, fragment, earlier) }
  }
}

// Each of the fragment's values shows at its position, or an equal one does. No value was lost or
// changed, and any that's new is the one that filled its group.
pub spec fn EquatedArray.is_filled_from(
  self,
  before: EquatedArray<T>,
  start: Int,
  fragment: [T?],
) -> Bool {
  (every offset, cell in fragment { cell is none or are_alike(@known(start + offset), cell) })
    and every p in 0..@size() {
      identical(@known(p), before.known(p)) or any offset in 0..fragment.size {
        before.fills(start, fragment, offset)
          and before.grouping().get(start + offset) == before.grouping().get(p)
          and identical(@known(p), fragment[offset])
      }
    }
}

// A write of each value was added to those that stood, in order, with the next numbers.
pub spec fn EquatedArray.declares_each(
  self,
  before: EquatedArray<T>,
  start: Int,
  fragment: [T?],
) -> Bool {
  total = fragment.count(cell => cell is not none)
  before.log.is_prefix_of(@log)
    and @log.size == before.log.size + total
    and @last_number == min(before.last_number + total, max_number)
    and every offset, cell in fragment {
      rank = fragment[..offset].count(earlier => earlier is not none)
      cell is none
        or (@log.get(before.log.size + rank) is some(write)
          and write.number == min(before.last_number + rank + 1, max_number)
          and write.statement is :set(position, value)
          and position == start + offset
          and identical(some(value), cell))
    }
}
