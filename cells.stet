// The array's positions, one by one: which group each is in, and what each group holds.
part proofs/cells

import ./chains { connects, group_of, honors, honors_at, includes, is_implied }
import ./declarations {
  Declaration, are_alike, are_equal, has_consistent_equality, value_at, written,
}
import ./forest { Forest, is_attached, is_root }
import ./logarithm { log2 }
import ./mirror { position_at }
import ./paths { Hop, path, shortened }
import ./rings { Rings }

// A group's root has the turn of the write whose value it shows. A root that has a write is never
// put under one that has none, so no join moves a write, and rolling back doesn't restore any.
pub type Cells {
  forest: Forest,
  pub readonly writes: List<Size?>,
  pub readonly counts: Counts,
  rings: Rings,  // Their merges are the pairs of positions that the forest's joins were made for.
}
  claim is_sound(@forest.roots(), @writes, @counts)
  claim @rings.labels() == @forest.roots()
  claim is_nearly_balanced(@forest.roots(), @forest.skews(), @writes)

// The number of groups, and of those that have no value.
pub data Counts { groups: Size, free: Size }

// Two positions whose groups can't be joined, because they hold different values.
pub data Conflict { a: Int, b: Int }

pub fn Cells.new(size: Size) -> Cells {
  claim result.roots() == range_list(0, size) and result.is_before(0)
  claim every write in result.writes { write is none }

  counts = Counts { groups: size, free: size }
  Cells {
    forest: Forest.new(size),
    writes: List.filled_by(size, _ => none),
    counts,
    rings: Rings.new(size),
  }
}

pub fn Cells.size(self) -> Size { @writes.size }

pub fn Cells.root(self, position: Int) -> Int {
  require 0 <= position < @size()
  claim result == @roots()[position]
  claim Forest.parent.calls.size <= log2(@size()) + 1

  @forest.root(position)
}

// Returns the turn of the write whose value a position shows.
pub fn Cells.write_shown_at(self, position: Int) -> Size? {
  require 0 <= position < @size()

  @writes[@root(position)]
}

pub fn Cells.group(self, position: Int) -> List<Int> {
  require 0 <= position < @size()
  claim result == group_of(@roots(), position)

  @rings.members(position)
}

// Returns a chain between two tied positions, in which no two hops in a row have the same turn.
pub fn Cells.chain(self, from: Int, to: Int) -> List<Hop> {
  shortened(path(@forest, @rings.merges, from, to))
}

// Gives a write's value to a group that has none.
pub fn Cells.write(edit self, root: Int, turn: Size) {
  require 0 <= root < @size()
  proved require @is_before(turn) and is_free_root(@roots(), @writes, root)
  claim @roots() == old @roots() and @is_before(turn + 1)
  claim @writes == (old @writes).with_item_at(root, some(turn))

  proof root_is_counted(@roots(), @writes, root)
  @writes[root] = turn
  @counts.free -= 1
  proof write_is_counted(@roots(), old @writes, @writes, root)
}

// Takes back the write that was made at a turn, which has to be the newest. If the position already
// had a value then, there's nothing to take back.
pub fn Cells.erase(edit self, position: Int, turn: Size) {
  require 0 <= position < @size()

  root = @root(position)
  if @writes[root] != turn { return }
  @writes[root] = none
  @counts.free += 1
}

// Puts two positions in one group, at the turn that follows the log. Their values are only compared
// if the join is checked.
pub fn Cells.join<T: Owned + Equal>(
  edit self,
  first: Int,
  second: Int,
  log: [Declaration<T>],
  is_checked: Bool,
) fails Conflict {
  require 0 <= first < @size(), 0 <= second < @size()
  spec before = old @roots()

  claim @writes == old @writes
  claim if is_checked { keeps_values(before, @roots(), @writes, log) } else { succeeds }
  claim Forest.root.calls.size == 2
  claim if fails Conflict { a, b } {
    @roots() == before
      and a == before[first]
      and b == before[second]
      and @disagree(before, log, a, b)
  } else {
    is_attached(before, @roots(), before[first], before[second])
      or is_attached(before, @roots(), before[second], before[first])
  }

  a = @root(first)
  b = @root(second)
  if a == b { return }

  proof root_is_counted(@roots(), @writes, a)
  proof root_is_counted(@roots(), @writes, b)
  a_is_free = @writes[a] is none
  b_is_free = @writes[b] is none
  if is_checked and @writes[a] is some(x) and @writes[b] is some(y) {
    if value_at(log, x) is some(one)
        and value_at(log, y) is some(other)
        and not are_equal(one, other) {
      fail Conflict { a, b }
    }
  }

  // A position's group gets a value only once, so ignoring the sizes then lengthens its path to the
  // root by at most one link in all.
  if a_is_free == b_is_free {
    @forest.join(a, b, log.size)
  } else if a_is_free {
    @forest.attach(a, b, log.size)
  } else {
    @forest.attach(b, a, log.size)
  }

  if @forest.has_root(b) { @rings.merge(first, second) } else { @rings.merge(second, first) }
  @counts.groups -= 1
  if a_is_free or b_is_free { @counts.free -= 1 }
  proof join_stays_balanced((old self).forest, @forest, @writes, a, b)
  proof join_is_counted(before, @forest.roots(), @writes, a, b)
  proof join_is_counted(before, @forest.roots(), @writes, b, a)
}

// Joins two stretches cell by cell, given the places where they start. If that fails, the cells
// before the conflict stay joined until the caller rolls back.
pub fn Cells.join_stretches<T: Owned + Equal>(
  edit self,
  first: Int,
  second: Int,
  length: Int,
  log: [Declaration<T>],
  is_checked: Bool,
) fails Conflict {
  require 0 <= first <= 2 * @size() - length, 0 <= second <= 2 * @size() - length
  spec before = old @roots()

  claim @writes == old @writes
  claim is_merged(@roots(), before)
  claim if is_checked { keeps_values(before, @roots(), @writes, log) } else { succeeds }
  claim Forest.root.calls.size <= 2 * max(length, 0)
  claim if fails Conflict { a, b } {
    connects(before, first, second, length, a, b) and @disagree(before, log, a, b)
  } else {
    honors(@roots(), first, second, length) and is_implied(before, first, second, length, @roots())
  }

  for offset in 0..length {
    invariant is_merged(@roots(), before) and honors(@roots(), first, second, offset)
    invariant if is_checked { keeps_values(before, @roots(), @writes, log) }
    invariant Forest.root.calls.size <= 2 * offset
    invariant is_implied(before, first, second, length, @roots())

    p = position_at(first + offset, @size())
    q = position_at(second + offset, @size())
    prove connects(before, first, second, length, p, q) by {
      prove every labels: List<Int> {
        if honors(labels, first, second, length) { honors_at(labels, first, second, offset) }
      }
    }

    @join(p, q, log, is_checked)
  }
}

// Takes back the joins that were made at a turn, which has to be the newest.
pub fn Cells.roll_back(edit self, turn: Size) {
  claim @roots() == (old self).roots_before(turn) and @writes == old @writes

  for _ in 0..@forest.journal.size {
    if not @forest.has_join_since(turn) { break }
    child = @forest.undo_join()
    @rings.undo_merge()
    @counts.groups += 1
    if @writes[child] is none { @counts.free += 1 }
  }
}

// The claims are written in terms of these definitions, which are never compiled.

pub spec fn Cells.roots(self) -> [Int] { @forest.roots() }

pub spec fn Cells.roots_before(self, turn: Int) -> [Int] { @forest.roots_before(turn) }

// Every join and every write was made before this turn.
pub spec fn Cells.is_before(self, turn: Int) -> Bool {
  @forest.is_before(turn)
    and every write in @writes { write is none or (write is some(made) and made < turn) }
}

// Groups have only been joined, so none has split, and no position has become a root.
pub spec fn is_merged(after: [Int], before: [Int]) -> Bool {
  includes(after, before) and every p in 0..after.size {
    if after[p] == p { before[p] == p }
  }
}

// Both positions are among these roots, and their values differ.
pub spec fn Cells.disagree<T: Owned + Equal>(
  self,
  roots: [Int],
  log: [Declaration<T>],
  a: Int,
  b: Int,
) -> Bool {
  is_root(roots, a)
    and is_root(roots, b)
    and @writes.get(a) is some(some(x))
    and @writes.get(b) is some(some(y))
    and written(log, x) != written(log, y)
}

// Each position that showed a value still shows one like it, if `==` is consistent.
pub spec fn keeps_values<T: Owned + Equal>(
  before: [Int],
  after: [Int],
  writes: [Size?],
  log: [Declaration<T>],
) -> Bool {
  opaque

  not has_consistent_equality(log) or every p in 0..before.size {
    was = value_shown(before, writes, log, p)
    was is none or are_alike(was, value_shown(after, writes, log, p))
  }
}

pub spec fn value_shown<T: Owned>(
  roots: [Int],
  writes: [Size?],
  log: [Declaration<T>],
  p: Int,
) -> T? {
  written(log, try (try writes.get(try roots.get(p))))
}

spec fn is_sound(roots: [Int], writes: [Size?], counts: Counts) -> Bool {
  roots.size == writes.size
    and (every p in 0..roots.size { is_root(roots, roots[p]) })
    and has_writes_at_roots(roots, writes)
    and counts.groups == root_count(roots)
    and counts.free == free_root_count(roots, writes)
}

// If any position in a group has a write, its root has one too.
spec fn has_writes_at_roots(roots: [Int], writes: [Size?]) -> Bool {
  opaque

  require roots.size == writes.size, every p in 0..roots.size { is_root(roots, roots[p]) }

  every p in 0..roots.size { writes[p] is none or writes[roots[p]] is not none }
}

// A position's path has at most one link more than in a balanced tree, and none until it has a
// value.
spec fn is_nearly_balanced(roots: [Int], skews: [Int], writes: [Size?]) -> Bool {
  opaque

  every p in 0..roots.size {
    (skews.get(p) else 0) <= Int(writes.get(roots[p]) is some(some(_)))
  }
}

spec fn root_count(roots: [Int]) -> Int { range_list(0, roots.size).count(p => is_root(roots, p)) }

spec fn free_root_count(roots: [Int], writes: [Size?]) -> Int {
  range_list(0, roots.size).count(p => is_free_root(roots, writes, p))
}

spec fn is_free_root(roots: [Int], writes: [Size?], p: Int) -> Bool {
  is_root(roots, p) and p < writes.size and writes[p] is none
}
