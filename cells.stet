// The array's positions, one by one: which group each is in, and what each group holds.
part proofs/cells

import ./chains { connects, group_of, honors, honors_at, includes, is_implied }
import ./forest { Forest, is_attached, is_root }
import ./logarithm { log2 }
import ./mirror { position_at }
import ./rings { Rings }

// A group's value is kept at its root. A root that has a value is never put under one that has
// none, so no join moves a value, and rolling back doesn't have to restore any.
pub type Cells<T: Owned + Equal> {
  forest: Forest,
  pub readonly values: List<T?>,
  pub readonly counts: Counts,
  committed_counts: Counts,
  rings: Rings,  // These only follow the joins that have been committed.
}
  claim is_sound(@forest.roots(), @values, @counts)
  claim is_sound(@forest.committed_roots(), @values, @committed_counts)
  claim @rings.labels() == @forest.committed_roots()
  claim is_nearly_balanced(@forest.roots(), @forest.skews(), @values)
  claim is_nearly_balanced(@forest.committed_roots(), @forest.committed_skews(), @values)

// The number of groups, and of those that have no value.
pub data Counts { groups: Size, free: Size }

// Two positions whose groups can't be joined, because they hold different values.
pub data Conflict { a: Int, b: Int }

pub fn Cells.new(size: Size) -> Cells<T> {
  claim result.roots() == range_list(0, size) and result.is_committed()
  claim every value in result.values { value is none }

  counts = Counts { groups: size, free: size }
  Cells {
    forest: Forest.new(size),
    values: List.filled_by(size, _ => none),
    counts,
    committed_counts: counts,
    rings: Rings.new(size),
  }
}

pub fn Cells.size(self) -> Size { @values.size }

pub fn Cells.root(self, position: Int) -> Int {
  require 0 <= position < @size()
  claim result == @roots()[position]
  claim Forest.parent.calls.size <= log2(@size()) + 1

  @forest.root(position)
}

pub fn Cells.value(self, position: Int) -> read T? {
  require 0 <= position < @size()

  try @values[@root(position)]
}

pub fn Cells.group(self, position: Int) -> List<Int> {
  require 0 <= position < @size()
  claim result == group_of(@committed_roots(), position)

  @rings.members(position)
}

// Gives a position's group a value, or returns false if it already has a different one. A write
// can't be rolled back, so every join has to have been committed.
pub fn Cells.write(edit self, position: Int, take value: T) -> Bool {
  require 0 <= position < @size()
  proved require @is_committed()
  spec root = (old self).roots()[position]

  claim result == ((old @values)[root] is none or (old @values)[root] == old value)
  claim @roots() == old @roots() and @is_committed()
  claim if (old @values)[root] is none {
    identical(@values, (old @values).with_item_at(root, some(old value)))
  } else {
    identical(self, old self)
  }

  holder = @root(position)
  if @values[holder] is some(known) { return known == value }
  proof root_is_counted(@roots(), @values, holder)
  @values[holder] = value
  @counts.free -= 1
  @committed_counts = @counts
  proof write_is_counted(@roots(), old @values, @values, holder)

  // Without this, an importer's release needs a long search.
  proof write_keeps_values(@roots(), old @values, @values, holder)
  true
}

// Puts two positions in one group.
pub fn Cells.join(edit self, first: Int, second: Int) fails Conflict {
  require 0 <= first < @size(), 0 <= second < @size()
  spec before = old @roots()

  claim identical(@values, old @values) and @committed_roots() == old @committed_roots()
  claim Forest.root.calls.size == 2
  claim if fails Conflict { a, b } {
    @roots() == before and a == before[first] and b == before[second] and @disagree(before, a, b)
  } else {
    is_attached(before, @roots(), before[first], before[second])
      or is_attached(before, @roots(), before[second], before[first])
  }

  a = @root(first)
  b = @root(second)
  if a == b { return }

  proof root_is_counted(@roots(), @values, a)
  proof root_is_counted(@roots(), @values, b)
  a_is_free = @values[a] is none
  b_is_free = @values[b] is none
  if not a_is_free and not b_is_free and not are_equal(@values[a], @values[b]) {
    fail Conflict { a, b }
  }

  // A position's group gets a value only once, so ignoring the sizes then lengthens its path to the
  // root by at most one link in all.
  if a_is_free == b_is_free {
    @forest.join(a, b)
  } else if a_is_free {
    @forest.attach(a, b)
  } else {
    @forest.attach(b, a)
  }

  @counts.groups -= 1
  if a_is_free or b_is_free { @counts.free -= 1 }
  proof join_stays_balanced((old self).forest, @forest, @values, a, b)
  proof join_keeps_values(before, @forest.roots(), @values, a, b)
  proof join_is_counted(before, @forest.roots(), @values, a, b)
  proof join_is_counted(before, @forest.roots(), @values, b, a)
}

// Joins two stretches cell by cell, given the places where they start. If that fails, the cells
// before the conflict stay joined until the caller rolls back.
pub fn Cells.join_stretches(edit self, first: Int, second: Int, length: Int) fails Conflict {
  require 0 <= first <= 2 * @size() - length, 0 <= second <= 2 * @size() - length
  spec before = old @roots()

  claim identical(@values, old @values) and @committed_roots() == old @committed_roots()
  claim is_merged(@roots(), before)
  claim Forest.root.calls.size <= 2 * max(length, 0)
  claim if fails Conflict { a, b } {
    connects(before, first, second, length, a, b) and @disagree(before, a, b)
  } else {
    honors(@roots(), first, second, length) and is_implied(before, first, second, length, @roots())
  }

  for offset in 0..length {
    invariant is_merged(@roots(), before) and honors(@roots(), first, second, offset)
    invariant Forest.root.calls.size <= 2 * offset
    invariant is_implied(before, first, second, length, @roots())

    p = position_at(first + offset, @size())
    q = position_at(second + offset, @size())
    prove connects(before, first, second, length, p, q) by {
      prove every labels: List<Int> {
        if honors(labels, first, second, length) { honors_at(labels, first, second, offset) }
      }
    }

    @join(p, q)
  }
}

// Keeps the joins that were made since the last commit.
pub fn Cells.commit(edit self) {
  claim @roots() == old @roots() and @is_committed() and identical(@values, old @values)

  for index in 0..@forest.new_join_count() {
    invariant @rings.labels() == @forest.roots_after(index)

    (child, parent) = @forest.new_join(index)
    @rings.merge(child, parent)
  }

  @forest.commit()
  @committed_counts = @counts
}

// Takes back the joins that were made since the last commit.
pub fn Cells.roll_back(edit self) {
  claim @roots() == old @committed_roots() and @is_committed() and identical(@values, old @values)

  @forest.roll_back()
  @counts = @committed_counts
}

// A user's `==` may panic. A claim can ask whether this call returns, and can't ask that of `==`.
fn are_equal<T: Owned + Equal>(a: T?, b: T?) -> Bool {
  claim result == (a == b)

  a == b
}

// The claims are written in terms of these definitions, which are never compiled.

pub spec fn Cells.roots(self) -> [Int] { @forest.roots() }

pub spec fn Cells.committed_roots(self) -> [Int] { @forest.committed_roots() }

pub spec fn Cells.is_committed(self) -> Bool { @forest.is_committed() }

// Groups have only been joined, so none has split, and no position has become a root.
pub spec fn is_merged(after: [Int], before: [Int]) -> Bool {
  includes(after, before) and every p in 0..after.size {
    if after[p] == p { before[p] == p }
  }
}

// Both positions are among these roots, and their values differ.
pub spec fn Cells.disagree(self, roots: [Int], a: Int, b: Int) -> Bool {
  is_root(roots, a)
    and is_root(roots, b)
    and @values.get(a) is some(some(x))
    and @values.get(b) is some(some(y))
    and x != y
}

// The values are identical or equal. It takes both words, since a NaN isn't equal to itself, and
// 0.0 and -0.0 aren't identical.
pub spec fn are_alike<T: Owned + Equal>(a: T?, b: T?) -> Bool {
  identical(a, b) or (are_equal(a, b) returns _ and are_equal(a, b))
}

// Whether two of these values are always alike when a third is like them both. That's so for the
// built-in `==`, but not for one that means "close enough". An importer has to prove the claims
// below Cells for its own type, so they mustn't assume anything about `==`.
pub spec fn has_consistent_equality<T: Owned + Equal>(values: [T?]) -> Bool {
  every a in values {
    every b in values {
      every c in values {
        if a is not none and are_alike(a, b) and are_alike(a, c) { are_alike(b, c) }
      }
    }
  }
}

spec fn is_sound<T: Owned + Equal>(roots: [Int], values: [T?], counts: Counts) -> Bool {
  roots.size == values.size
    and (every p in 0..roots.size { is_root(roots, roots[p]) })
    and has_values_at_roots(roots, values)
    and counts.groups == root_count(roots)
    and counts.free == free_root_count(roots, values)
}

// A value that's stored anywhere in a group is at its root too.
spec fn has_values_at_roots<T: Owned + Equal>(roots: [Int], values: [T?]) -> Bool {
  opaque

  require roots.size == values.size, every p in 0..roots.size { is_root(roots, roots[p]) }

  is_consistent = has_consistent_equality(values)
  every p in 0..roots.size {
    values[p] is none
      or (values[roots[p]] is not none
        and (not is_consistent or are_alike(values[p], values[roots[p]])))
  }
}

// A position's path has at most one link more than in a balanced tree, and none until it has a
// value.
spec fn is_nearly_balanced<T: Owned + Equal>(roots: [Int], skews: [Int], values: [T?]) -> Bool {
  opaque

  every p in 0..roots.size {
    (skews.get(p) else 0) <= Int(values.get(roots[p]) is some(some(_)))
  }
}

spec fn root_count(roots: [Int]) -> Int { range_list(0, roots.size).count(p => is_root(roots, p)) }

spec fn free_root_count<T: Owned + Equal>(roots: [Int], values: [T?]) -> Int {
  range_list(0, roots.size).count(p => is_free_root(roots, values, p))
}

spec fn is_free_root<T: Owned + Equal>(roots: [Int], values: [T?], p: Int) -> Bool {
  is_root(roots, p) and p < values.size and values[p] is none
}
