// The array's positions, one by one: which group each is in, and what each group holds.

// The same line in equated.stet covers this module too, but without this one `stet add` warns users
// of three guards here (test/importer.sh).
must not panic

part proofs/cells

import ./declarations { Declaration, value_at, written }
import ./equality { are_alike, are_equal, differ, has_consistent_equality, likeness_spreads }
import ./forest { Forest, is_attached, is_root, join_attaches, past_is_kept, trees_grow }
import ./groupings { connects, connects_alone, group_of, honors, honors_at, includes, is_implied }
import ./logarithm { log2 }
import ./mirror { position_at }
import ./paths { Hop, Joined, is_implied_by, is_path, joins_of, path, shortened, spans }
import ./rings { Rings }

// A group's root has the turn of the write whose value it shows. A root that has a write is never
// put under one that has none, so no join moves a write, and rolling back doesn't restore any.
pub type Cells {
  pub readonly forest: Forest,
  pub readonly writes: List<Size?>,
  pub readonly counts: Counts,
  rings: Rings,  // Their merges are the pairs of positions that the forest's joins were made for.
}
  claim is_sound(@forest.roots(), @writes, @counts)
  claim @rings.labels() == @forest.roots() and are_in_step(@rings, @forest)
  claim is_nearly_balanced(@forest.roots(), @forest.skews(), @writes)
  claim has_settled_past(@forest, @writes)

// The number of groups, and of those that have no value.
pub data Counts { groups: Size, free: Size }

// Two positions whose groups can't be joined, because they hold different values.
pub data Conflict { a: Int, b: Int }

// What a tie or a write does if it would give one group two different values.
pub type OnConflict =
  // It fails. Every call that a user makes does this.
  | refuse
  // It compares no values, and so goes ahead. A withdrawal makes the other declarations again in
  // this way, so that they all stay even if the user's `==` is inconsistent. And `why_refused`
  // finishes a refused tie on a copy, to find the chain between the two values.
  | ignore

pub fn Cells.new(size: Size) -> Cells {
  claim result.roots() == range_list(0, size) and result.is_before(0)
  claim every write in result.writes { write is none }

  counts = Counts { groups: size, free: size }
  Cells {
    forest: Forest.new(size),
    writes: List.filled_by(size, _ => none),
    counts,
    rings: Rings.new(size),
  }
}

pub fn Cells.size(self) -> Size { @writes.size }

pub fn Cells.root(self, position: Int) -> Int {
  require 0 <= position < @size()
  claim result == @roots()[position]
  claim Forest.parent.calls.size <= log2(@size()) + 1

  @forest.root(position)
}

// Returns the turn of the write whose value a position shows.
pub fn Cells.write_shown_at(self, position: Int) -> Size? {
  require 0 <= position < @size()

  @writes[@root(position)]
}

pub fn Cells.group(self, position: Int) -> List<Int> {
  require 0 <= position < @size()
  claim result == group_of(@roots(), position)

  @rings.members(position)
}

// Returns a chain between two tied positions, in which no two hops in a row have the same turn.
pub fn Cells.chain(self, from: Int, to: Int) -> List<Hop> {
  proved require @has_together(from, to)
  claim is_path(result, from, to) and every hop in result { is_implied_by(@joins(), hop) }
  claim every i in 1..result.size { result[i - 1].turn != result[i].turn }

  shortened(path(@forest, @rings.merges, from, to), proof_only(@joins()))
}

// Gives a write's value to a group that has none.
pub fn Cells.write(edit self, root: Int, turn: Size) {
  require 0 <= root < @size()
  proved require @is_before(turn) and is_free_root(@roots(), @writes, root)
  claim @has_joins_of(old self) and @is_before(turn + 1)
  claim @writes == (old @writes).with_item_at(root, some(turn))

  @writes[root] = turn
  @counts.free -= 1
  proof write_is_counted(@roots(), old @writes, @writes, root)
  proof write_is_settled(@forest, old @writes, @writes, root)
}

// Takes back the write that was made at a turn, which has to be the newest. If the position already
// had a value then, there's nothing to take back.
pub fn Cells.erase(edit self, position: Int, turn: Size) {
  require 0 <= position < @size()
  proved require @forest.is_before(turn)
  spec group_root = (old self).roots()[position]

  claim @has_joins_of(old self)
  claim @writes
    == if (old @writes)[group_root] == turn {
      (old @writes).with_item_at(group_root, none)
    } else {
      old @writes
    }

  root = @root(position)
  if @writes[root] != turn { return }
  @writes[root] = none
  proof write_is_counted(@roots(), @writes, old @writes, root)
  @counts.free += 1
  proof present_is_settled(@forest, @writes)
}

// Puts two positions in one group, at the turn that follows the log.
pub fn Cells.join<T: Owned + Equal>(
  edit self,
  first: Int,
  second: Int,
  log: [Declaration<T>],
  on_conflict: OnConflict,
) fails Conflict {
  require 0 <= first < @size(), 0 <= second < @size()
  proved require @is_within(log.size) and are_logged(@writes, log)
  spec before = old @roots()

  claim @writes == old @writes
    and @is_within(log.size)
    and @adds_pair(old self, log.size, first, second)
  claim if on_conflict is :refuse { keeps_values(before, @roots(), @writes, log) } else { succeeds }
  claim Forest.root.calls.size == 2
  claim if fails Conflict { a, b } {
    @roots() == before
      and a == before[first]
      and b == before[second]
      and @disagree(before, log, a, b)
  } else {
    is_attached(before, @roots(), before[first], before[second])
      or is_attached(before, @roots(), before[second], before[first])
  }

  a = @root(first)
  b = @root(second)
  proof values_stay(before, @writes, log)
  proof nothing_is_added(self, log.size, first, second)
  if a == b { return }

  if on_conflict is :refuse and @writes[a] is some(x) and @writes[b] is some(y) {
    if value_at(log, x) is some(one)
        and value_at(log, y) is some(other)
        and not are_equal(one, other) {
      fail Conflict { a, b }
    }
  }

  @unite(a, b, first, second, log.size)
  proof if on_conflict is :refuse { join_keeps_values(before, @roots(), @writes, log, a, b) }
}

// Joins the groups of two positions, whose roots are a and b.
fn Cells.unite(edit self, a: Int, b: Int, first: Int, second: Int, turn: Size) {
  require 0 <= first < @size(), 0 <= second < @size(), 0 <= a < @size(), 0 <= b < @size()
  proved require @is_within(turn) and a == @roots()[first] and b == @roots()[second] and a != b
  spec before = old @roots()

  claim @writes == old @writes and @is_within(turn) and @adds_pair(old self, turn, first, second)
  claim keeps_a_write(before, @roots(), @writes, a, b)
    or keeps_a_write(before, @roots(), @writes, b, a)

  proof root_is_counted(@roots(), @writes, a)
  proof root_is_counted(@roots(), @writes, b)
  a_is_free = @writes[a] is none
  b_is_free = @writes[b] is none

  // A position's group gets a value only once, so ignoring the sizes then lengthens its path to the
  // root by at most one link in all.
  if a_is_free == b_is_free {
    @forest.join(a, b, turn)
  } else if a_is_free {
    @forest.attach(a, b, turn)
  } else {
    @forest.attach(b, a, turn)
  }

  (child_side, parent_side) = if @forest.has_root(b) { (first, second) } else { (second, first) }
  @rings.merge(child_side, parent_side)
  @counts.groups -= 1
  if a_is_free or b_is_free { @counts.free -= 1 }
  proof join_is_in_step(
    (old self).rings,
    (old self).forest,
    @rings,
    @forest,
    turn,
    child_side,
    parent_side,
  )
  proof join_stays_balanced((old self).forest, @forest, @writes, a, b)
  proof join_is_settled(
    (old self).forest,
    @forest,
    @writes,
    turn,
    before[child_side],
    before[parent_side],
  )
  proof present_is_settled(@forest, @writes)
  proof join_is_counted(before, @forest.roots(), @writes, a, b)
  proof join_is_counted(before, @forest.roots(), @writes, b, a)
}

// Joins two stretches cell by cell, given the places where they start. If that fails, the cells
// before the conflict stay joined until the caller rolls back.
pub fn Cells.join_stretches<T: Owned + Equal>(
  edit self,
  place: Int,
  facing: Int,
  length: Int,
  log: [Declaration<T>],
  on_conflict: OnConflict,
) fails Conflict {
  require 0 <= place <= 2 * @size() - length, 0 <= facing <= 2 * @size() - length
  proved require @is_within(log.size) and are_logged(@writes, log)
  spec before = old @roots()

  claim @writes == old @writes and @is_within(log.size)
  claim @adds_part_of(old self, log.size, place, facing, length)
  claim is_merged(@roots(), before)
  claim if on_conflict is :refuse {
    fails or keeps_values(before, @roots(), @writes, log)
  } else {
    succeeds
  }

  claim Forest.root.calls.size <= 2 * max(length, 0)
  claim if fails Conflict { a, b } {
    connects(before, place, facing, length, a, b) and @disagree(before, log, a, b)
  } else {
    honors(@roots(), place, facing, length) and is_implied(before, place, facing, length, @roots())
  }

  for offset in 0..length {
    invariant is_merged(@roots(), before) and honors(@roots(), place, facing, offset)

    // So far nothing is tied that the tie doesn't imply.
    invariant is_implied(before, place, facing, length, @roots())
    invariant Forest.root.calls.size <= 2 * offset

    p = position_at(place + offset, @size())
    q = position_at(facing + offset, @size())
    prove connects(before, place, facing, length, p, q) by {
      prove every labels: List<Int> {
        if honors(labels, place, facing, length) { honors_at(labels, place, facing, offset) }
      }
    }

    spec start = @roots()
    proof pair_is_part(old self, self, log.size, place, facing, length, offset, p, q)
    @join(p, q, log, on_conflict)
    proof join_merges(before, start, @roots(), start[p], start[q])
    proof if on_conflict is :refuse { values_are_still_kept(before, start, @roots(), @writes, log) }
  }
}

// Takes back the joins that were made at a turn, which has to be the newest.
pub fn Cells.roll_back(edit self, turn: Size) {
  proved require @forest.is_before(turn + 1)
  claim (old self).grew_from(self, turn) and @forest.is_before(turn)

  for undone in 0..@forest.journal.size {
    invariant @forest.journal.size == old @forest.journal.size - undone

    if not @forest.has_join_since(turn) { break }
    @undo_join()
  }
}

fn Cells.undo_join(edit self) {
  proved require not @forest.journal.is_empty()
  spec last = old @forest.journal.size - 1

  claim (old self).grew_from(self, (old @forest.journal)[last].turn)
    and @forest.journal.size == last

  proof join_attaches(@forest, last)
  child = @forest.undo_join()
  @rings.undo_merge()
  proof earlier_is_in_step(
    (old self).rings,
    (old self).forest,
    @rings,
    @forest,
    (old @forest.journal)[last].turn,
  )
  proof earlier_is_settled((old self).forest, @forest, @writes, (old @forest.journal)[last].turn)
  proof present_is_settled(@forest, @writes)
  proof join_is_counted(@forest.roots(), old @roots(), @writes, child, (old @roots())[child])
  @counts.groups += 1
  if @writes[child] is none { @counts.free += 1 }
}

// The claims are written in terms of these definitions, which are never compiled.

pub spec fn Cells.roots(self) -> [Int] { @forest.roots() }

pub spec fn Cells.has_together(self, a: Int, b: Int) -> Bool {
  0 <= a < @roots().size and @roots().get(a) == @roots().get(b)
}

pub spec fn Cells.roots_before(self, turn: Int) -> [Int] { @forest.roots_before(turn) }

// Every join and every write was made before this turn.
pub spec fn Cells.is_before(self, turn: Int) -> Bool {
  @forest.is_before(turn)
    and every write in @writes { write is none or (write is some(made) and made < turn) }
}

// The same, but for any joins of this turn.
pub spec fn Cells.is_within(self, turn: Int) -> Bool {
  @forest.is_before(turn + 1)
    and every write in @writes { write is none or (write is some(made) and made < turn) }
}

// The pair of positions that each join was made for, and its turn.
pub spec fn Cells.joins(self) -> [Joined] { joins_of(@forest.journal, @rings.merges) }

pub spec fn Cells.has_joins_of(self, other: Cells) -> Bool {
  identical(@forest, other.forest) and @rings.merges == other.rings.merges
}

// These cells are the earlier ones, with any joins that were added to them at one turn.
pub spec fn Cells.grew_from(self, earlier: Cells, turn: Int) -> Bool {
  @forest.grew_from(earlier.forest, turn)
    and earlier.rings.merges.is_prefix_of(@rings.merges)
    and @writes == earlier.writes
}

// Any that were added are for this pair.
pub spec fn Cells.adds_pair(self, earlier: Cells, turn: Int, a: Int, b: Int) -> Bool {
  opaque

  @grew_from(earlier, turn) and every i in earlier.rings.merges.size..@rings.merges.size {
    @rings.merges[i] == (a, b) or @rings.merges[i] == (b, a)
  }
}

// Any that were added are for pairs that this tie connects.
pub spec fn Cells.adds_part_of(
  self,
  earlier: Cells,
  turn: Int,
  place: Int,
  facing: Int,
  length: Int,
) -> Bool {
  opaque

  @grew_from(earlier, turn) and every i in earlier.rings.merges.size..@rings.merges.size {
    connects_alone(@size(), place, facing, length, @rings.merges[i].0, @rings.merges[i].1)
  }
}

// Groups have only been joined, so none has split, and no position has become a root.
pub spec fn is_merged(after: [Int], before: [Int]) -> Bool {
  includes(after, before) and every p in 0..after.size {
    if after[p] == p { before[p] == p }
  }
}

// Both positions are among these roots, and their values differ.
pub spec fn Cells.disagree<T: Owned + Equal>(
  self,
  roots: [Int],
  log: [Declaration<T>],
  a: Int,
  b: Int,
) -> Bool {
  is_root(roots, a)
    and is_root(roots, b)
    and a != b
    and @writes.get(a) is some(some(x))
    and @writes.get(b) is some(some(y))
    and written(log, x) is some(one)
    and written(log, y) is some(other)
    and differ(one, other)
}

// Each position that showed a value still shows one like it, if `==` is consistent.
pub spec fn keeps_values<T: Owned + Equal>(
  before: [Int],
  after: [Int],
  writes: [Size?],
  log: [Declaration<T>],
) -> Bool {
  opaque

  not has_consistent_equality(log) or every p in 0..before.size {
    was = value_shown(before, writes, log, p)
    was is none or are_alike(was, value_shown(after, writes, log, p))
  }
}

pub spec fn value_shown<T: Owned>(
  roots: [Int],
  writes: [Size?],
  log: [Declaration<T>],
  p: Int,
) -> T? {
  written(log, write_shown(roots, writes, p))
}

pub spec fn write_shown(roots: [Int], writes: [Size?], p: Int) -> Size? {
  try writes.get(try roots.get(p))
}

// Each of these turns is a write in the log.
pub spec fn are_logged<T: Owned>(writes: [Size?], log: [Declaration<T>]) -> Bool {
  every write in writes { write is none or written(log, write) is not none }
}

spec fn is_sound(roots: [Int], writes: [Size?], counts: Counts) -> Bool {
  roots.size == writes.size
    and (every p in 0..roots.size { is_root(roots, roots[p]) })
    and has_writes_at_roots(roots, writes)
    and counts.groups == root_count(roots)
    and counts.free == free_root_count(roots, writes)
}

// If any position in a group has a write, its root has one too.
spec fn has_writes_at_roots(roots: [Int], writes: [Size?]) -> Bool {
  opaque

  require roots.size == writes.size, every p in 0..roots.size { is_root(roots, roots[p]) }

  every p in 0..roots.size { writes[p] is none or writes[roots[p]] is not none }
}

// A position's path has at most one link more than in a balanced tree, and none until it has a
// value.
spec fn is_nearly_balanced(roots: [Int], skews: [Int], writes: [Size?]) -> Bool {
  opaque

  every p in 0..roots.size {
    (skews.get(p) else 0) <= Int(writes.get(roots[p]) is some(some(_)))
  }
}

// One root went under another, which has a write if the first does.
spec fn keeps_a_write(
  before: [Int],
  after: [Int],
  writes: [Size?],
  child: Int,
  parent: Int,
) -> Bool {
  is_attached(before, after, child, parent)
    and (writes.get(child) is some(none) or writes.get(parent) is some(some(_)))
}

// The rings have been merged wherever the forest's trees were joined.
spec fn are_in_step(rings: Rings, forest: Forest) -> Bool {
  opaque

  claim if result { rings.merges.size == forest.journal.size }

  spans(forest, rings.merges) and every count in 0..=forest.journal.size {
    rings.labels_after(count) == forest.roots_after(count)
  }
}

// Each join left the groups settled, so they still will be if later declarations are taken back.
spec fn has_settled_past(forest: Forest, writes: [Size?]) -> Bool {
  opaque

  every i, join in forest.journal {
    is_settled(forest.roots_after(i + 1), forest.skews_after(i + 1), writes, join.turn)
  }
}

// A position is only skewed, or has a write below its root, if that root's write is older than
// this turn.
spec fn is_settled(roots: [Int], skews: [Int], writes: [Size?], turn: Int) -> Bool {
  every p, root in roots {
    has_older_write = writes.get(root) is some(some(made)) and made < turn
    (skews.get(p) else 0) <= Int(has_older_write)
      and (root == p or writes.get(p) is some(none) or has_older_write)
  }
}

spec fn root_count(roots: [Int]) -> Int { range_list(0, roots.size).count(p => is_root(roots, p)) }

spec fn free_root_count(roots: [Int], writes: [Size?]) -> Int {
  range_list(0, roots.size).count(p => is_free_root(roots, writes, p))
}

spec fn is_free_root(roots: [Int], writes: [Size?], p: Int) -> Bool {
  is_root(roots, p) and p < writes.size and writes[p] is none
}
