// The lemmas behind the claims in cells.stet.
part of cells

proof fn write_is_counted(roots: [Int], before: [Size?], after: [Size?], root: Int) {
  require is_free_root(roots, before, root), not is_free_root(roots, after, root)
  require before.size == after.size
  require every p in 0..before.size { p == root or (before[p] is none) == (after[p] is none) }
  claim free_root_count(roots, after) == free_root_count(roots, before) - 1

  count_differs_at(
    range_list(0, roots.size),
    root,
    p => is_free_root(roots, before, p),
    p => is_free_root(roots, after, p),
  )
}

proof fn join_is_counted(before: [Int], after: [Int], writes: [Size?], child: Int, parent: Int) {
  require is_root(before, child),
    is_root(before, parent),
    child != parent,
    writes.size == before.size
  claim if is_attached(before, after, child, parent) {
    root_count(after) == root_count(before) - 1
      and free_root_count(after, writes)
        == free_root_count(before, writes) - Int(writes[child] is none)
  }

  if is_attached(before, after, child, parent) {
    count_differs_at(
      range_list(0, before.size),
      child,
      p => is_root(before, p),
      p => is_root(after, p),
    )
  }
}

proof fn root_is_counted(roots: [Int], writes: [Size?], root: Int) {
  require is_root(roots, root)
  claim root_count(roots) > 0
  claim if is_free_root(roots, writes, root) { free_root_count(roots, writes) > 0 }

  prove range_list(0, roots.size)[root] == root
}

proof fn join_stays_balanced(before: Forest, after: Forest, writes: [Size?], a: Int, b: Int) {
  spec roots = before.roots()

  require roots.size == writes.size, is_root(roots, a), is_root(roots, b)
  require is_nearly_balanced(roots, before.skews(), writes)
  require if (writes[a] is none) == (writes[b] is none) {
    after.skews() == before.skews()
      and (is_attached(roots, after.roots(), a, b) or is_attached(roots, after.roots(), b, a))
  } else if writes[a] is none {
    is_attached(roots, after.roots(), a, b) and after.skews_only(before, a)
  } else {
    is_attached(roots, after.roots(), b, a) and after.skews_only(before, b)
  }

  claim is_nearly_balanced(after.roots(), after.skews(), writes)
}

proof fn present_is_settled(forest: Forest, writes: [Size?]) {
  require has_settled_past(forest, writes), writes.size == forest.roots().size
  claim has_writes_at_roots(forest.roots(), writes)
  claim is_nearly_balanced(forest.roots(), forest.skews(), writes)
  claim is_settled(forest.roots(), forest.skews(), writes, forest.journal.last()?.turn else 0)
}

proof fn write_is_settled(forest: Forest, before: [Size?], after: [Size?], root: Int) {
  require has_settled_past(forest, before), is_free_root(forest.roots(), before, root)
  require before.size == after.size,
    every p in 0..before.size { p == root or before[p] == after[p] }
  claim has_settled_past(forest, after)

  prove every i, join in forest.journal {
    is_settled(forest.roots_after(i + 1), forest.skews_after(i + 1), after, join.turn)
  } by {
    trees_grow(forest, i + 1, forest.journal.size)
  }
}

proof fn join_is_settled(
  before: Forest,
  after: Forest,
  writes: [Size?],
  turn: Int,
  child: Int,
  parent: Int,
) {
  spec roots = before.roots()

  require has_settled_past(before, writes), writes.size == roots.size
  require before.is_before(turn + 1),
    every write in writes { write is none or (write is some(made) and made < turn) }
  require after.grew_from(before, turn), after.journal.size == before.journal.size + 1
  require is_root(roots, child),
    is_root(roots, parent),
    keeps_a_write(roots, after.roots(), writes, child, parent)
  require is_nearly_balanced(after.roots(), after.skews(), writes)

  claim has_settled_past(after, writes)

  present_is_settled(before, writes)
}

proof fn earlier_is_settled(forest: Forest, earlier: Forest, writes: [Size?], turn: Int) {
  require has_settled_past(forest, writes), forest.grew_from(earlier, turn)
  claim has_settled_past(earlier, writes)
}

proof fn join_is_in_step(
  rings: Rings,
  forest: Forest,
  merged: Rings,
  joined: Forest,
  turn: Int,
  a: Int,
  b: Int,
) {
  spec roots = forest.roots()

  require are_in_step(rings, forest), 0 <= a < roots.size, 0 <= b < roots.size, roots[a] != roots[b]
  require joined.grew_from(forest, turn), joined.journal.size == forest.journal.size + 1
  require is_attached(roots, joined.roots(), roots[a], roots[b])
  require merged.merges == rings.merges + [(a, b)], merged.labels() == joined.roots()
  require every count in 0..merged.merges.size {
    merged.labels_after(count) == rings.labels_after(count)
  }

  claim are_in_step(merged, joined)

  join_attaches(joined, forest.journal.size)
  prove joined.journal[forest.journal.size].child == roots[a]
}

proof fn earlier_is_in_step(
  rings: Rings,
  forest: Forest,
  split: Rings,
  earlier: Forest,
  turn: Int,
) {
  require are_in_step(rings, forest), forest.grew_from(earlier, turn)
  require split.merges.is_prefix_of(rings.merges), split.merges.size == earlier.journal.size
  require every count in 0..=split.merges.size {
    split.labels_after(count) == rings.labels_after(count)
  }

  claim are_in_step(split, earlier) and split.labels() == earlier.roots()

  prove split.labels_after(split.merges.size) == earlier.roots_after(split.merges.size)
}

proof fn join_merges(start: [Int], before: [Int], after: [Int], a: Int, b: Int) {
  require is_merged(before, start), is_root(before, a), is_root(before, b)
  require is_attached(before, after, a, b) or is_attached(before, after, b, a)
  claim is_merged(after, start) and includes(after, before)
}

proof fn nothing_is_added(cells: Cells, turn: Int, a: Int, b: Int) {
  claim cells.adds_pair(cells, turn, a, b)
}

pub proof fn tie_begins(cells: Cells, turn: Int, place: Int, facing: Int, length: Int) {
  claim cells.adds_part_of(cells, turn, place, facing, length)
}

proof fn pair_is_part(
  start: Cells,
  now: Cells,
  turn: Int,
  place: Int,
  facing: Int,
  length: Int,
  offset: Int,
  p: Int,
  q: Int,
) {
  spec size = now.size()

  require now.adds_part_of(start, turn, place, facing, length), 0 <= offset < length
  require p == if place + offset < size { place + offset } else { 2 * size - 1 - place - offset }
  require q == if facing + offset < size { facing + offset } else { 2 * size - 1 - facing - offset }

  claim every later: Cells {
    if later.adds_pair(now, turn, p, q) { later.adds_part_of(start, turn, place, facing, length) }
  }

  prove every labels: List<Int> {
    if honors(labels, place, facing, length) { honors_at(labels, place, facing, offset) }
  }

  prove connects_alone(size, place, facing, length, p, q)
    and connects_alone(size, place, facing, length, q, p)
}

pub proof fn block_is_part(
  start: Cells,
  now: Cells,
  turn: Int,
  place: Int,
  facing: Int,
  length: Int,
  offset: Int,
  width: Int,
) {
  spec size = now.size()

  require now.adds_part_of(start, turn, place, facing, length), 0 <= offset <= length - width

  claim every later: Cells {
    if later.adds_part_of(now, turn, place + offset, facing + offset, width) {
      later.adds_part_of(start, turn, place, facing, length)
    }
  }

  prove every labels: List<Int> {
    if honors(labels, place, facing, length) {
      honors(labels, place + offset, facing + offset, width)
    }
  }

  prove every a: Int {
    every b: Int {
      if connects_alone(size, place + offset, facing + offset, width, a, b) {
        connects_alone(size, place, facing, length, a, b)
      }
    }
  }
}

// What `grew_from` means for the joins, and for the groups of earlier turns.
pub proof fn growth_is_seen(cells: Cells, earlier: Cells, turn: Int) {
  require cells.grew_from(earlier, turn)
  claim cells.forest.has_past_of(earlier.forest, turn)
  claim earlier.joins().is_prefix_of(cells.joins())
  claim every i in earlier.joins().size..cells.joins().size { cells.joins()[i].turn == turn }

  past_is_kept(cells.forest, earlier.forest, turn)
}

pub proof fn part_is_seen(
  cells: Cells,
  earlier: Cells,
  turn: Int,
  place: Int,
  facing: Int,
  length: Int,
) {
  require cells.adds_part_of(earlier, turn, place, facing, length)
  claim cells.grew_from(earlier, turn)
  claim every i in earlier.joins().size..cells.joins().size {
    connects_alone(cells.size(), place, facing, length, cells.joins()[i].from, cells.joins()[i].to)
  }
}

// Rolling back a turn leaves the cells as they were when it began.
pub proof fn turn_is_undone(start: Cells, middle: Cells, end: Cells, turn: Int) {
  require middle.grew_from(start, turn), start.forest.is_before(turn)
  require middle.grew_from(end, turn), end.forest.is_before(turn)
  claim end.grew_from(start, turn) and end.roots() == start.roots()
  claim end.joins().size == start.joins().size

  spec (one, other) = (start.forest.journal.size, end.forest.journal.size)
  prove if one < other {
    end.forest.journal[one].turn == middle.forest.journal[one].turn
  }
}

// The groups are the smallest that hold the pair of every join.
pub proof fn joins_make_groups(cells: Cells, labels: [Int], count: Int) {
  require labels.size == cells.size(), 0 <= count <= cells.joins().size
  require every join in cells.joins() { labels.get(join.from) == labels.get(join.to) }
  decreases count

  spec roots = cells.forest.roots_after(count)
  claim every p in 0..labels.size { roots.get(p) is some(root) and labels.get(root) == labels[p] }

  if count > 0 {
    joins_make_groups(cells, labels, count - 1)
    spec join = cells.joins()[count - 1]
    prove spans(cells.forest, cells.rings.merges)
    prove cells.rings.merges[count - 1].0 == join.from
      and cells.rings.merges[count - 1].1 == join.to
  }
}

pub proof fn writes_reach_roots(cells: Cells) {
  claim every p, write in cells.writes {
    write is none or cells.writes[cells.roots()[p]] is not none
  }
}

pub proof fn values_stay<T: Owned + Equal>(roots: [Int], writes: [Size?], log: [Declaration<T>]) {
  claim keeps_values(roots, roots, writes, log)
}

proof fn join_keeps_values<T: Owned + Equal>(
  before: [Int],
  after: [Int],
  writes: [Size?],
  log: [Declaration<T>],
  a: Int,
  b: Int,
) {
  require before.size == writes.size,
    is_root(before, a),
    is_root(before, b),
    are_logged(writes, log)
  require keeps_a_write(before, after, writes, a, b) or keeps_a_write(before, after, writes, b, a)
  require writes[a] is none
    or writes[b] is none
    or are_alike(written(log, writes[a]), written(log, writes[b]))
  claim keeps_values(before, after, writes, log)
}

pub proof fn values_are_still_kept<T: Owned + Equal>(
  start: [Int],
  middle: [Int],
  end: [Int],
  writes: [Size?],
  log: [Declaration<T>],
) {
  require keeps_values(start, middle, writes, log),
    keeps_values(middle, end, writes, log),
    start.size == middle.size
  claim keeps_values(start, end, writes, log)
}
