// The lemmas behind the claims in forest.stet.
part of forest

proof fn counts_after_attaching(roots: [Int], child: Int, parent: Int, root: Int) {
  require child != parent
  decreases roots.size

  spec after = roots.map(each => if each == child { parent } else { each })
  claim root == child
    or after.count_of(root)
      == roots.count_of(root) + if root == parent { roots.count_of(child) } else { 0 }

  if roots.size > 0 {
    counts_after_attaching(roots[..roots.size - 1], child, parent, root)
  }
}

proof fn attached_is_valid(shape: Shape, child: Int, parent: Int) {
  require can_attach(shape, child, parent)

  spec after = attached(shape, child, parent)
  claim is_valid(after)

  prove every node in 0..after.links.size {
    if after.links[node] <= 0 { 1 - after.links[node] == after.tree_size(node) }
  } by {
    counts_after_attaching(shape.roots, child, parent, node)
  }

  log2_grows(1 - shape.links[child], 1 - after.links[parent])
  prove is_shallow(after)
}

proof fn recorded_join(journal: [Join], history: [Shape], index: Int) {
  require history.size == journal.size + 1, records(journal, history), 0 <= index < journal.size

  spec join = journal[index]
  claim history[journal.size].links.get(join.child) is some(link)
    and can_attach(history[index], join.child, link - 1)
    and join.link == history[index].links[join.child]
    and history[index + 1] == attached(history[index], join.child, link - 1)
}

proof fn join_is_recorded(journal: [Join], history: [Shape], join: Join, parent: Int) {
  require history.size == journal.size + 1, records(journal, history)

  spec shape = history[journal.size]

  require can_attach(shape, join.child, parent), join.link == shape.links[join.child]

  spec after = attached(shape, join.child, parent)
  claim records(journal + [join], history + [after])

  prove every i, earlier in journal {
    after.links.get(earlier.child) == shape.links.get(earlier.child)
  } by {
    recorded_join(journal, history, i)
  }
}

proof fn undone_is_recorded(journal: [Join], history: [Shape]) {
  require history.size == journal.size + 1, records(journal, history), journal.size > 0

  spec last = journal.size - 1
  claim records(journal[..last], history[..last + 1])

  prove every i in 0..last {
    history[last].links.get(journal[i].child) == history[last + 1].links.get(journal[i].child)
  } by {
    stays_below(journal, history, journal[i].child, i + 1, last)
  }
}

proof fn stays_below(journal: [Join], history: [Shape], node: Int, count: Int, later: Int) {
  require history.size == journal.size + 1, records(journal, history)
  require 0 <= count <= later <= journal.size, not is_root(history[count].roots, node)
  decreases later
  claim not is_root(history[later].roots, node)

  if later > count { stays_below(journal, history, node, count, later - 1) }
}

// A join puts its child, which was a root, under another root.
pub proof fn join_attaches(forest: Forest, index: Int) {
  require 0 <= index < forest.journal.size

  spec child = forest.journal[index].child
  spec before = forest.roots_after(index)
  claim is_root(before, child) and not is_root(forest.roots(), child)
  claim forest.links.get(child) is some(link)
    and is_root(before, link - 1)
    and link - 1 != child
    and is_attached(before, forest.roots_after(index + 1), child, link - 1)

  recorded_join(forest.journal, forest.history, index)
}

// Trees are only ever joined, so none has split since, and no node has become a root.
pub proof fn trees_grow(forest: Forest, count: Int, later: Int) {
  require 0 <= count <= later <= forest.journal.size
  decreases later

  spec before = forest.roots_after(count)
  spec after = forest.roots_after(later)
  claim before.size == forest.roots().size and after.size == before.size
  claim every node in 0..before.size {
    is_root(before, before[node]) and after[before[node]] == after[node]
  }

  claim every node in 0..before.size {
    if after[node] == node { before[node] == node }
  }

  if later > count {
    trees_grow(forest, count, later - 1)
    join_attaches(forest, later - 1)
  }
}

pub proof fn trees_grew_since(forest: Forest, turn: Int) {
  spec before = forest.roots_before(turn)
  claim every node in 0..before.size {
    is_root(before, before[node]) and forest.roots()[before[node]] == forest.roots()[node]
  }

  trees_grow(forest, forest.joins_before(turn), forest.journal.size)
}

// A node's root stays the same until that root is put under another.
proof fn roots_last(forest: Forest, joined_at: [Int], count: Int, node: Int) {
  require forest.is_joined_at(joined_at),
    0 <= count <= forest.journal.size,
    0 <= node < joined_at.size

  spec root = forest.roots_after(count)[node]
  claim 0 <= root < joined_at.size and count <= joined_at[root] <= forest.journal.size
  claim every later in count..=joined_at[root] { forest.roots_after(later).get(node) == root }

  spec until = joined_at[root]
  if until < forest.journal.size { join_attaches(forest, until) }
  if until < count { trees_grow(forest, until + 1, count) }
  prove every later in count..=until { forest.roots_after(later).get(node) == root } by {
    trees_grow(forest, count, later)
    trees_grow(forest, later, until)
  }
}

// Joins don't change what came before their turn.
pub proof fn past_is_kept(forest: Forest, earlier: Forest, turn: Int) {
  require forest.grew_from(earlier, turn)
  claim forest.has_past_of(earlier, turn)
}

proof fn join_is_counted(before: [Int], after: [Int], child: Int, parent: Int) {
  require is_root(before, child), is_root(before, parent), child != parent
  claim if is_attached(before, after, child, parent) { join_count(after) == join_count(before) + 1 }

  if is_attached(before, after, child, parent) {
    count_differs_at(
      range_list(0, before.size),
      child,
      node => not is_root(before, node),
      node => not is_root(after, node),
    )
  }
}
