// The lemmas behind the claims in forest.stet.
part of forest

proof fn counts_after_attaching(roots: [Int], child: Int, parent: Int, root: Int) {
  require child != parent
  decreases roots.size

  spec after = roots.map(each => if each == child { parent } else { each })
  claim root == child
    or after.count_of(root)
      == roots.count_of(root) + if root == parent { roots.count_of(child) } else { 0 }

  if roots.size > 0 {
    counts_after_attaching(roots[..roots.size - 1], child, parent, root)
  }
}

proof fn attached_is_valid(shape: Shape, child: Int, parent: Int) {
  require can_attach(shape, child, parent)

  spec after = attached(shape, child, parent)
  claim is_valid(after)

  prove every node in 0..after.links.size {
    if after.links[node] <= 0 { 1 - after.links[node] == after.tree_size(node) }
  } by {
    counts_after_attaching(shape.roots, child, parent, node)
  }

  log2_grows(1 - shape.links[child], 1 - after.links[parent])
  prove is_shallow(after)
}

proof fn recorded_join(journal: [Join], history: [Shape], index: Int) {
  require history.size == journal.size + 1, records(journal, history), 0 <= index < journal.size

  spec join = journal[index]
  claim history[journal.size].links.get(join.child) is some(link)
    and can_attach(history[index], join.child, link - 1)
    and join.link == history[index].links[join.child]
    and history[index + 1] == attached(history[index], join.child, link - 1)
}

proof fn join_is_recorded(journal: [Join], history: [Shape], join: Join, parent: Int) {
  require history.size == journal.size + 1, records(journal, history)

  spec shape = history[journal.size]

  require can_attach(shape, join.child, parent), join.link == shape.links[join.child]

  spec after = attached(shape, join.child, parent)
  claim records(journal + [join], history + [after])

  prove every i, earlier in journal {
    after.links.get(earlier.child) == shape.links.get(earlier.child)
  } by {
    recorded_join(journal, history, i)
  }
}

proof fn join_is_counted(before: [Int], after: [Int], child: Int, parent: Int) {
  require is_root(before, child), is_root(before, parent), child != parent
  claim if is_attached(before, after, child, parent) { join_count(after) == join_count(before) + 1 }

  if is_attached(before, after, child, parent) {
    count_differs_at(
      range_list(0, before.size),
      child,
      node => not is_root(before, node),
      node => not is_root(after, node),
    )
  }
}
