// The lemmas behind the claims in forest.stet.
part of forest

proof fn counts_after_attaching(roots: [Int], child: Int, parent: Int, root: Int) {
  require child != parent
  decreases roots.size

  spec after = roots.map(each => if each == child { parent } else { each })
  claim root == child
    or after.count_of(root)
      == roots.count_of(root) + if root == parent { roots.count_of(child) } else { 0 }

  if roots.size > 0 {
    counts_after_attaching(roots[..roots.size - 1], child, parent, root)
  }
}

proof fn separate_nodes_are_alone(size: Int, node: Int) {
  decreases size
  claim range_list(0, size).count_of(node) == Int(0 <= node < size)

  if size > 0 { separate_nodes_are_alone(size - 1, node) }
}

proof fn separate_is_described(links: [Int]) {
  require every link in links { link == 0 }
  claim describes(separate(links.size), links)

  prove every node in 0..links.size { range_list(0, links.size).count_of(node) == 1 } by {
    separate_nodes_are_alone(links.size, node)
  }
}

proof fn attached_is_described(shape: Shape, links: [Int], child: Int, parent: Int) {
  require describes(shape, links),
    is_root(shape.roots, child),
    is_root(shape.roots, parent),
    child != parent

  spec after = attached(shape, child, parent)
  spec linked =
    links.with_item_at(parent, links[parent] + links[child] - 1).with_item_at(child, parent + 1)
  claim describes(after, linked)

  prove every node in 0..links.size {
    if linked[node] <= 0 { 1 - linked[node] == after.tree_size(node) }
  } by {
    counts_after_attaching(shape.roots, child, parent, node)
  }

  log2_grows(1 - links[child], 1 - linked[parent])
  log2_grows(1 - links[parent], 1 - linked[parent])
  prove has_paths(after, linked)
  prove is_shallow(after, linked)
}
