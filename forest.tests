type Node = Int where 0 <= it < 8

fn Forest.join_nodes(edit self, pairs: [(Node, Node)]) {
  for (a, b) in pairs {
    if @root(a) != @root(b) { @join(@root(a), @root(b)) }
  }
}

fn Forest.depth(self, node: Int) -> Int {
  if @links[node] > 0 { 1 + @depth(@links[node] - 1) } else { 0 }
}

test "joined nodes share a root, and others don't" {
  var forest = Forest.new(8)
  forest.join_nodes([(0, 1), (2, 3), (1, 3)])
  expect forest.root(0) == forest.root(2)
  expect forest.root(4) == 4 and forest.root(0) < 4
}

test "rolling back returns to the last commit" (kept: [(Node, Node)], dropped: [(Node, Node)]) {
  var forest = Forest.new(8)
  forest.join_nodes(kept)
  forest.commit()
  before = forest.links
  forest.join_nodes(dropped)
  forest.roll_back()
  expect forest.links == before
}

test "a chain of joins makes a flat tree, whichever root is named first" {
  var forest = Forest.new(100)
  is_new_first = each(false, true)
  for node in 1..100 {
    if is_new_first { forest.join(node, forest.root(0)) } else { forest.join(forest.root(0), node) }
  }

  for node in 0..100 { expect forest.depth(node) <= 1 }
}
