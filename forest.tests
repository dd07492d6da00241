type Node = Int where 0 <= it < 8

fn Forest.join_nodes(edit self, pairs: [(Node, Node)], turn: Size = 0) {
  for (a, b) in pairs {
    if @root(a) != @root(b) { @join(@root(a), @root(b), turn) }
  }
}

fn Forest.depth(self, node: Int) -> Int {
  if @links[node] > 0 { 1 + @depth(@links[node] - 1) } else { 0 }
}

test "joined nodes share a root, and others don't" {
  var forest = Forest.new(8)
  forest.join_nodes([(0, 1), (2, 3), (1, 3)])
  expect forest.root(0) == forest.root(2)
  expect forest.root(4) == 4 and forest.root(0) < 4
}

test "rolling back returns to the start of any turn" (turns: [List<(Node, Node)>]) {
  var forest = Forest.new(8), starts = List<List<Int>>()
  for turn, pairs in turns {
    starts.push(forest.links)
    forest.join_nodes(pairs, turn)
  }

  for turn, links in reverse starts {
    forest.roll_back(turn)
    expect forest.links == links
  }

  expect forest.journal.is_empty()
}

test "a chain of joins makes a flat tree, whichever root is named first" {
  var forest = Forest.new(100)
  is_new_first = each(false, true)
  for node in 1..100 {
    if is_new_first {
      forest.join(node, forest.root(0), 0)
    } else {
      forest.join(forest.root(0), node, 0)
    }
  }

  for node in 0..100 { expect forest.depth(node) <= 1 }
}
