// Disjoint sets of the numbers 0..size, kept as trees, whose joins can be taken back, newest first.
//
// Paths aren't compressed. So a lookup only reads, and a join is undone by restoring two links.
// Putting the smaller tree under the larger is what keeps the paths short.
part proofs/forest

import ./logarithm { log2, log2_grows }

// A root's link is minus the number of nodes below it, and any other link is the parent plus one.
// That makes a new forest all zeros, which takes no real memory until it's written to.
pub type Forest {
  links: List<Int>,
  pub readonly journal: List<Join>,
  shape: ProofOnly<Shape>,
  // The shape before each join in the journal, and then the present one.
  history: ProofOnly<List<Shape>>,
}
  claim @shape.links == @links and is_valid(@shape)
  claim @history.first() == separate(@links.size) and @history.last() == @shape
  claim @history.size == @journal.size + 1 and records(@journal, @history)
  claim every shape in @history { shape.links.size == @links.size and is_valid(shape) }
  claim is_in_order(@journal)

// The child was a root until this join, and had this link. The turn is that of the declaration
// that made the join.
pub data Join { child: Int, link: Int, turn: Size }

pub fn Forest.new(size: Size) -> Forest {
  claim result.roots() == range_list(0, size) and result.journal.is_empty()
  claim result.is_balanced() and join_count(result.roots()) == 0

  spec shape = separate(size)
  Forest {
    links: List.filled(size, 0),
    journal: [],
    shape: proof_only(shape),
    history: proof_only([shape]),
  }
}

pub fn Forest.root(self, node: Int) -> Int {
  require 0 <= node < @links.size
  claim result == @roots()[node]
  claim terminates
  claim Forest.parent.calls.size <= log2(@roots().size) + @skews()[node]

  proof log2_grows(@shape.tree_size(@roots()[node]), @links.size)
  if @links[node] <= 0 { return node }

  // Counting the links lets `stet add` see that this ends. Testing the node outside the loop makes
  // up for the time that costs.
  var at = node
  for step in 0..@links.size {
    invariant 0 <= at < @links.size and @roots()[at] == @roots()[node] and @links[at] > 0
    invariant @shape.depths[at] == @shape.depths[node] - step and step < @links.size
    invariant Forest.parent.calls.size == step

    at = @parent(at)
    if @links[at] <= 0 { return at }
  }

  never
}

// Follows one link. The claims about speed count the calls of this.
fn Forest.parent(self, node: Int) -> Int {
  require 0 <= node < @links.size, @links[node] > 0

  @links[node] - 1
}

pub fn Forest.has_root(self, node: Int) -> Bool { 0 <= node < @links.size and @links[node] <= 0 }

// Joins the trees of two different roots, with the smaller under the larger.
pub fn Forest.join(edit self, a: Int, b: Int, turn: Size) {
  require @has_root(a), @has_root(b), a != b
  proved require @is_before(turn + 1)
  claim is_attached(old @roots(), @roots(), a, b) or is_attached(old @roots(), @roots(), b, a)
  claim @skews() == old @skews() and join_count(@roots()) == join_count(old @roots()) + 1
  claim @grew_from(old self, turn) and @journal.size == old @journal.size + 1

  if @links[a] > @links[b] { @attach(a, b, turn) } else { @attach(b, a, turn) }

  // Either root may have gone under the other.
  proof {
    join_is_counted(old @roots(), @roots(), a, b)
    join_is_counted(old @roots(), @roots(), b, a)
  }
}

// Puts one root under another, whatever their sizes.
pub fn Forest.attach(edit self, child: Int, parent: Int, turn: Size) {
  require @has_root(child), @has_root(parent), child != parent
  proved require @is_before(turn + 1)
  claim is_attached(old @roots(), @roots(), child, parent)
  claim @skews_only(old self, child)
  claim if (old @links)[child] >= (old @links)[parent] { @skews() == old @skews() }
  claim @grew_from(old self, turn) and @journal.size == old @journal.size + 1

  link = @links[child]
  proof attached_is_valid(@shape, child, parent)
  proof join_is_recorded(@journal, @history, Join { child, link, turn }, parent)
  @journal.push(Join { child, link, turn })
  @links[parent] += link - 1
  @links[child] = parent + 1
  @shape = proof_only(attached(@shape, child, parent))
  @history = proof_only(@history + [@shape])
}

// Returns whether the newest join was made at this turn or a later one.
pub fn Forest.has_join_since(self, turn: Size) -> Bool {
  claim result == not @is_before(turn)

  @journal.last() is some(join) and join.turn >= turn
}

// Takes back the newest join, and returns the node that's a root again.
pub fn Forest.undo_join(edit self) -> Int {
  proved require not @journal.is_empty()
  spec join = (old @journal)[old @journal.size - 1]

  claim result == join.child and @journal.size == old @journal.size - 1
  claim (old self).grew_from(self, join.turn)

  proof recorded_join(@journal, @history, @journal.size - 1)
  proof undone_is_recorded(@journal, @history)
  Join { child, link, .. } = @journal.pop() else never
  parent = @links[child] - 1
  @links[parent] -= link - 1
  @links[child] = link
  @history = proof_only(@history[..@history.size - 1])
  @shape = proof_only(@history[@history.size - 1])
  child
}

// Takes back the joins that were made at a turn, which has to be the newest.
pub fn Forest.roll_back(edit self, turn: Size) {
  proved require @is_before(turn + 1)
  claim (old self).grew_from(self, turn) and @is_before(turn)

  for undone in 0..@journal.size {
    invariant (old self).grew_from(self, turn) and @journal.size == old @journal.size - undone

    if not @has_join_since(turn) { break }
    _ = @undo_join()
  }
}

// Returns, for each node, the index in the journal of the join that put it under another. A root
// gets the journal's size.
pub fn Forest.join_of_each_node(self) -> List<Int> {
  claim @is_joined_at(result)

  var joined_at = List.filled(@links.size, @journal.size)
  for index, join in @journal {
    invariant every node, at in joined_at {
      if is_root(@roots_after(index), node) {
        at == @journal.size
      } else {
        0 <= at < index and @journal[at].child == node
      }
    }

    proof join_attaches(self, index)
    joined_at[join.child] = index
  }

  joined_at
}

// Returns the index of the join that first put two nodes in one tree, and whether `a` was on the
// child's side of it. The joins get newer on the way to a root, so it climbs the older link first.
pub fn Forest.meeting(self, joined_at: [Int], a: Int, b: Int) -> (Int, Bool) {
  require 0 <= a < joined_at.size, 0 <= b < joined_at.size
  proved require @is_joined_at(joined_at) and a != b and @roots()[a] == @roots()[b]
  claim 0 <= result.0 < @journal.size
  claim not @are_joined(result.0, a, b) and @are_joined(result.0 + 1, a, b)
  claim result.1 == (@roots_after(result.0).get(a) == @journal[result.0].child)

  var x = a, y = b
  spec var count = 0
  for step in 0..@journal.size {
    invariant step <= count <= @journal.size and x != y
    invariant @roots_after(count).get(a) == x and @roots_after(count).get(b) == y

    proof roots_last(self, joined_at, count, a)
    proof roots_last(self, joined_at, count, b)
    is_x_older = joined_at[x] < joined_at[y]
    index = min(joined_at[x], joined_at[y])
    proof join_attaches(self, index)
    if is_x_older { x = @parent(x) } else { y = @parent(y) }
    if x == y { return (index, is_x_older) }
    spec count = index + 1
  }

  never
}

// The claims are written in terms of these definitions, which are never compiled.

// The root of each node.
pub spec fn Forest.roots(self) -> [Int] { @shape.roots }

// The roots as they were after some of the joins.
pub spec fn Forest.roots_after(self, count: Int) -> [Int] { @shape_after(count).roots }

// The roots as they were when a turn began.
pub spec fn Forest.roots_before(self, turn: Int) -> [Int] {
  opaque

  claim result.size == @roots().size
  claim if @is_before(turn) { result == @roots() }

  @roots_after(@joins_before(turn))
}

// For each node, how often its tree was put under a smaller one. Each time may add a link to its
// path.
pub spec fn Forest.skews(self) -> [Int] { @shape.skews }

pub spec fn Forest.skews_after(self, count: Int) -> [Int] { @shape_after(count).skews }

// The nodes that had this root have at most one more skew, and the others have none more.
pub spec fn Forest.skews_only(self, before: Forest, root: Int) -> Bool {
  @skews().size == before.skews().size and every node, skew in before.skews() {
    @skews()[node] <= skew + Int(before.roots()[node] == root)
  }
}

pub spec fn Forest.is_balanced(self) -> Bool {
  every shape in @history {
    every skew in shape.skews { skew == 0 }
  }
}

// Every join was made before this turn.
pub spec fn Forest.is_before(self, turn: Int) -> Bool {
  every join in @journal { join.turn < turn }
}

// This forest is the earlier one, with any joins that were added to it at one turn.
pub spec fn Forest.grew_from(self, earlier: Forest, turn: Int) -> Bool {
  earlier.journal.is_prefix_of(@journal)
    and earlier.history.is_prefix_of(@history)
    and every i in earlier.journal.size..@journal.size { @journal[i].turn == turn }
}

// The two forests were the same when this turn began, and when each earlier one did.
pub spec fn Forest.has_past_of(self, other: Forest, turn: Int) -> Bool {
  every past in 0..=turn { @roots_before(past) == other.roots_before(past) }
}

// Two nodes were in one tree after this many joins.
pub spec fn Forest.are_joined(self, count: Int, a: Int, b: Int) -> Bool {
  @roots_after(count).get(a) == @roots_after(count).get(b)
}

// This is the list that `join_of_each_node` returns.
pub spec fn Forest.is_joined_at(self, joined_at: [Int]) -> Bool {
  joined_at.size == @roots().size and every node, at in joined_at {
    if is_root(@roots(), node) {
      at == @journal.size
    } else {
      0 <= at < @journal.size and @journal[at].child == node
    }
  }
}

pub spec fn is_root(roots: [Int], node: Int) -> Bool {
  0 <= node < roots.size and roots[node] == node
}

// The number of joins that it took to make a forest with these roots.
pub spec fn join_count(roots: [Int]) -> Int {
  opaque

  claim 0 <= result <= roots.size

  range_list(0, roots.size).count(node => not is_root(roots, node))
}

// The nodes that had one root now have another, and no others have moved.
pub spec fn is_attached(before: [Int], after: [Int], child: Int, parent: Int) -> Bool {
  after.size == before.size and every node in 0..before.size {
    after[node] == if before[node] == child { parent } else { before[node] }
  }
}

// The links, where they lead from each node, and in how many steps.
spec data Shape { links: List<Int>, roots: List<Int>, depths: List<Int>, skews: List<Int> }

spec fn Forest.shape_after(self, count: Int) -> Shape { @history.get(count) else @shape }

spec fn Forest.joins_before(self, turn: Int) -> Int {
  @journal.find_where(join => join.turn >= turn) else @journal.size
}

spec fn is_in_order(journal: [Join]) -> Bool {
  every j in 0..journal.size {
    every i in 0..j { journal[i].turn <= journal[j].turn }
  }
}

spec fn Shape.tree_size(self, root: Int) -> Int { @roots.count_of(root) }

spec fn is_valid(shape: Shape) -> Bool { has_paths(shape) and is_shallow(shape) }

spec fn has_paths(shape: Shape) -> Bool {
  Shape { links, roots, depths, skews } = shape
  roots.size == links.size
    and depths.size == links.size
    and skews.size == links.size
    and (every node in 0..links.size { is_root(roots, roots[node]) })
    and (every node in 0..links.size { (links[node] <= 0) == (roots[node] == node) })
    and (every node in 0..links.size { depths[node] >= 0 })
    and every node in 0..links.size {
      parent = links[node] - 1
      if parent >= 0 {
        parent < links.size and roots[node] == roots[parent] and depths[node] == depths[parent] + 1
      } else {
        depths[node] == 0
      }
    }
}

// Each root knows its tree's size, and only a skew makes a path longer than that size's logarithm.
spec fn is_shallow(shape: Shape) -> Bool {
  opaque

  require has_paths(shape)

  Shape { links, roots, depths, skews } = shape
  every node in 0..links.size {
    (links[node] > 0 or 1 - links[node] == shape.tree_size(node))
      and depths[node] <= -links[roots[node]]
      and depths[node] <= log2(1 - links[roots[node]]) + skews[node]
  }
}

spec fn separate(size: Int) -> Shape {
  zeros = range_list(0, size).map(_ => 0)
  Shape { links: zeros, roots: range_list(0, size), depths: zeros, skews: zeros }
}

spec fn can_attach(shape: Shape, child: Int, parent: Int) -> Bool {
  is_valid(shape)
    and is_root(shape.roots, child)
    and is_root(shape.roots, parent)
    and child != parent
}

spec fn attached(shape: Shape, child: Int, parent: Int) -> Shape {
  require can_attach(shape, child, parent)

  Shape { links, roots, depths, skews } = shape
  nodes = range_list(0, roots.size)
  is_skewed = shape.tree_size(child) > shape.tree_size(parent)
  Shape {
    links: links
      .with_item_at(parent, links[parent] + links[child] - 1)
      .with_item_at(child, parent + 1),
    roots: roots.map(root => if root == child { parent } else { root }),
    depths: nodes.map(node => depths[node] + Int(roots[node] == child)),
    skews: nodes.map(node => skews[node] + Int(is_skewed and roots[node] == child)),
  }
}

// Each join leads from one shape to the next, and its child is still linked to its parent.
spec fn records(journal: [Join], history: [Shape]) -> Bool {
  opaque

  require history.size == journal.size + 1

  every i, join in journal {
    history[journal.size].links.get(join.child) is some(link)
      and join_leads_to(history[i], join, link - 1, history[i + 1])
  }
}

spec fn join_leads_to(before: Shape, join: Join, parent: Int, after: Shape) -> Bool {
  opaque

  can_attach(before, join.child, parent)
    and join.link == before.links[join.child]
    and after == attached(before, join.child, parent)
}
