// Disjoint sets of the numbers 0..size, kept as trees, whose latest joins can be taken back.
//
// Paths aren't compressed. So a lookup only reads, and a join is undone by restoring two links.
// Putting the smaller tree under the larger is what keeps the paths short.
part proofs/forest

import ./logarithm { log2, log2_grows }

// A root's link is minus the number of nodes below it, and any other link is the parent plus one.
// That makes a new forest all zeros, which takes no real memory until it's written to.
pub type Forest {
  links: List<Int>,
  journal: List<Join>,
  shape: ProofOnly<Shape>,
  committed_shape: ProofOnly<Shape>,
  // The shape before each join in the journal, and then the present one.
  history: ProofOnly<List<Shape>>,
}
  claim @shape.links == @links and is_valid(@shape)
  claim @committed_shape.links.size == @links.size and is_valid(@committed_shape)
  claim @history.first() == @committed_shape and @history.last() == @shape
  claim @history.size == @journal.size + 1 and records(@journal, @history)

// A join that hasn't been committed. The child was a root then, and had this link.
type Join { child: Int, link: Int }

pub fn Forest.new(size: Size) -> Forest {
  claim result.roots() == range_list(0, size) and result.is_committed()
  claim result.is_balanced() and join_count(result.roots()) == 0

  spec shape = separate(size)
  Forest {
    links: List.filled(size, 0),
    journal: [],
    shape: proof_only(shape),
    committed_shape: proof_only(shape),
    history: proof_only([shape]),
  }
}

pub fn Forest.root(self, node: Int) -> Int {
  require 0 <= node < @links.size
  claim result == @roots()[node]
  claim terminates
  claim Forest.parent.calls.size <= log2(@roots().size) + @skews()[node]

  proof log2_grows(@shape.tree_size(@roots()[node]), @links.size)
  if @links[node] <= 0 { return node }

  // Counting the links lets `stet add` see that this ends. Testing the node outside the loop makes
  // up for the time that costs.
  var at = node
  for step in 0..@links.size {
    invariant 0 <= at < @links.size and @roots()[at] == @roots()[node] and @links[at] > 0
    invariant @shape.depths[at] == @shape.depths[node] - step and step < @links.size
    invariant Forest.parent.calls.size == step

    at = @parent(at)
    if @links[at] <= 0 { return at }
  }

  never
}

// Follows one link. The claims about speed count the calls of this.
fn Forest.parent(self, node: Int) -> Int {
  require 0 <= node < @links.size, @links[node] > 0

  @links[node] - 1
}

pub fn Forest.has_root(self, node: Int) -> Bool { 0 <= node < @links.size and @links[node] <= 0 }

// Joins the trees of two different roots, with the smaller under the larger.
pub fn Forest.join(edit self, a: Int, b: Int) {
  require @has_root(a), @has_root(b), a != b
  claim is_attached(old @roots(), @roots(), a, b) or is_attached(old @roots(), @roots(), b, a)
  claim @skews() == old @skews() and join_count(@roots()) == join_count(old @roots()) + 1
  claim @committed_roots() == old @committed_roots()
    and @committed_skews() == old @committed_skews()

  if @links[a] > @links[b] { @attach(a, b) } else { @attach(b, a) }

  // Either root may have gone under the other.
  proof {
    join_is_counted(old @roots(), @roots(), a, b)
    join_is_counted(old @roots(), @roots(), b, a)
  }
}

// Puts one root under another, whatever their sizes.
pub fn Forest.attach(edit self, child: Int, parent: Int) {
  require @has_root(child), @has_root(parent), child != parent
  claim is_attached(old @roots(), @roots(), child, parent)
  claim @skews_only(old self, child)
  claim if (old @links)[child] >= (old @links)[parent] { @skews() == old @skews() }
  claim @committed_roots() == old @committed_roots()
    and @committed_skews() == old @committed_skews()

  link = @links[child]
  proof attached_is_valid(@shape, child, parent)
  proof join_is_recorded(@journal, @history, Join { child, link }, parent)
  @journal.push(Join { child, link })
  @links[parent] += link - 1
  @links[child] = parent + 1
  @shape = proof_only(attached(@shape, child, parent))
  @history = proof_only(@history + [@shape])
}

// Returns the number of joins that were made since the last commit.
pub fn Forest.new_join_count(self) -> Size {
  claim @roots_after(0) == @committed_roots() and @roots_after(result) == @roots()

  @journal.size
}

// Returns the two former roots of one of those joins, with the child first.
pub fn Forest.new_join(self, index: Int) -> (Int, Int) {
  require 0 <= index < @journal.size
  spec before = @roots_after(index)

  claim is_root(before, result.0) and is_root(before, result.1) and result.0 != result.1
  claim is_attached(before, @roots_after(index + 1), result.0, result.1)

  proof recorded_join(@journal, @history, index)
  child = @journal[index].child
  (child, @links[child] - 1)
}

// Keeps the joins that were made since the last commit.
pub fn Forest.commit(edit self) {
  claim @roots() == old @roots() and @skews() == old @skews() and @is_committed()

  @journal.clear()
  @committed_shape = @shape
  @history = proof_only([@shape])
}

// Takes back the joins that were made since the last commit.
pub fn Forest.roll_back(edit self) {
  claim @roots() == old @committed_roots()
    and @skews() == old @committed_skews()
    and @is_committed()

  while @journal.pop() is some(join) {
    invariant @journal.is_prefix_of(old @journal) and @links == @history[@journal.size].links

    proof recorded_join(old @journal, @history, @journal.size)
    parent = @links[join.child] - 1
    @links[parent] -= join.link - 1
    @links[join.child] = join.link
  }

  @shape = @committed_shape
  @history = proof_only([@shape])
}

// The claims are written in terms of these definitions, which are never compiled.

// The root of each node.
pub spec fn Forest.roots(self) -> [Int] { @shape.roots }

pub spec fn Forest.committed_roots(self) -> [Int] { @committed_shape.roots }

// The roots as they were after some of the joins since the last commit.
pub spec fn Forest.roots_after(self, count: Int) -> [Int] {
  (@history.get(count) else @shape).roots
}

// For each node, how often its tree was put under a smaller one. Each time may add a link to its
// path.
pub spec fn Forest.skews(self) -> [Int] { @shape.skews }

pub spec fn Forest.committed_skews(self) -> [Int] { @committed_shape.skews }

// The nodes that had this root have at most one more skew, and the others have none more.
pub spec fn Forest.skews_only(self, before: Forest, root: Int) -> Bool {
  @skews().size == before.skews().size and every node, skew in before.skews() {
    @skews()[node] <= skew + Int(before.roots()[node] == root)
  }
}

pub spec fn Forest.is_balanced(self) -> Bool {
  (every skew in @skews() { skew == 0 }) and every skew in @committed_skews() { skew == 0 }
}

pub spec fn Forest.is_committed(self) -> Bool { @committed_shape == @shape and @journal.is_empty() }

pub spec fn is_root(roots: [Int], node: Int) -> Bool {
  0 <= node < roots.size and roots[node] == node
}

// The number of joins that it took to make a forest with these roots.
pub spec fn join_count(roots: [Int]) -> Int {
  opaque

  claim 0 <= result <= roots.size

  range_list(0, roots.size).count(node => not is_root(roots, node))
}

// The nodes that had one root now have another, and no others have moved.
pub spec fn is_attached(before: [Int], after: [Int], child: Int, parent: Int) -> Bool {
  after.size == before.size and every node in 0..before.size {
    after[node] == if before[node] == child { parent } else { before[node] }
  }
}

// The links, where they lead from each node, and in how many steps.
spec data Shape { links: List<Int>, roots: List<Int>, depths: List<Int>, skews: List<Int> }

spec fn Shape.tree_size(self, root: Int) -> Int { @roots.count_of(root) }

spec fn is_valid(shape: Shape) -> Bool { has_paths(shape) and is_shallow(shape) }

spec fn has_paths(shape: Shape) -> Bool {
  Shape { links, roots, depths, skews } = shape
  roots.size == links.size
    and depths.size == links.size
    and skews.size == links.size
    and (every node in 0..links.size { is_root(roots, roots[node]) })
    and (every node in 0..links.size { (links[node] <= 0) == (roots[node] == node) })
    and (every node in 0..links.size { depths[node] >= 0 })
    and every node in 0..links.size {
      parent = links[node] - 1
      if parent >= 0 {
        parent < links.size and roots[node] == roots[parent] and depths[node] == depths[parent] + 1
      } else {
        depths[node] == 0
      }
    }
}

// Each root knows its tree's size, and only a skew makes a path longer than that size's logarithm.
spec fn is_shallow(shape: Shape) -> Bool {
  opaque

  require has_paths(shape)

  Shape { links, roots, depths, skews } = shape
  every node in 0..links.size {
    (links[node] > 0 or 1 - links[node] == shape.tree_size(node))
      and depths[node] <= -links[roots[node]]
      and depths[node] <= log2(1 - links[roots[node]]) + skews[node]
  }
}

spec fn separate(size: Int) -> Shape {
  zeros = range_list(0, size).map(_ => 0)
  Shape { links: zeros, roots: range_list(0, size), depths: zeros, skews: zeros }
}

spec fn can_attach(shape: Shape, child: Int, parent: Int) -> Bool {
  is_valid(shape)
    and is_root(shape.roots, child)
    and is_root(shape.roots, parent)
    and child != parent
}

spec fn attached(shape: Shape, child: Int, parent: Int) -> Shape {
  require can_attach(shape, child, parent)

  Shape { links, roots, depths, skews } = shape
  nodes = range_list(0, roots.size)
  is_skewed = shape.tree_size(child) > shape.tree_size(parent)
  Shape {
    links: links
      .with_item_at(parent, links[parent] + links[child] - 1)
      .with_item_at(child, parent + 1),
    roots: roots.map(root => if root == child { parent } else { root }),
    depths: nodes.map(node => depths[node] + Int(roots[node] == child)),
    skews: nodes.map(node => skews[node] + Int(is_skewed and roots[node] == child)),
  }
}

// Each join leads from one shape to the next, and its child is still linked to its parent.
spec fn records(journal: [Join], history: [Shape]) -> Bool {
  opaque

  require history.size == journal.size + 1

  every i, join in journal {
    history[journal.size].links.get(join.child) is some(link)
      and is_step(history[i], join, link - 1, history[i + 1])
  }
}

spec fn is_step(before: Shape, join: Join, parent: Int, after: Shape) -> Bool {
  opaque

  can_attach(before, join.child, parent)
    and join.link == before.links[join.child]
    and after == attached(before, join.child, parent)
}
