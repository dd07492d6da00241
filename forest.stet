// Disjoint sets of the numbers 0..size, kept as trees, whose latest joins can be taken back.
//
// Paths aren't compressed. So a lookup only reads, and a join is undone by restoring two links.
// Putting the smaller tree under the larger is what keeps the paths short.
part proofs/forest

import cost
import ./logarithm { log2, log2_grows }

// A root's link is minus the number of nodes below it, and any other link is the parent plus one.
// That makes a new forest all zeros, which takes no real memory until it's written to.
pub type Forest {
  links: List<Int>,
  journal: List<Join>,
  shape: ProofOnly<Shape>,
  committed_shape: ProofOnly<Shape>,
}
  claim describes(@shape, @links)
  claim describes(@committed_shape, rewound(@links, @journal))

// A join that hasn't been committed. The child was a root then, and had this link.
type Join { child: Int, link: Int }

pub fn Forest.new(size: Size) -> Forest {
  claim result.roots() == range_list(0, size) and result.is_committed()
  claim result.is_balanced()

  links = List.filled(size, 0)
  proof separate_is_described(links)
  Forest {
    links,
    journal: [],
    shape: proof_only(separate(size)),
    committed_shape: proof_only(separate(size)),
  }
}

pub fn Forest.root(self, node: Int) -> Int {
  require 0 <= node < @links.size
  claim result == @roots()[node]
  claim cost.steps() <= log2(@roots().size) + @skews()[node] + 1

  proof log2_grows(@shape.tree_size(@roots()[node]), @links.size)
  var at = node
  while @links[at] > 0 {
    invariant 0 <= at < @links.size and @roots()[at] == @roots()[node]
    invariant cost.steps() <= @shape.depths[node] - @shape.depths[at]
    decreases @shape.depths[at]

    at = @links[at] - 1
  }

  at
}

pub fn Forest.has_root(self, node: Int) -> Bool { 0 <= node < @links.size and @links[node] <= 0 }

// Joins the trees of two different roots, with the smaller under the larger.
pub fn Forest.join(edit self, a: Int, b: Int) {
  require @has_root(a), @has_root(b), a != b
  claim is_attached(old @roots(), @roots(), a, b) or is_attached(old @roots(), @roots(), b, a)
  claim @skews() == old @skews()
  claim @committed_roots() == old @committed_roots()
    and @committed_skews() == old @committed_skews()

  if @links[a] > @links[b] { @attach(a, b) } else { @attach(b, a) }
}

// Puts one root under another, whatever their sizes.
pub fn Forest.attach(edit self, child: Int, parent: Int) {
  require @has_root(child), @has_root(parent), child != parent
  claim is_attached(old @roots(), @roots(), child, parent)
  claim @shape == attached(old @shape, child, parent)
  claim @committed_roots() == old @committed_roots()
    and @committed_skews() == old @committed_skews()

  proof attached_is_described(@shape, @links, child, parent)
  link = @links[child]
  @journal.push(Join { child, link })
  @links[parent] += link - 1
  @links[child] = parent + 1
  @shape = proof_only(attached(@shape, child, parent))
}

// Visits the two former roots of each join that was made since the last commit.
pub fn Forest.each_new_join(self, visit: fn(Int, Int)) {
  for join in @journal { visit(join.child, @links[join.child] - 1) }
}

// Keeps the joins that were made since the last commit.
pub fn Forest.commit(edit self) {
  claim @roots() == old @roots() and @skews() == old @skews() and @is_committed()

  @journal.clear()
  @committed_shape = @shape
}

// Takes back the joins that were made since the last commit.
pub fn Forest.roll_back(edit self) {
  claim @roots() == old @committed_roots()
    and @skews() == old @committed_skews()
    and @is_committed()

  while @journal.pop() is some(join) {
    // Undoing what's left of the journal always leads to the same links.
    invariant rewound(@links, @journal) == rewound(old @links, old @journal)

    parent = @links[join.child] - 1
    @links[parent] -= join.link - 1
    @links[join.child] = join.link
  }

  @shape = @committed_shape
}

// The claims are written in terms of these definitions, which are never compiled.

// The root of each node.
pub spec fn Forest.roots(self) -> [Int] { @shape.roots }

pub spec fn Forest.committed_roots(self) -> [Int] { @committed_shape.roots }

// For each node, how often its tree was put under a smaller one. Each time may add a link to its
// path.
pub spec fn Forest.skews(self) -> [Int] { @shape.skews }

pub spec fn Forest.committed_skews(self) -> [Int] { @committed_shape.skews }

pub spec fn Forest.is_balanced(self) -> Bool {
  (every skew in @skews() { skew == 0 }) and every skew in @committed_skews() { skew == 0 }
}

pub spec fn Forest.is_committed(self) -> Bool { @committed_shape == @shape and @journal.is_empty() }

pub spec fn is_root(roots: [Int], node: Int) -> Bool {
  0 <= node < roots.size and roots[node] == node
}

// The nodes that had one root now have another, and no others have moved.
pub spec fn is_attached(before: [Int], after: [Int], child: Int, parent: Int) -> Bool {
  after.size == before.size and every node in 0..before.size {
    after[node] == if before[node] == child { parent } else { before[node] }
  }
}

// Where the links lead from each node, and in how many steps.
spec data Shape { roots: List<Int>, depths: List<Int>, skews: List<Int> }

spec fn Shape.tree_size(self, root: Int) -> Int { @roots.count_of(root) }

spec fn describes(shape: Shape, links: [Int]) -> Bool {
  has_paths(shape, links) and is_shallow(shape, links)
}

spec fn has_paths(shape: Shape, links: [Int]) -> Bool {
  shape.roots.size == links.size
    and shape.depths.size == links.size
    and shape.skews.size == links.size
    and (every node in 0..links.size { is_root(shape.roots, shape.roots[node]) })
    and (every node in 0..links.size { (links[node] <= 0) == (shape.roots[node] == node) })
    and (every node in 0..links.size { shape.depths[node] >= 0 })
    and every node in 0..links.size {
      parent = links[node] - 1
      if parent >= 0 {
        parent < links.size
          and shape.roots[node] == shape.roots[parent]
          and shape.depths[node] == shape.depths[parent] + 1
      } else {
        shape.depths[node] == 0
      }
    }
}

// Each root knows its tree's size, and only a skew makes a path longer than that size's logarithm.
spec fn is_shallow(shape: Shape, links: [Int]) -> Bool {
  opaque

  require has_paths(shape, links)

  every node in 0..links.size {
    (links[node] > 0 or 1 - links[node] == shape.tree_size(node))
      and shape.depths[node] <= log2(1 - links[shape.roots[node]]) + shape.skews[node]
  }
}

spec fn separate(size: Int) -> Shape {
  zeros = range_list(0, size).map(_ => 0)
  Shape { roots: range_list(0, size), depths: zeros, skews: zeros }
}

spec fn attached(shape: Shape, child: Int, parent: Int) -> Shape {
  require shape.depths.size == shape.roots.size, shape.skews.size == shape.roots.size

  is_skewed = shape.tree_size(child) > shape.tree_size(parent)
  Shape {
    roots: shape.roots.map(root => if root == child { parent } else { root }),
    depths: range_list(0, shape.roots.size).map(node => {
      shape.depths[node] + if shape.roots[node] == child { 1 } else { 0 }
    }),
    skews: range_list(0, shape.roots.size).map(node => {
      shape.skews[node] + if is_skewed and shape.roots[node] == child { 1 } else { 0 }
    }),
  }
}

// The links as they were before the joins in a journal.
spec fn rewound(links: [Int], journal: [Join]) -> [Int] {
  claim result.size == links.size

  last = journal.last() else return links
  rewound(undone(links, last), journal[..journal.size - 1])
}

spec fn undone(links: [Int], join: Join) -> [Int] {
  parent = (links.get(join.child) else 0) - 1
  if not (0 <= parent < links.size) { return links }
  links.with_item_at(parent, links[parent] - join.link + 1).with_item_at(join.child, join.link)
}
