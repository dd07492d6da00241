// Disjoint sets of the numbers 0..size, kept as trees, whose latest joins can be taken back.
//
// Paths aren't compressed. So a lookup only reads, and a join is undone by restoring two links.
// Putting the smaller tree under the larger is what keeps the paths short.

// A root's link is minus the number of nodes below it, and any other link is the parent plus one.
// That makes a new forest all zeros, which takes no real memory until it's written to.
pub type Forest { links: List<Int>, journal: List<Join> }

// A join that hasn't been committed. The child was a root then, and had this link.
type Join { child: Int, link: Int }

pub fn Forest.new(size: Size) -> Forest { Forest { links: List.filled(size, 0), journal: [] } }

pub fn Forest.root(self, node: Int) -> Int {
  var at = node
  while @links[at] > 0 { at = @links[at] - 1 }
  at
}

// Joins the trees of two different roots, with the smaller under the larger.
pub fn Forest.join(edit self, a: Int, b: Int) {
  if @links[a] > @links[b] { @attach(a, b) } else { @attach(b, a) }
}

// Puts one root under another, whatever their sizes.
pub fn Forest.attach(edit self, child: Int, parent: Int) {
  link = @links[child]
  @journal.push(Join { child, link })
  @links[parent] += link - 1
  @links[child] = parent + 1
}

// Visits the two former roots of each join that was made since the last commit.
pub fn Forest.each_new_join(self, visit: fn(Int, Int)) {
  for join in @journal { visit(join.child, @links[join.child] - 1) }
}

// Keeps the joins that were made since the last commit.
pub fn Forest.commit(edit self) { @journal.clear() }

// Takes back the joins that were made since the last commit.
pub fn Forest.roll_back(edit self) {
  while @journal.pop() is some(join) {
    parent = @links[join.child] - 1
    @links[parent] -= join.link - 1
    @links[join.child] = join.link
  }
}
