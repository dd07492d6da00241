// Links the members of each group in a circle, so that one group can be listed without searching
// the whole array.
part proofs/rings

import ./forest { is_attached }
import ./groupings { group_is_listed, group_of }

pub type Rings {
  next: List<Int>,
  // The two members that each merge was given, oldest first.
  pub readonly merges: List<(Int, Int)>,
  layout: ProofOnly<Layout>,
  // The rings before each merge, and then the present ones.
  history: ProofOnly<List<Stage>>,
}
  claim @layout.labels.size == @next.size and describes(@layout, @next)
  claim @history.size == @merges.size + 1
  claim @history[@merges.size].next == @next and @history[@merges.size].layout == @layout
  claim every i, pair in @merges { leads_to(@history[i], pair, @history[i + 1]) }

// Starts with each number in a ring of its own.
pub fn Rings.new(size: Size) -> Rings {
  claim result.labels() == range_list(0, size) and result.merges.is_empty()

  next = List.filled_by(size, member => member)
  spec layout = separate(size)
  Rings {
    next,
    merges: [],
    layout: proof_only(layout),
    history: proof_only([Stage { next, layout }]),
  }
}

// Makes one ring of two. The members have to be in different rings, or this would split theirs.
pub fn Rings.merge(edit self, a: Int, b: Int) {
  require 0 <= a < @next.size, 0 <= b < @next.size
  proved require @labels()[a] != @labels()[b]
  claim is_attached(old @labels(), @labels(), (old @labels())[a], (old @labels())[b])
  claim @merges == old @merges + [(a, b)]
  claim every count in 0..@merges.size { @labels_after(count) == (old self).labels_after(count) }

  proof merged_is_described(@layout, @next, a, b)
  @next.swap(a, b)
  @merges.push((a, b))
  @layout = proof_only(merged(@layout, a, b))
  @history = proof_only(@history + [Stage { next: @next, layout: @layout }])
}

// Takes back the newest merge.
pub fn Rings.undo_merge(edit self) {
  proved require not @merges.is_empty()
  claim @merges == (old @merges)[..old @merges.size - 1]
  claim every count in 0..=@merges.size { @labels_after(count) == (old self).labels_after(count) }

  (a, b) = @merges.pop() else never
  @next.swap(a, b)
  @history = proof_only(@history[..@history.size - 1])
  @layout = proof_only(@history[@history.size - 1].layout)
}

// Returns the members of a ring, in ascending order.
pub fn Rings.members(self, start: Int) -> List<Int> {
  require 0 <= start < @next.size
  claim result == group_of(@labels(), start)
  claim terminates

  var members: List<Int> = [start], at = @next[start]
  proof walk_starts(@layout, @next, start)
  while at != start {
    invariant has_walked(@layout, start, members, at)
    decreases @next.size - members.size

    proof walk_goes_on(@layout, @next, start, members, at)
    if members.size >= @next.size { never }  // This lets `stet add` see that the loop ends.
    members.push(at)
    at = @next[at]
  }

  spec walked = members
  proof walk_ends(@layout, @next, start, members)
  members.sort()
  proof sorted_walk(members, walked, @labels(), start)
  members
}

// The claims are written in terms of these definitions, which are never compiled.

// A label for each number, which is the same for two numbers exactly when they're in one ring.
pub spec fn Rings.labels(self) -> [Int] { @layout.labels }

// The labels as they were after some of the merges.
pub spec fn Rings.labels_after(self, count: Int) -> [Int] {
  if @history.get(count) is some(stage) { stage.layout.labels } else { @labels() }
}

spec data Stage { next: List<Int>, layout: Layout }

spec fn leads_to(before: Stage, pair: (Int, Int), after: Stage) -> Bool {
  (a, b) = pair
  Stage { next, layout } = before
  layout.labels.size == next.size
    and describes(layout, next)
    and 0 <= a < next.size
    and 0 <= b < next.size
    and after.next == next.with_item_at(a, next[b]).with_item_at(b, next[a])
}

// For each number: its ring's label, its ring's size, and its seat, which counts round the ring
// from 0.
spec data Layout { labels: List<Int>, sizes: List<Int>, seats: List<Int> }
  where sizes.size == labels.size and seats.size == labels.size

spec fn describes(layout: Layout, next: [Int]) -> Bool {
  opaque

  require layout.labels.size == next.size

  (every p in 0..next.size { 0 <= layout.seats[p] < layout.sizes[p] })
    and (every p in 0..next.size { layout.is_next_seat(p, next[p]) })
    and every p in 0..next.size {
      every q in 0..next.size {
        if layout.labels[p] == layout.labels[q] {
          layout.sizes[p] == layout.sizes[q] and (p == q or layout.seats[p] != layout.seats[q])
        }
      }
    }
}

// q has the seat after p's.
spec fn Layout.is_next_seat(self, p: Int, q: Int) -> Bool {
  require 0 <= p < @labels.size

  0 <= q < @labels.size
    and @labels[q] == @labels[p]
    and @seats[q] == if @seats[p] + 1 == @sizes[p] { 0 } else { @seats[p] + 1 }
}

// How many links lead from one member of a ring to another.
spec fn Layout.distance(self, from: Int, to: Int) -> Int {
  require 0 <= from < @labels.size, 0 <= to < @labels.size

  @seats[to] - @seats[from] + if @seats[to] < @seats[from] { @sizes[from] } else { 0 }
}

spec fn separate(size: Int) -> Layout {
  numbers = range_list(0, size)
  Layout { labels: numbers, sizes: numbers.map(_ => 1), seats: numbers.map(_ => 0) }
}

// The merged ring goes round the first one as far as a, and then round the second as far as b.
spec fn merged(layout: Layout, a: Int, b: Int) -> Layout {
  require 0 <= a < layout.labels.size, 0 <= b < layout.labels.size

  Layout { labels, sizes, seats } = layout
  numbers = range_list(0, labels.size)
  Layout {
    labels: labels.map(label => if label == labels[a] { labels[b] } else { label }),
    sizes: numbers.map(p => {
      if labels[p] == labels[a] or labels[p] == labels[b] { sizes[a] + sizes[b] } else { sizes[p] }
    }),
    seats: numbers.map(p => {
      if labels[p] == labels[a] {
        sizes[a] - 1 - layout.distance(p, a)
      } else if labels[p] == labels[b] {
        sizes[a] + sizes[b] - 1 - layout.distance(p, b)
      } else {
        seats[p]
      }
    }),
  }
}
