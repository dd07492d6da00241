// The terms in which the public calls' claims are written, and what holds of every array. A user's
// own proofs can use these too. Nothing here is compiled.
part of equated

import ./blocks { joins_are_few }
import ./cells { value_shown }
import ./equality { are_alike, differ, has_consistent_equality }
import ./facts { facts_make_groups, facts_of, ties_are_facts, ties_hold, writes_are_facts }
import ./groupings { includes }
import ./logarithm { log2 }
import ./ties

// A tie as the claims see it, with its `first`, `second`, `length` and `is_reversed`.
pub type Tie = ties.Tie

// A label for each position, which is the same for two positions exactly when they're tied.
pub spec fn EquatedArray.grouping(self) -> [Int] { @cells.roots() }

// The value that a position shows.
pub spec fn EquatedArray.known(self, position: Int) -> T? {
  value_shown(@grouping(), @cells.writes, @log, position)
}

// Each group has exactly one leader, so counting leaders counts groups.
pub spec fn EquatedArray.is_leader(self, position: Int) -> Bool {
  @grouping().get(position) == position
}

pub proof fn each_group_has_one_leader<T: Owned + Equal>(array: EquatedArray<T>, p: Int) {
  require 0 <= p < array.size()
  claim any q in 0..array.size() { array.is_leader(q) and array.are_tied(p, q) }
  claim every q in 0..array.size() {
    if array.is_leader(p) and array.is_leader(q) and array.are_tied(p, q) { p == q }
  }
}

pub spec fn EquatedArray.stands(self, number: Int) -> Bool {
  any declaration in @log { declaration.number == number }
}

// The statement was added to those that stood, with the next number.
pub spec fn EquatedArray.declares(self, statement: Statement<T>, before: EquatedArray<T>) -> Bool {
  @last_number == min(before.last_number + 1, max_number)
    and identical(@log, before.log + [Declaration { number: @last_number, statement }])
}

pub spec fn EquatedArray.has_declarations_of(self, other: EquatedArray<T>) -> Bool {
  identical(@log, other.log) and @last_number == other.last_number
}

// Each standing write's position shows its value, or an equal one. A new array is like this.
pub spec fn EquatedArray.shows_every_write(self) -> Bool {
  every declaration in @log {
    if declaration.statement is :set(position, value) { are_alike(@known(position), some(value)) }
  }
}

// If the array was like that before, it still is, unless `==` is inconsistent.
pub spec fn EquatedArray.keeps_writes_of(self, before: EquatedArray<T>) -> Bool {
  if before.shows_every_write() and has_consistent_equality(before.log) { @shows_every_write() }
}

// Whatever has been withdrawn, the groups are the smallest that honor the standing ties, and each
// value comes from a standing write in its group.
pub proof fn only_what_stands_counts<T: Owned + Equal>(array: EquatedArray<T>) {
  spec facts = facts_of(array.log)
  spec groups = array.grouping()
  claim ties_hold(facts, groups) and every fact in facts { fact.fits(groups.size) }
  claim every labels: List<Int> {
    if labels.size == groups.size and ties_hold(facts, labels) { includes(labels, groups) }
  }

  claim every p in 0..groups.size {
    if array.known(p) is some(shown) {
      any declaration in array.log {
        declaration.statement is :set(position, value)
          and identical(value, shown)
          and groups.get(position) == groups[p]
      }
    }
  }

  ties_are_facts(array.cells, facts)
  writes_are_facts(array.cells, facts)
  prove every labels: List<Int> {
    if labels.size == groups.size and ties_hold(facts, labels) { includes(labels, groups) }
  } by {
    facts_make_groups(array.cells, facts, labels)
  }
}

// An accepted tie only makes many lookups by joining blocks (see lookups.stet), and an array has
// few such joins to make.
pub spec fn EquatedArray.block_joins(self) -> Int { @blocks.joins() }

pub spec fn EquatedArray.joins_since(self, before: EquatedArray<T>) -> Int {
  @block_joins() - before.block_joins()
}

pub proof fn block_joins_are_few<T: Owned + Equal>(array: EquatedArray<T>) {
  claim 0 <= 3 * array.block_joins() <= 2 * array.size() * (log2(array.size()) + 1)

  joins_are_few(array.blocks, array.cells.forest, array.log.size)
}

// The old ties and the new one hold, and nothing is tied unless a chain of them connects it.
pub spec fn EquatedArray.adds(self, tie: Tie, before: EquatedArray<T>) -> Bool {
  includes(@grouping(), before.grouping())
    and tie.holds_in(@grouping())
    and every labels: List<Int> {
      if includes(labels, before.grouping()) and tie.holds_in(labels) {
        includes(labels, @grouping())
      }
    }
}

// No value is lost or changed, and each is one that its group's leader already showed. If two
// values can be equal without being identical, as 0.0 and -0.0 are, a group may keep either.
pub spec fn EquatedArray.keeps_values_of(self, before: EquatedArray<T>) -> Bool {
  (every p in 0..@size() { before.known(p) is none or @known(p) is not none })
    and (not has_consistent_equality(before.log) or every p in 0..@size() {
      before.known(p) is none or are_alike(before.known(p), @known(p))
    })
    and every p in 0..@size() {
      identical(@known(p), before.known(@grouping().get(p) else p))
    }
}

// Positions a and b hold different values, and with this tie a chain would connect them.
pub spec fn EquatedArray.would_conflict(self, tie: Tie, a: Int, b: Int) -> Bool {
  @known(a) is some(x) and @known(b) is some(y) and differ(x, y) and every labels: List<Int> {
    if includes(labels, @grouping()) and tie.holds_in(labels) { labels.get(a) == labels.get(b) }
  }
}

// The two arrays have the same groups and values, and so the same counts.
pub spec fn EquatedArray.reads_like(self, other: EquatedArray<T>) -> Bool {
  @grouping() == other.grouping() and every p in 0..@size() { identical(@known(p), other.known(p)) }
}
