// An array in which whole stretches can be declared equal, forward or reversed, so that filling one
// position fills every position tied to it.

pub module

must not panic
must terminate

part fragments, reasons, withdrawal, proofs/equated

import ./blocks { Blocks, joins_are_few, turn_ends, turn_reopens }
import ./cells {
  Cells, are_logged, block_is_part, is_merged, keeps_values, value_shown, write_shown,
  writes_reach_roots,
}
import ./counting { count_at_most }
import ./declarations { value_at, value_of, written }
import ./equality { are_alike, are_equal, differ, has_consistent_equality, likeness_spreads }
import ./facts {
  fact_is_undone, fact_of, facts_make_groups, facts_of, facts_with, follows,
  follows_has_declared_joins, has_declared_joins, hops_are_declared, joins_are_declared,
  places_match, refusal_follows, tie_follows, ties_are_facts, ties_hold, write_follows,
  write_is_shown, writes_are_facts,
}
import ./forest { Forest, is_root }
import ./groupings { firsts, group_is_listed, group_of, honors, includes, is_first, is_storable }
import ./logarithm { log2 }
import ./mirror

const max_number = Int.max_value()

// Positions count from 0. A call that reads requires a position inside the array, as an index does.
pub type EquatedArray<T: Owned + Equal> {
  cells: Cells,
  blocks: Blocks,
  log: List<Declaration<T>>,
  last_number: Int,
}
  claim @cells.is_before(@log.size) and @blocks.agrees_with(@cells.forest, @log.size)
  claim follows(@cells, facts_of(@log)) and are_logged(@cells.writes, @log)
  claim are_numbered(@log, @last_number)

// A tie or a write that was accepted, with its `number` and its `statement`.
pub type Declaration<T: Owned> = declarations.Declaration<T>

// What was declared: `:tie(first, second, length)`, `:tie_reversed(first, second, length)` or
// `:set(position, value)`.
pub type Statement<T: Owned> = declarations.Statement<T>

// Why a tie, a write, a fragment or a `clear` was refused. The array is then as it was before the
// call.
pub type Refusal =
  // The stretch, fragment or position isn't inside the array, or the length is negative. This is
  // the only reason that `clear` is refused.
  | out_of_range
  // The tie would connect these two positions, which hold different values.
  | conflict(Int, Int)
  // This position would have two different values. The other is one that it shows, or one that an
  // earlier cell of the same fragment gives its group.
  | already_known(Int)

Refusal is Shown {
  fn text(self) -> Text {
    match self {
      :out_of_range => "the stretch or position isn't inside the array"
      :conflict(a, b) => "it would tie positions {a} and {b}, which hold different values"
      :already_known(position) => "position {position} would have two different values"
    }
  }
}

// Makes an array with no ties and no values.
pub fn EquatedArray.new(size: Size) -> EquatedArray<T> {
  claim result.grouping() == range_list(0, size)
  claim every p in 0..size { result.known(p) is none }
  claim result.declarations().is_empty()
    and result.last_number() == 0
    and result.shows_every_write()

  cells = Cells.new(size)
  EquatedArray { cells, blocks: Blocks.new(), log: [], last_number: 0 }
}

pub fn EquatedArray.size(self) -> Size {
  claim result == @grouping().size

  @cells.size()
}

// Returns the number of groups that have no value yet. Each can be filled independently.
pub fn EquatedArray.free_choices(self) -> Int {
  claim result == range_list(0, @size()).count(p => @is_leader(p) and @known(p) is none)

  @cells.counts.free
}

// Returns the value that was set at a position, or at any that's tied to it.
pub fn EquatedArray.value(self, position: Int) -> read T? {
  require 0 <= position < @size()
  claim identical(result, @known(position))
  claim Forest.parent.calls.size <= log2(@size()) + 1

  value_at(@log, try @cells.write_shown_at(position))
}

// Returns the value of every position, in order.
pub fn EquatedArray.values<T: Owned + Equal + Copy>(self) -> List<T?> {
  claim result.size == @size() and every p in 0..@size() { identical(result[p], @known(p)) }
  claim Forest.root.calls.size <= @size()

  List.filled_by(@size(), position => @value(position))
}

// Returns whether a chain of ties connects two positions. Holding equal values doesn't tie them.
pub fn EquatedArray.are_tied(self, a: Int, b: Int) -> Bool {
  require 0 <= a < @size(), 0 <= b < @size()
  claim result == (@grouping()[a] == @grouping()[b])
  claim Forest.parent.calls.size <= 2 * (log2(@size()) + 1)

  @cells.root(a) == @cells.root(b)
}

// Returns a position and all those that are tied to it, in ascending order.
pub fn EquatedArray.group(self, position: Int) -> List<Int> {
  require 0 <= position < @size()
  claim result == group_of(@grouping(), position)
  claim terminates

  @cells.group(position)
}

// Returns the number of groups, with or without a value.
pub fn EquatedArray.group_count(self) -> Int {
  claim result == range_list(0, @size()).count(p => @is_leader(p))

  @cells.counts.groups
}

// Returns every group, ordered by their first positions. A position that's tied to no other is a
// group of its own.
pub fn EquatedArray.groups(self) -> List<List<Int>> {
  spec labels = @grouping()
  claim result == firsts(labels, @size()).map(first => group_of(labels, first))
  claim terminates

  // No position is left out or listed twice.
  claim every p in 0..@size() { result.count(group => group.has(p)) == 1 }
  claim result.size == @group_count()

  var groups = List<List<Int>>(), is_listed = List.filled(@size(), false)
  for position in 0..@size() {
    invariant groups == firsts(labels, position).map(first => group_of(labels, first))
    invariant is_listed.size == labels.size
    invariant every p in 0..labels.size { is_listed[p] == labels[..position].has(labels[p]) }
    invariant every p in 0..labels.size { groups.count(group => group.has(p)) == Int(is_listed[p]) }

    if is_listed[position] { continue }
    group = @group(position)
    spec was_listed = is_listed
    proof group_is_listed(labels, position)
    for done, member in group {
      invariant is_listed.size == labels.size
      invariant every p in 0..labels.size {
        is_listed[p] == (was_listed[p] or group[..done].has(p))
      }

      is_listed[member] = true
    }

    groups.push(group)
  }

  proof firsts_match_leaders(labels)
  groups
}

// Returns the number of the latest tie or write that was accepted, or 0 if there hasn't been one.
// Withdrawing that declaration doesn't change this.
pub fn EquatedArray.last_number(self) -> Int {
  claim result == @last_number

  @last_number
}

// Returns the declarations that stand, in the order they were made.
pub fn EquatedArray.declarations(self) -> [Declaration<T>] {
  claim identical(result, @log)

  @log
}

// Fills a position, and so every position that's tied to it, now or later.
pub fn EquatedArray.set(edit self, position: Int, take value: T) fails Refusal {
  claim (fails :out_of_range) == not (0 <= position < @size())
  claim (fails :already_known(_))
    == ((old self).known(position) is some(known) and known != old value)
  claim if fails :already_known(named) { named == position }
  claim never fails :conflict(_, _)
  claim terminates
  claim @grouping() == old @grouping()
  claim every p in 0..@size() {
    if succeeds and (old self).known(position) is none and @are_tied(p, position) {
      identical(@known(p), some(old value))
    } else {
      identical(@known(p), (old self).known(p))
    }
  }

  claim if succeeds {
    @declares(:set(position, old value), old self)
  } else {
    identical(self, old self)
  }

  claim if succeeds { are_alike(@known(position), some(old value)) }
  claim if (old self).shows_every_write() { @shows_every_write() }
  claim Forest.parent.calls.size <= log2(old @size()) + 1
  claim Forest.root.calls.size <= 1 and @block_joins() == old @block_joins()

  @add_write(@next_number(), position, value, is_checked: true)
}

// Declares that the stretch that starts at `second` repeats the one that starts at `first`. They
// may overlap.
pub fn EquatedArray.tie(edit self, first: Int, second: Int, length: Int) fails Refusal {
  spec tie = Tie { first, second, length, is_reversed: false }
  claim (fails :out_of_range) == not tie.fits(@size())
  claim never fails :already_known(_)
  claim terminates
  claim if fails :conflict(a, b) { (old self).would_conflict(tie, a, b) }
  claim if succeeds {
    @adds(tie, old self) and @keeps_values_of(old self)
  } else {
    @reads_like(old self)
  }

  claim if succeeds {
    Forest.root.calls.size <= 16 * (1 + @block_joins() - old @block_joins())
  } else {
    Forest.root.calls.size <= 6 * max(length, 0) and @block_joins() == old @block_joins()
  }

  claim if succeeds {
    @declares(:tie(first, second, length), old self)
  } else {
    @has_declarations_of(old self)
  }

  claim @keeps_writes_of(old self)

  @add_tie(@next_number(), first, second, length, is_reversed: false, is_checked: true)
}

// Declares that the stretch that starts at `second` mirrors the one that starts at `first`. Each is
// named by its lowest position, so `first` is tied to `second + length - 1`. A stretch that mirrors
// itself is a palindrome.
pub fn EquatedArray.tie_reversed(edit self, first: Int, second: Int, length: Int) fails Refusal {
  spec tie = Tie { first, second, length, is_reversed: true }
  claim (fails :out_of_range) == not tie.fits(@size())
  claim never fails :already_known(_)
  claim terminates
  claim if fails :conflict(a, b) { (old self).would_conflict(tie, a, b) }
  claim if succeeds {
    @adds(tie, old self) and @keeps_values_of(old self)
  } else {
    @reads_like(old self)
  }

  claim if succeeds {
    Forest.root.calls.size <= 16 * (1 + @block_joins() - old @block_joins())
  } else {
    Forest.root.calls.size <= 6 * max(length, 0) and @block_joins() == old @block_joins()
  }

  claim if succeeds {
    @declares(:tie_reversed(first, second, length), old self)
  } else {
    @has_declarations_of(old self)
  }

  claim @keeps_writes_of(old self)

  @add_tie(@next_number(), first, second, length, is_reversed: true, is_checked: true)
}

// It would take centuries of calls to reach the largest Int. The numbers would then stop there,
// since a tie or a write mustn't panic, or be refused without a conflict.
fn EquatedArray.next_number(self) -> Int { @last_number.saturating_add(1) }

// Gives a write the next turn. If it isn't checked, its value isn't compared.
fn EquatedArray.add_write(edit self, number: Int, position: Int, take value: T, is_checked: Bool)
    fails Refusal {
  proved require @comes_next(number)
  claim (fails :out_of_range) == not (0 <= position < @size())
  claim (fails :already_known(_))
    == (is_checked and (old self).known(position) is some(known) and differ(known, old value))
  claim if fails :already_known(named) { named == position }
  claim never fails :conflict(_, _)
  claim @grouping() == old @grouping()
  claim every p in 0..@size() {
    if succeeds and (old self).known(position) is none and @are_tied(p, position) {
      identical(@known(p), some(old value))
    } else {
      identical(@known(p), (old self).known(p))
    }
  }

  claim if succeeds {
    @appends(old self, number, :set(position, old value))
  } else {
    identical(self, old self)
  }

  claim if is_checked and succeeds { are_alike(@known(position), some(old value)) }
  claim if is_checked and (old self).shows_every_write() { @shows_every_write() }
  claim Forest.parent.calls.size <= log2(old @size()) + 1
  claim Forest.root.calls.size <= 1 and @block_joins() == old @block_joins()

  if not (0 <= position < @size()) { fail :out_of_range }
  root = @cells.root(position)
  if @cells.writes[root] is some(turn) {
    if is_checked and value_at(@log, turn) is some(known) and not are_equal(known, value) {
      fail :already_known(position)
    }
  } else {
    @cells.write(root, @log.size)
  }

  proof write_follows((old self).cells, @cells, facts_of(@log), position, @log.size)
  proof turn_ends(@blocks, @cells.forest, @log.size)
  @last_number = max(@last_number, number)
  @log.push(Declaration { number, statement: :set(position, value) })
  prove facts_of(@log) == facts_of(old @log) + [:write(position)]
}

// Gives a tie the next turn. If it isn't checked, no values are compared.
fn EquatedArray.add_tie(
  edit self,
  number: Int,
  first: Int,
  second: Int,
  length: Int,
  is_reversed: Bool,
  is_checked: Bool,
) fails Refusal {
  spec tie = Tie { first, second, length, is_reversed }
  proved require @comes_next(number)
  claim (fails :out_of_range) == not tie.fits(@size())
  claim never fails :already_known(_)
  claim @size() == old @size()
  claim if fails :conflict(a, b) { is_checked and (old self).would_conflict(tie, a, b) }
  claim if succeeds {
    @adds(tie, old self) and (not is_checked or @keeps_values_of(old self))
  } else {
    @reads_like(old self)
  }

  claim if succeeds {
    @appends(
      old self,
      number,
      if is_reversed { :tie_reversed(first, second, length) } else { :tie(first, second, length) },
    )
  } else {
    @has_declarations_of(old self)
  }

  claim if is_checked { @keeps_writes_of(old self) }

  claim if succeeds {
    Forest.root.calls.size <= 16 * (1 + @block_joins() - old @block_joins())
  } else {
    Forest.root.calls.size <= 6 * max(length, 0) and @block_joins() == old @block_joins()
  }

  start = @second_start(first, second, length, is_reversed) else fail :out_of_range
  proof places_match(tie, @size())
  @blocks.tie(edit @cells, first, start, length, @log, is_checked) catch conflict {
    proof refusal_follows((old self).cells, @cells, facts_of(@log))
    fail :conflict(conflict.a, conflict.b)
  }

  proof tie_follows((old self).cells, @cells, facts_of(@log), tie)
  @last_number = max(@last_number, number)
  @log.push(Declaration {
    number,
    statement: if is_reversed {
      :tie_reversed(first, second, length)
    } else {
      :tie(first, second, length)
    },
  })

  prove facts_of(@log) == facts_of(old @log) + [:tie(tie)]
  proof if is_checked {
    values_are_kept(old self, self)
    tie_keeps_writes(old self, self)
  }
}

// Returns the place where a tie's second stretch starts, or none if either is outside the array.
fn EquatedArray.second_start(
  self,
  first: Int,
  second: Int,
  length: Int,
  is_reversed: Bool,
) -> Int? {
  if not (@has_stretch(first, length) and @has_stretch(second, length)) { return none }
  if is_reversed { mirror.reversed_start(second, length, @size()) } else { second }
}

fn EquatedArray.has_stretch(self, start: Int, length: Int) -> Bool {
  start >= 0 and length >= 0 and start <= @size() - length
}

// The claims are written in terms of these definitions, which are never compiled.

// A label for each position, which is the same for two positions exactly when they're tied.
pub spec fn EquatedArray.grouping(self) -> [Int] { @cells.roots() }

// The value that a position shows.
pub spec fn EquatedArray.known(self, position: Int) -> T? {
  value_shown(@grouping(), @cells.writes, @log, position)
}

// Each group has exactly one leader, so counting leaders counts groups.
pub spec fn EquatedArray.is_leader(self, position: Int) -> Bool {
  @grouping().get(position) == position
}

pub proof fn each_group_has_one_leader<T: Owned + Equal>(array: EquatedArray<T>, p: Int) {
  require 0 <= p < array.size()
  claim any q in 0..array.size() { array.is_leader(q) and array.are_tied(p, q) }
  claim every q in 0..array.size() {
    if array.is_leader(p) and array.is_leader(q) and array.are_tied(p, q) { p == q }
  }
}

pub spec fn EquatedArray.stands(self, number: Int) -> Bool {
  any declaration in @log { declaration.number == number }
}

// The statement was added to those that stood, with the next number.
pub spec fn EquatedArray.declares(self, statement: Statement<T>, before: EquatedArray<T>) -> Bool {
  @last_number == min(before.last_number + 1, max_number)
    and identical(@log, before.log + [Declaration { number: @last_number, statement }])
}

pub spec fn EquatedArray.has_declarations_of(self, other: EquatedArray<T>) -> Bool {
  identical(@log, other.log) and @last_number == other.last_number
}

// Each standing write's position shows its value, or an equal one. A new array is like this.
pub spec fn EquatedArray.shows_every_write(self) -> Bool {
  every declaration in @log {
    if declaration.statement is :set(position, value) { are_alike(@known(position), some(value)) }
  }
}

// If the array was like that before, it still is, unless `==` is inconsistent.
pub spec fn EquatedArray.keeps_writes_of(self, before: EquatedArray<T>) -> Bool {
  if before.shows_every_write() and has_consistent_equality(before.log) { @shows_every_write() }
}

// Whatever has been withdrawn, the groups are the smallest that honor the standing ties, and each
// value comes from a standing write in its group.
pub proof fn only_what_stands_counts<T: Owned + Equal>(array: EquatedArray<T>) {
  spec facts = facts_of(array.log)
  spec groups = array.grouping()
  claim ties_hold(facts, groups) and every fact in facts { fact.fits(groups.size) }
  claim every labels: List<Int> {
    if labels.size == groups.size and ties_hold(facts, labels) { includes(labels, groups) }
  }

  claim every p in 0..groups.size {
    if array.known(p) is some(shown) {
      any declaration in array.log {
        declaration.statement is :set(position, value)
          and identical(value, shown)
          and groups.get(position) == groups[p]
      }
    }
  }

  ties_are_facts(array.cells, facts)
  writes_are_facts(array.cells, facts)
  prove every labels: List<Int> {
    if labels.size == groups.size and ties_hold(facts, labels) { includes(labels, groups) }
  } by {
    facts_make_groups(array.cells, facts, labels)
  }
}

// A tie's work is counted in lookups, which are calls of `Forest.root`. Beyond its first 16, an
// accepted tie only makes more by joining blocks, and an array has few such joins to make.
pub spec fn EquatedArray.block_joins(self) -> Int { @blocks.joins() }

pub proof fn block_joins_are_few<T: Owned + Equal>(array: EquatedArray<T>) {
  claim 0 <= 3 * array.block_joins() <= 2 * array.size() * (log2(array.size()) + 1)

  joins_are_few(array.blocks, array.cells.forest, array.log.size)
}

pub spec data Tie { first: Int, second: Int, length: Int, is_reversed: Bool }

pub spec fn Tie.fits(self, size: Int) -> Bool {
  @length >= 0
    and 0 <= @first
    and @first + @length <= size
    and 0 <= @second
    and @second + @length <= size
}

// The position that's declared equal to `first + offset`.
pub spec fn Tie.partner(self, offset: Int) -> Int {
  if @is_reversed { @second + @length - 1 - offset } else { @second + offset }
}

pub spec fn Tie.holds_in(self, labels: [Int]) -> Bool {
  every offset in 0..@length { labels.get(@first + offset) == labels.get(@partner(offset)) }
}

// The tie connects positions a and b by itself, perhaps through its own overlap.
pub spec fn Tie.connects(self, size: Int, a: Int, b: Int) -> Bool {
  opaque

  every labels: List<Int> {
    if labels.size == size and @holds_in(labels) { labels.get(a) == labels.get(b) }
  }
}

// The old ties and the new one hold, and nothing is tied unless a chain of them connects it.
pub spec fn EquatedArray.adds(self, tie: Tie, before: EquatedArray<T>) -> Bool {
  includes(@grouping(), before.grouping())
    and tie.holds_in(@grouping())
    and every labels: List<Int> {
      if includes(labels, before.grouping()) and tie.holds_in(labels) {
        includes(labels, @grouping())
      }
    }
}

// No value is lost or changed, and each is one that its group's leader already showed. If two
// values can be equal without being identical, as 0.0 and -0.0 are, a group may keep either.
pub spec fn EquatedArray.keeps_values_of(self, before: EquatedArray<T>) -> Bool {
  (every p in 0..@size() { before.known(p) is none or @known(p) is not none })
    and (not has_consistent_equality(before.log) or every p in 0..@size() {
      before.known(p) is none or are_alike(before.known(p), @known(p))
    })
    and every p in 0..@size() {
      identical(@known(p), before.known(@grouping().get(p) else p))
    }
}

// Positions a and b hold different values, and with this tie a chain would connect them.
pub spec fn EquatedArray.would_conflict(self, tie: Tie, a: Int, b: Int) -> Bool {
  @known(a) is some(x) and @known(b) is some(y) and differ(x, y) and every labels: List<Int> {
    if includes(labels, @grouping()) and tie.holds_in(labels) { labels.get(a) == labels.get(b) }
  }
}

// The two arrays have the same groups and values, and so the same counts.
pub spec fn EquatedArray.reads_like(self, other: EquatedArray<T>) -> Bool {
  @grouping() == other.grouping() and every p in 0..@size() { identical(@known(p), other.known(p)) }
}

// The numbers start at 1 or more, and rise as far as the last one that was given out.
spec fn are_numbered<T: Owned>(log: [Declaration<T>], last_number: Int) -> Bool {
  last_number >= 0
    and (every declaration in log { 1 <= declaration.number <= last_number })
    and every j in 0..log.size {
      every i in 0..j { comes_after(log[j].number, log[i].number) }
    }
}

spec fn comes_after(number: Int, earlier: Int) -> Bool { number > earlier or number == max_number }

spec fn EquatedArray.comes_next(self, number: Int) -> Bool {
  number >= 1 and every declaration in @log { comes_after(number, declaration.number) }
}

spec fn EquatedArray.appends(
  self,
  before: EquatedArray<T>,
  number: Int,
  statement: Statement<T>,
) -> Bool {
  identical(@log, before.log + [Declaration { number, statement }])
    and @last_number == max(before.last_number, number)
}
