// An array in which whole stretches can be declared equal, forward or reversed, so that filling one
// position fills every position tied to it.

pub module

must not panic
must terminate

part proofs/equated

import ./blocks { Blocks, joins_are_few }
import ./cells { Cells, is_merged, keeps_values, value_shown }
import ./chains { firsts, group_is_listed, group_of, honors, honors_at, includes, is_first }
import ./counting { count_at_most }
import ./declarations { are_alike, are_equal, has_consistent_equality, value_at }
import ./forest { Forest }
import ./logarithm { log2 }
import ./mirror

// Positions count from 0. A call that reads requires a position inside the array, as an index does.
pub type EquatedArray<T: Owned + Equal> {
  cells: Cells,
  blocks: Blocks,
  log: List<Declaration<T>>,
  last_number: Int,
}
  claim @cells.is_before(@log.size) and @blocks.agrees_with(@cells.roots())

// A tie or a write that was accepted, with its `number` and its `statement`.
pub type Declaration<T: Owned> = declarations.Declaration<T>

// What was declared: `:tie(first, second, length)`, `:tie_reversed(first, second, length)` or
// `:set(position, value)`.
pub type Statement<T: Owned> = declarations.Statement<T>

// Why a tie or a write was refused. The array is then as it was before the call.
pub type Refusal =
  // The stretch or position isn't inside the array, or the length is negative.
  | out_of_range
  // The tie would connect these two positions, which hold different values.
  | conflict(Int, Int)
  // The write was to this position, which already has a different value.
  | already_known(Int)

Refusal is Shown {
  fn text(self) -> Text {
    match self {
      :out_of_range => "the stretch or position isn't inside the array"
      :conflict(a, b) => "it would tie positions {a} and {b}, which hold different values"
      :already_known(position) => "position {position} already has a different value"
    }
  }
}

// Why a withdrawal was refused: this is the first number given that no standing declaration has.
pub data NotStanding { number: Int }

NotStanding is Shown {
  fn text(self) -> Text { "no standing declaration has the number {@number}" }
}

// One link of a chain. The tie connects these two positions by itself, perhaps through its own
// overlap. Each step starts where the last one ended, no position is visited twice, and no two
// steps in a row cite the same tie.
pub data Step { from: Int, to: Int, tie: Cited }

// A standing tie, by its number, or the tie that you asked about.
pub type Cited = standing(Int) | proposed

// The number of the write whose value a position shows, and a chain from that write's position.
pub data Source { write: Int, chain: List<Step> }

// How declaring a tie would turn out.
pub type Verdict = accepted | out_of_range | conflict(Clash)

// The numbers of two writes of different values, and a chain from the earlier one's position to the
// later one's.
pub data Clash { earlier: Int, later: Int, chain: List<Step> }

// Makes an array with no ties and no values.
pub fn EquatedArray.new(size: Size) -> EquatedArray<T> {
  claim result.grouping() == range_list(0, size)
  claim every p in 0..size { result.known(p) is none }

  EquatedArray { cells: Cells.new(size), blocks: Blocks.new(), log: [], last_number: 0 }
}

pub fn EquatedArray.size(self) -> Size {
  claim result == @grouping().size

  @cells.size()
}

// Returns the number of groups that have no value yet. Each can be filled independently.
pub fn EquatedArray.free_choices(self) -> Int {
  claim result == range_list(0, @size()).count(p => @is_leader(p) and @known(p) is none)

  @cells.counts.free
}

// Returns the value that was set at a position, or at any that's tied to it.
pub fn EquatedArray.value(self, position: Int) -> read T? {
  require 0 <= position < @size()
  claim identical(result, @known(position))
  claim Forest.parent.calls.size <= log2(@size()) + 1

  value_at(@log, try @cells.write_shown_at(position))
}

// Returns the value of every position, in order.
pub fn EquatedArray.values<T: Owned + Equal + Copy>(self) -> List<T?> {
  claim result.size == @size() and every p in 0..@size() { identical(result[p], @known(p)) }
  claim Forest.root.calls.size <= @size()

  List.filled_by(@size(), position => @value(position))
}

// Returns whether a chain of ties connects two positions. Holding equal values doesn't tie them.
pub fn EquatedArray.are_tied(self, a: Int, b: Int) -> Bool {
  require 0 <= a < @size(), 0 <= b < @size()
  claim result == (@grouping()[a] == @grouping()[b])
  claim Forest.parent.calls.size <= 2 * (log2(@size()) + 1)

  @cells.root(a) == @cells.root(b)
}

// Returns a position and all those that are tied to it, in ascending order.
pub fn EquatedArray.group(self, position: Int) -> List<Int> {
  require 0 <= position < @size()
  claim result == group_of(@grouping(), position)
  claim terminates

  @cells.group(position)
}

// Returns the number of groups, with or without a value.
pub fn EquatedArray.group_count(self) -> Int {
  claim result == range_list(0, @size()).count(p => @is_leader(p))

  @cells.counts.groups
}

// Returns every group, ordered by their first positions. A position that's tied to no other is a
// group of its own.
pub fn EquatedArray.groups(self) -> List<List<Int>> {
  spec labels = @grouping()
  claim result == firsts(labels, @size()).map(first => group_of(labels, first))
  claim terminates

  // No position is left out or listed twice.
  claim every p in 0..@size() { result.count(group => group.has(p)) == 1 }
  claim result.size == @group_count()

  var groups = List<List<Int>>(), is_listed = List.filled(@size(), false)
  for position in 0..@size() {
    invariant groups == firsts(labels, position).map(first => group_of(labels, first))
    invariant is_listed.size == labels.size
    invariant every p in 0..labels.size { is_listed[p] == labels[..position].has(labels[p]) }
    invariant every p in 0..labels.size { groups.count(group => group.has(p)) == Int(is_listed[p]) }

    if is_listed[position] { continue }
    group = @group(position)
    spec was_listed = is_listed
    proof group_is_listed(labels, position)
    for done, member in group {
      invariant is_listed.size == labels.size
      invariant every p in 0..labels.size {
        is_listed[p] == (was_listed[p] or group[..done].has(p))
      }

      is_listed[member] = true
    }

    groups.push(group)
  }

  proof firsts_match_leaders(labels)
  groups
}

// Returns the number of the latest tie or write that was accepted, or 0 if there hasn't been one.
// Withdrawing that declaration doesn't change this.
pub fn EquatedArray.last_number(self) -> Int { @last_number }

// Returns the declarations that stand, in the order they were made.
pub fn EquatedArray.declarations(self) -> [Declaration<T>] { @log }

// Returns a chain of standing ties from a to b, or none if they aren't tied.
pub fn EquatedArray.why_tied(self, a: Int, b: Int) -> List<Step>? {
  require 0 <= a < @size(), 0 <= b < @size()

  if @are_tied(a, b) { steps(@cells, @log, a, b) } else { none }
}

// Returns where a position's value comes from, or none if it has no value. This also explains why a
// write to that position is refused.
pub fn EquatedArray.why_value(self, position: Int) -> Source? {
  require 0 <= position < @size()

  (write, start) = @write_at(try @cells.write_shown_at(position))
  Source { write, chain: steps(@cells, @log, start, position) }
}

// Returns how `tie` would turn out, and why, without declaring it. It's tried on a copy, so this
// takes time in proportion to the array's size.
pub fn EquatedArray.why_refused(self, first: Int, second: Int, length: Int) -> Verdict {
  @verdict(:tie(first, second, length))
}

// The same, for `tie_reversed`.
pub fn EquatedArray.why_refused_reversed(self, first: Int, second: Int, length: Int) -> Verdict {
  @verdict(:tie_reversed(first, second, length))
}

// Fills a position, and so every position that's tied to it, now or later.
pub fn EquatedArray.set(edit self, position: Int, take value: T) fails Refusal {
  claim (fails :out_of_range) == not (0 <= position < @size())
  claim (fails :already_known(_))
    == ((old self).known(position) is some(known) and known != old value)
  claim if fails :already_known(named) { named == position }
  claim never fails :conflict(_, _)
  claim terminates
  claim @grouping() == old @grouping()
  claim every p in 0..@size() {
    if succeeds and (old self).known(position) is none and @are_tied(p, position) {
      identical(@known(p), some(old value))
    } else {
      identical(@known(p), (old self).known(p))
    }
  }

  claim if fails { identical(self, old self) }
  claim Forest.parent.calls.size <= log2(old @size()) + 1
  claim Forest.root.calls.size <= 1 and @block_joins() == old @block_joins()

  @declare(:set(position, value))
}

// Declares that the stretch that starts at `second` repeats the one that starts at `first`. They
// may overlap.
pub fn EquatedArray.tie(edit self, first: Int, second: Int, length: Int) fails Refusal {
  spec tie = Tie { first, second, length, is_reversed: false }
  claim (fails :out_of_range) == not tie.fits(@size())
  claim never fails :already_known(_)
  claim terminates
  claim if fails :conflict(a, b) { (old self).would_conflict(tie, a, b) }
  claim if succeeds {
    @adds(tie, old self) and @keeps_values_of(old self)
  } else {
    @reads_like(old self)
  }

  claim if succeeds {
    Forest.root.calls.size <= 16 * (1 + @block_joins() - old @block_joins())
  } else {
    Forest.root.calls.size <= 6 * max(length, 0) and @block_joins() == old @block_joins()
  }

  @declare(:tie(first, second, length))
}

// Declares that the stretch that starts at `second` mirrors the one that starts at `first`. Each is
// named by its lowest position, so `first` is tied to `second + length - 1`. A stretch that mirrors
// itself is a palindrome.
pub fn EquatedArray.tie_reversed(edit self, first: Int, second: Int, length: Int) fails Refusal {
  spec tie = Tie { first, second, length, is_reversed: true }
  claim (fails :out_of_range) == not tie.fits(@size())
  claim never fails :already_known(_)
  claim terminates
  claim if fails :conflict(a, b) { (old self).would_conflict(tie, a, b) }
  claim if succeeds {
    @adds(tie, old self) and @keeps_values_of(old self)
  } else {
    @reads_like(old self)
  }

  claim if succeeds {
    Forest.root.calls.size <= 16 * (1 + @block_joins() - old @block_joins())
  } else {
    Forest.root.calls.size <= 6 * max(length, 0) and @block_joins() == old @block_joins()
  }

  @declare(:tie_reversed(first, second, length))
}

// Withdraws the declarations that have these numbers. The array is then as if only the others had
// been made. It takes about as long as making every declaration since the oldest of these again.
pub fn EquatedArray.withdraw(edit self, numbers: [Int]) fails NotStanding {
  var oldest = @log.size
  for number in numbers {
    oldest = min(oldest, @turn_of(number) else fail NotStanding { number })
  }

  withdrawn = Set.of(numbers)
  var later = List<Declaration<T>>()
  for _ in oldest..@log.size { later.push(@undo_newest()) }

  // These were accepted along with more, so they can't conflict now. Not comparing their values
  // again means that they all stay, even if the user's `==` is inconsistent.
  for _ in 0..later.size {
    declaration = later.pop() else never
    if not withdrawn.has(declaration.number) {
      @apply(declaration, is_checked: false) catch _ { never }
    }
  }
}

fn EquatedArray.verdict(self, tie: Statement<T>) -> Verdict {
  (first, second, length) = places(tie, @size()) else return :out_of_range
  var trial = copy @cells
  trial.join_stretches(first, second, length, @log, is_checked: true) catch conflict {
    // Making the tie regardless connects the two writes.
    trial.join_stretches(first, second, length, @log, is_checked: false) catch _ { never }
    one = @cells.write_shown_at(conflict.a) else never
    other = @cells.write_shown_at(conflict.b) else never
    (earlier, from) = @write_at(min(one, other))
    (later, to) = @write_at(max(one, other))
    return :conflict(Clash { earlier, later, chain: steps(trial, @log, from, to) })
  }

  :accepted
}

// Returns the number and the position of the write that was made at a turn.
fn EquatedArray.write_at(self, turn: Size) -> (Int, Int) {
  declaration = @log.get(turn) else never
  :set(position, _) = declaration.statement else never
  (declaration.number, position)
}

// The turn that follows the log is the proposed tie's.
fn steps<T: Owned>(cells: Cells, log: [Declaration<T>], from: Int, to: Int) -> List<Step> {
  cells.chain(from, to).map(hop => Step {
    from: hop.from,
    to: hop.to,
    tie: if log.get(hop.turn) is some(declaration) {
      :standing(declaration.number)
    } else {
      :proposed
    },
  })
}

fn EquatedArray.turn_of(self, number: Int) -> Size? {
  turn = @log.partition_point(declaration => declaration.number < number)
  if @log.get(turn)?.number == number { turn } else { none }
}

fn EquatedArray.declare(edit self, take statement: Statement<T>) fails Refusal {
  // It would take centuries of calls to reach the largest Int. The numbers would then stop there,
  // since a tie or a write mustn't panic, or be refused without a conflict.
  @apply(Declaration { number: @last_number.saturating_add(1), statement }, is_checked: true)
}

// Gives a declaration the next turn. If it isn't checked, no values are compared.
fn EquatedArray.apply(edit self, take declaration: Declaration<T>, is_checked: Bool) fails Refusal {
  if declaration.statement is :set(position, value) {
    if not (0 <= position < @size()) { fail :out_of_range }
    root = @cells.root(position)
    if @cells.writes[root] is some(turn) {
      if is_checked and value_at(@log, turn) is some(known) and not are_equal(known, value) {
        fail :already_known(position)
      }
    } else {
      @cells.write(root, @log.size)
    }
  } else {
    (first, second, length) = places(declaration.statement, @size()) else fail :out_of_range
    @blocks.tie(edit @cells, first, second, length, @log, is_checked) catch conflict {
      fail :conflict(conflict.a, conflict.b)
    }
  }

  @last_number = max(@last_number, declaration.number)
  @log.push(declaration)
}

fn EquatedArray.undo_newest(edit self) -> Declaration<T> {
  proved require not @log.is_empty()

  declaration = @log.pop() else never
  if declaration.statement is :set(position, _) {
    if not (0 <= position < @size()) { never }
    @cells.erase(position, @log.size)
  } else {
    @blocks.roll_back(edit @cells, @log.size)
  }

  declaration
}

// Returns the places where a tie's stretches start, and their length, if they're inside the array.
fn places<T: Owned>(statement: Statement<T>, size: Size) -> (Int, Int, Int)? {
  :tie(first, second, length) | :tie_reversed(first, second, length) = statement else return none
  if not (has_stretch(size, first, length) and has_stretch(size, second, length)) { return none }
  (
    first,
    if statement is :tie(_, _, _) { second } else { mirror.reversed_start(second, length, size) },
    length,
  )
}

fn has_stretch(size: Size, start: Int, length: Int) -> Bool {
  start >= 0 and length >= 0 and start <= size - length
}

// The claims are written in terms of these definitions, which are never compiled.

// A label for each position, which is the same for two positions exactly when they're tied.
pub spec fn EquatedArray.grouping(self) -> [Int] { @cells.roots() }

// The value that a position shows.
pub spec fn EquatedArray.known(self, position: Int) -> T? {
  value_shown(@grouping(), @cells.writes, @log, position)
}

// Each group has exactly one leader, so counting leaders counts groups.
pub spec fn EquatedArray.is_leader(self, position: Int) -> Bool {
  @grouping().get(position) == position
}

pub proof fn each_group_has_one_leader<T: Owned + Equal>(array: EquatedArray<T>, p: Int) {
  require 0 <= p < array.size()
  claim any q in 0..array.size() { array.is_leader(q) and array.are_tied(p, q) }
  claim every q in 0..array.size() {
    if array.is_leader(p) and array.is_leader(q) and array.are_tied(p, q) { p == q }
  }
}

// A tie's work is counted in lookups, which are calls of `Forest.root`. Beyond its first 16, an
// accepted tie only makes more by joining blocks, and an array has few such joins to make.
pub spec fn EquatedArray.block_joins(self) -> Int { @blocks.joins() }

pub proof fn block_joins_are_few<T: Owned + Equal>(array: EquatedArray<T>) {
  claim 0 <= 3 * array.block_joins() <= 2 * array.size() * (log2(array.size()) + 1)

  joins_are_few(array.blocks, array.grouping())
}

pub spec data Tie { first: Int, second: Int, length: Int, is_reversed: Bool }

pub spec fn Tie.fits(self, size: Int) -> Bool {
  @length >= 0
    and 0 <= @first
    and @first + @length <= size
    and 0 <= @second
    and @second + @length <= size
}

// The position that's declared equal to `first + offset`.
pub spec fn Tie.partner(self, offset: Int) -> Int {
  if @is_reversed { @second + @length - 1 - offset } else { @second + offset }
}

pub spec fn Tie.holds_in(self, labels: [Int]) -> Bool {
  every offset in 0..@length { labels.get(@first + offset) == labels.get(@partner(offset)) }
}

// The old ties and the new one hold, and nothing is tied unless a chain of them connects it.
pub spec fn EquatedArray.adds(self, tie: Tie, before: EquatedArray<T>) -> Bool {
  includes(@grouping(), before.grouping())
    and tie.holds_in(@grouping())
    and every labels: List<Int> {
      if includes(labels, before.grouping()) and tie.holds_in(labels) {
        includes(labels, @grouping())
      }
    }
}

// No value is lost or changed, and each is one that its group's leader already showed. If two
// values can be equal without being identical, as 0.0 and -0.0 are, a group may keep either.
pub spec fn EquatedArray.keeps_values_of(self, before: EquatedArray<T>) -> Bool {
  (every p in 0..@size() { before.known(p) is none or @known(p) is not none })
    and (not has_consistent_equality(before.log) or every p in 0..@size() {
      before.known(p) is none or are_alike(before.known(p), @known(p))
    })
    and every p in 0..@size() {
      identical(@known(p), before.known(@grouping().get(p) else p))
    }
}

// Positions a and b hold different values, and with this tie a chain would connect them.
pub spec fn EquatedArray.would_conflict(self, tie: Tie, a: Int, b: Int) -> Bool {
  @known(a) is some(x) and @known(b) is some(y) and x != y and every labels: List<Int> {
    if includes(labels, @grouping()) and tie.holds_in(labels) { labels.get(a) == labels.get(b) }
  }
}

// The two arrays have the same groups and values, and so the same counts.
pub spec fn EquatedArray.reads_like(self, other: EquatedArray<T>) -> Bool {
  @grouping() == other.grouping() and every p in 0..@size() { identical(@known(p), other.known(p)) }
}
