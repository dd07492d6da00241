// An array in which whole stretches can be declared equal, forward or reversed, so that filling one
// position fills every position tied to it.
//
// This file has the calls that tie, write and read. The others are in fragments.stet, reasons.stet
// and withdrawal.stet, and the terms that their claims use are in definitions.stet.

pub module

must not panic
must terminate

part definitions, fragments, reasons, turns, withdrawal, proofs/equated

import ./blocks { Blocks }
import ./cells { Cells, are_logged }
import ./declarations { value_at }
import ./equality { are_alike }
import ./facts { facts_of, follows }
import ./forest { Forest }
import ./groupings { firsts, group_is_listed, group_of }
import ./logarithm { log2 }
import ./lookups { are_few_lookups }

const max_number = Int.max_value()

// Positions count from 0. A call that reads requires a position inside the array, as an index does.
pub type EquatedArray<T: Owned + Equal> {
  cells: Cells,
  blocks: Blocks,
  log: List<Declaration<T>>,
  last_number: Int,  // The highest that was ever given out, whether or not it still stands.
}
  claim @cells.is_before(@log.size) and @blocks.agrees_with(@cells.forest, @log.size)
  claim follows(@cells, facts_of(@log)) and are_logged(@cells.writes, @log)
  claim are_numbered(@log, @last_number)

// A tie or a write that was accepted, with its `number` and its `statement`.
pub type Declaration<T: Owned> = declarations.Declaration<T>

// What was declared: `:tie(first, second, length)`, `:tie_reversed(first, second, length)` or
// `:set(position, value)`.
pub type Statement<T: Owned> = declarations.Statement<T>

// Why a tie, a write, a fragment or a `clear` was refused. The array is then as it was before the
// call.
pub type Refusal =
  // The stretch, fragment or position isn't inside the array, or the length is negative. This is
  // the only reason that `clear` is refused.
  | out_of_range
  // The tie would connect these two positions, which hold different values.
  | conflict(Int, Int)
  // This position would have two different values. The other is one that it shows, or one that an
  // earlier cell of the same fragment gives its group.
  | already_known(Int)

Refusal is Shown {
  fn text(self) -> Text {
    match self {
      :out_of_range => "the stretch or position isn't inside the array"
      :conflict(a, b) => "it would tie positions {a} and {b}, which hold different values"
      :already_known(position) => "position {position} would have two different values"
    }
  }
}

// Makes an array with no ties and no values.
pub fn EquatedArray.new(size: Size) -> EquatedArray<T> {
  claim result.grouping() == range_list(0, size)
  claim every p in 0..size { result.known(p) is none }
  claim result.declarations().is_empty()
    and result.last_number() == 0
    and result.shows_every_write()

  cells = Cells.new(size)
  EquatedArray { cells, blocks: Blocks.new(), log: [], last_number: 0 }
}

pub fn EquatedArray.size(self) -> Size {
  claim result == @grouping().size

  @cells.size()
}

// Returns the number of groups that have no value yet. Each can be filled independently.
pub fn EquatedArray.free_choices(self) -> Int {
  claim result == range_list(0, @size()).count(p => @is_leader(p) and @known(p) is none)

  @cells.counts.free
}

// Returns the value that was set at a position, or at any that's tied to it.
pub fn EquatedArray.value(self, position: Int) -> read T? {
  require 0 <= position < @size()
  claim identical(result, @known(position))
  claim Forest.parent.calls.size <= log2(@size()) + 1

  value_at(@log, try @cells.write_shown_at(position))
}

// Returns the value of every position, in order.
pub fn EquatedArray.values<T: Owned + Equal + Copy>(self) -> List<T?> {
  claim result.size == @size() and every p in 0..@size() { identical(result[p], @known(p)) }
  claim Forest.root.calls.size <= @size()

  List.filled_by(@size(), position => @value(position))
}

// Returns whether a chain of ties connects two positions. Holding equal values doesn't tie them.
pub fn EquatedArray.are_tied(self, a: Int, b: Int) -> Bool {
  require 0 <= a < @size(), 0 <= b < @size()
  claim result == (@grouping()[a] == @grouping()[b])
  claim Forest.parent.calls.size <= 2 * (log2(@size()) + 1)

  @cells.root(a) == @cells.root(b)
}

// Returns a position and all those that are tied to it, in ascending order.
pub fn EquatedArray.group(self, position: Int) -> List<Int> {
  require 0 <= position < @size()
  claim result == group_of(@grouping(), position)
  claim terminates

  @cells.group(position)
}

// Returns the number of groups, with or without a value.
pub fn EquatedArray.group_count(self) -> Int {
  claim result == range_list(0, @size()).count(p => @is_leader(p))

  @cells.counts.groups
}

// Returns every group, ordered by their first positions. A position that's tied to no other is a
// group of its own.
pub fn EquatedArray.groups(self) -> List<List<Int>> {
  spec labels = @grouping()
  claim result == firsts(labels, @size()).map(first => group_of(labels, first))
  claim terminates

  // No position is left out or listed twice.
  claim every p in 0..@size() { result.count(group => group.has(p)) == 1 }
  claim result.size == @group_count()

  var groups = List<List<Int>>(), is_listed = List.filled(@size(), false)
  for position in 0..@size() {
    invariant groups == firsts(labels, position).map(first => group_of(labels, first))
    invariant is_listed.size == labels.size
    invariant every p in 0..labels.size { is_listed[p] == labels[..position].has(labels[p]) }
    invariant every p in 0..labels.size { groups.count(group => group.has(p)) == Int(is_listed[p]) }

    if is_listed[position] { continue }
    group = @group(position)
    spec was_listed = is_listed
    proof group_is_listed(labels, position)
    for done, member in group {
      invariant is_listed.size == labels.size
      invariant every p in 0..labels.size {
        is_listed[p] == (was_listed[p] or group[..done].has(p))
      }

      is_listed[member] = true
    }

    groups.push(group)
  }

  proof firsts_match_leaders(labels)
  groups
}

// Returns the number of the latest tie or write that was accepted, or 0 if there hasn't been one.
// Withdrawing that declaration doesn't change this.
pub fn EquatedArray.last_number(self) -> Int {
  claim result == @last_number

  @last_number
}

// Returns the declarations that stand, in the order they were made.
pub fn EquatedArray.declarations(self) -> [Declaration<T>] {
  claim identical(result, @log)

  @log
}

// Fills a position, and so every position that's tied to it, now or later.
pub fn EquatedArray.set(edit self, position: Int, take value: T) fails Refusal {
  claim (fails :out_of_range) == not (0 <= position < @size())
  claim (fails :already_known(_))
    == ((old self).known(position) is some(known) and known != old value)
  claim if fails :already_known(named) { named == position }
  claim never fails :conflict(_, _)
  claim terminates
  claim @grouping() == old @grouping()
  claim every p in 0..@size() {
    if succeeds and (old self).known(position) is none and @are_tied(p, position) {
      identical(@known(p), some(old value))
    } else {
      identical(@known(p), (old self).known(p))
    }
  }

  claim if succeeds {
    @declares(:set(position, old value), old self)
  } else {
    identical(self, old self)
  }

  claim if succeeds { are_alike(@known(position), some(old value)) }
  claim if (old self).shows_every_write() { @shows_every_write() }
  claim Forest.parent.calls.size <= log2(old @size()) + 1
  claim Forest.root.calls.size <= 1 and @block_joins() == old @block_joins()

  @add_write(@next_number(), position, value, on_conflict: :refuse)
}

// Declares that the stretch that starts at `second` repeats the one that starts at `first`. They
// may overlap.
pub fn EquatedArray.tie(edit self, first: Int, second: Int, length: Int) fails Refusal {
  spec tie = Tie { first, second, length, is_reversed: false }
  claim (fails :out_of_range) == not tie.fits(@size())
  claim never fails :already_known(_)
  claim terminates
  claim if fails :conflict(a, b) { (old self).would_conflict(tie, a, b) }
  claim if succeeds {
    @adds(tie, old self) and @keeps_values_of(old self)
  } else {
    @reads_like(old self)
  }

  claim if succeeds {
    @declares(:tie(first, second, length), old self)
  } else {
    @has_declarations_of(old self)
  }

  claim @keeps_writes_of(old self)
  claim are_few_lookups(Forest.root.calls.size, succeeds, length, @joins_since(old self))

  number = @next_number()
  @add_tie(Declaration { number, statement: :tie(first, second, length) }, on_conflict: :refuse)
}

// Declares that the stretch that starts at `second` mirrors the one that starts at `first`. Each is
// named by its lowest position, so `first` is tied to `second + length - 1`. A stretch that mirrors
// itself is a palindrome.
pub fn EquatedArray.tie_reversed(edit self, first: Int, second: Int, length: Int) fails Refusal {
  spec tie = Tie { first, second, length, is_reversed: true }
  claim (fails :out_of_range) == not tie.fits(@size())
  claim never fails :already_known(_)
  claim terminates
  claim if fails :conflict(a, b) { (old self).would_conflict(tie, a, b) }
  claim if succeeds {
    @adds(tie, old self) and @keeps_values_of(old self)
  } else {
    @reads_like(old self)
  }

  claim if succeeds {
    @declares(:tie_reversed(first, second, length), old self)
  } else {
    @has_declarations_of(old self)
  }

  claim @keeps_writes_of(old self)
  claim are_few_lookups(Forest.root.calls.size, succeeds, length, @joins_since(old self))

  number = @next_number()
  @add_tie(
    Declaration { number, statement: :tie_reversed(first, second, length) },
    on_conflict: :refuse,
  )
}
