// Gives a write or a tie the next turn, by changing the cells and then adding it to the log. Every
// declaration comes through here, when it's first made and when a withdrawal makes it again. It
// then keeps its number, which mustn't lower `last_number`, or a later one would be reused.
part of equated

import ./blocks { turn_ends }
import ./cells { OnConflict }
import ./declarations { value_at }
import ./equality { are_alike, are_equal, differ }
import ./facts { facts_of, places_match, refusal_follows, tie_follows, write_follows }
import ./forest { Forest }
import ./logarithm { log2 }
import ./lookups { are_few_lookups }
import ./mirror
import ./ties { tie_of }

// It would take centuries of calls to reach the largest Int. The numbers would then stop there,
// since a tie or a write mustn't panic, or be refused without a conflict.
fn EquatedArray.next_number(self) -> Int { @last_number.saturating_add(1) }

// Gives a write the next turn.
fn EquatedArray.add_write(
  edit self,
  number: Int,
  position: Int,
  take value: T,
  on_conflict: OnConflict,
) fails Refusal {
  proved require @comes_next(number)
  claim (fails :out_of_range) == not (0 <= position < @size())
  claim (fails :already_known(_))
    == (on_conflict is :refuse
      and (old self).known(position) is some(known)
      and differ(known, old value))
  claim if fails :already_known(named) { named == position }
  claim never fails :conflict(_, _)
  claim @grouping() == old @grouping()
  claim every p in 0..@size() {
    if succeeds and (old self).known(position) is none and @are_tied(p, position) {
      identical(@known(p), some(old value))
    } else {
      identical(@known(p), (old self).known(p))
    }
  }

  claim if succeeds {
    @appends(old self, number, :set(position, old value))
  } else {
    identical(self, old self)
  }

  claim if on_conflict is :refuse and succeeds { are_alike(@known(position), some(old value)) }
  claim if on_conflict is :refuse and (old self).shows_every_write() { @shows_every_write() }
  claim Forest.parent.calls.size <= log2(old @size()) + 1
  claim Forest.root.calls.size <= 1 and @block_joins() == old @block_joins()

  if not (0 <= position < @size()) { fail :out_of_range }
  root = @cells.root(position)
  if @cells.writes[root] is some(turn) {
    if on_conflict is :refuse
        and value_at(@log, turn) is some(known)
        and not are_equal(known, value) {
      fail :already_known(position)
    }
  } else {
    @cells.write(root, @log.size)
  }

  proof write_follows((old self).cells, @cells, facts_of(@log), position, @log.size)
  proof turn_ends(@blocks, @cells.forest, @log.size)
  @last_number = max(@last_number, number)  // It may be an old one, made again.
  @log.push(Declaration { number, statement: :set(position, value) })
  prove facts_of(@log) == facts_of(old @log) + [:write(position)]
}

// Gives a tie the next turn. It's inline because a caller mostly knows which kind of tie it has,
// and testing that again makes a short tie a few percent slower.
inline fn EquatedArray.add_tie(edit self, take declaration: Declaration<T>, on_conflict: OnConflict)
    fails Refusal {
  proved require @comes_next(declaration.number) and declaration.statement is not :set(_, _)
  spec tie = tie_of(old declaration.statement)
  claim (fails :out_of_range) == not tie.fits(@size())
  claim never fails :already_known(_)
  claim @size() == old @size()
  claim if fails :conflict(a, b) {
    on_conflict is :refuse and (old self).would_conflict(tie, a, b)
  }

  claim if succeeds {
    @adds(tie, old self) and (on_conflict is :ignore or @keeps_values_of(old self))
  } else {
    @reads_like(old self)
  }

  claim if succeeds {
    @appends(old self, old declaration.number, old declaration.statement)
  } else {
    @has_declarations_of(old self)
  }

  claim if on_conflict is :refuse { @keeps_writes_of(old self) }
  claim are_few_lookups(Forest.root.calls.size, succeeds, tie.length, @joins_since(old self))

  (place, facing, length) = @places_of(declaration.statement) else fail :out_of_range
  proof places_match(tie, @size())
  @blocks.tie(edit @cells, place, facing, length, @log, on_conflict) catch conflict {
    proof refusal_follows((old self).cells, @cells, facts_of(@log))
    fail :conflict(conflict.a, conflict.b)
  }

  proof tie_follows((old self).cells, @cells, facts_of(@log), tie)
  @last_number = max(@last_number, declaration.number)  // It may be an old one, made again.
  @log.push(declaration)
  prove facts_of(@log) == facts_of(old @log) + [:tie(tie)]
  proof if on_conflict is :refuse {
    values_are_kept(old self, self)
    tie_keeps_writes(old self, self)
  }
}

// Returns a tie's `place`, `facing` and `length` (see mirror.stet), or none if either stretch is
// outside the array.
fn EquatedArray.places_of(self, statement: Statement<T>) -> (Int, Int, Int)? {
  proved require statement is not :set(_, _)

  :tie(first, second, length) | :tie_reversed(first, second, length) = statement else never
  if not (@has_stretch(first, length) and @has_stretch(second, length)) { return none }
  if statement is :tie(_, _, _) { return (first, second, length) }
  (first, mirror.reversed_start(second, length, @size()), length)
}

fn EquatedArray.has_stretch(self, start: Int, length: Int) -> Bool {
  start >= 0 and length >= 0 and start <= @size() - length
}

// The claims are written in terms of these definitions, which are never compiled.

// The numbers start at 1 or more, and rise as far as the last one that was given out.
spec fn are_numbered<T: Owned>(log: [Declaration<T>], last_number: Int) -> Bool {
  last_number >= 0
    and (every declaration in log { 1 <= declaration.number <= last_number })
    and every j in 0..log.size {
      every i in 0..j { comes_after(log[j].number, log[i].number) }
    }
}

spec fn comes_after(number: Int, earlier: Int) -> Bool { number > earlier or number == max_number }

spec fn EquatedArray.comes_next(self, number: Int) -> Bool {
  number >= 1 and every declaration in @log { comes_after(number, declaration.number) }
}

spec fn EquatedArray.appends(
  self,
  before: EquatedArray<T>,
  number: Int,
  statement: Statement<T>,
) -> Bool {
  identical(@log, before.log + [Declaration { number, statement }])
    and @last_number == max(before.last_number, number)
}
