// Withdraws declarations, by undoing every turn back to the oldest of them, and then making the
// others again.
part of equated

import ./blocks { turn_reopens }
import ./facts { fact_is_undone, fact_of, facts_of, writes_are_facts }

// Why a withdrawal was refused: this is the first number given that no standing declaration has.
pub data NotStanding { number: Int }

NotStanding is Shown {
  fn text(self) -> Text { "no standing declaration has the number {@number}" }
}

// Withdraws the declarations that have these numbers. The array is then as if only the others had
// been made. It takes about as long as making every declaration since the oldest of these again.
pub fn EquatedArray.withdraw(edit self, numbers: [Int]) fails NotStanding {
  claim fails == any number in numbers { not (old self).stands(number) }
  claim if fails NotStanding { number } {
    numbers.first_where(each => not (old self).stands(each)) == number
  }

  claim if fails { identical(self, old self) }
  claim if succeeds {
    identical(
      @declarations(),
      (old self).declarations().filter(each => not numbers.has(each.number)),
    )
  }

  claim @last_number() == old @last_number() and @size() == old @size()
  claim @keeps_writes_of(old self)
  claim terminates

  var oldest = @log.size
  for done, number in numbers {
    invariant every given in numbers[..done] { @stands(given) }
    invariant 0 <= oldest <= @log.size
      and every kept in @log[..oldest] { not numbers[..done].has(kept.number) }

    oldest = min(oldest, @turn_of(number) else fail NotStanding { number })
  }

  proof writes_are_facts(@cells, facts_of(@log))
  undone = @undo_since(oldest)
  spec (kept, waiting) = (@log, undone.reversed())
  withdrawn = Set.of(numbers)
  @redo(undone, withdrawn)
  proof {
    filter_join(kept, waiting, each => not numbers.has(each.number))
    filter_all(kept, each => not numbers.has(each.number))
    filter_same(
      waiting,
      each => not numbers.has(each.number),
      each => not withdrawn.has(each.number),
    )
    withdrawal_keeps_writes(old self, self)
  }
}

// Removes a position's value, by withdrawing every standing write in its group. It looks through
// all the declarations, and then makes one withdrawal.
pub fn EquatedArray.clear(edit self, position: Int) fails Refusal {
  spec before = old self
  claim if 0 <= position < @size() { succeeds } else { fails :out_of_range }
  claim if fails { identical(self, before) }
  claim if succeeds and @last_number() < max_number {
    identical(
      @declarations(),
      before.declarations().filter(each => not before.is_write_in_group(each, position)),
    )
  }

  claim @last_number() == old @last_number() and @size() == old @size()
  claim @keeps_writes_of(before)
  claim terminates

  if not (0 <= position < @size()) { fail :out_of_range }
  numbers = @writes_in_group(position)
  @withdraw(numbers) catch _ { never }
  proof if @last_number < max_number {
    filter_same(
      before.log,
      each => not numbers.has(each.number),
      each => not before.is_write_in_group(each, position),
    )
  }
}

// Returns the numbers of the standing writes in a position's group.
fn EquatedArray.writes_in_group(self, position: Int) -> List<Int> {
  require 0 <= position < @size()
  claim every number in result {
    any each in @log { each.number == number and @is_write_in_group(each, position) }
  }

  claim every each in @log {
    if @is_write_in_group(each, position) { result.has(each.number) }
  }

  proof writes_are_facts(@cells, facts_of(@log))
  var numbers = List<Int>()
  for done, declaration in @log {
    invariant every number in numbers {
      any each in @log { each.number == number and @is_write_in_group(each, position) }
    }

    invariant every each in @log[..done] {
      if @is_write_in_group(each, position) { numbers.has(each.number) }
    }

    if declaration.statement is :set(at, _) and @are_tied(at, position) {
      numbers.push(declaration.number)
    }
  }

  numbers
}

fn EquatedArray.turn_of(self, number: Int) -> Size? {
  claim (result is not none) == @stands(number)
  claim if result is some(turn) {
    turn < @log.size and every earlier in @log[..turn] { earlier.number != number }
  }

  turn = @log.partition_point(declaration => declaration.number < number)
  if @log.get(turn)?.number == number { turn } else { none }
}

// Takes back the declarations from a turn on, and returns them, newest first.
fn EquatedArray.undo_since(edit self, turn: Size) -> List<Declaration<T>> {
  proved require turn <= @log.size
  claim identical(@log + result.reversed(), old @log) and @log.size == turn
  claim @size() == old @size() and @last_number == old @last_number

  var undone = List<Declaration<T>>()
  for _ in turn..@log.size {
    invariant identical(@log + undone.reversed(), old @log)
    invariant @size() == old @size() and @last_number == old @last_number

    undone.push(@undo_newest())
  }

  undone
}

fn EquatedArray.undo_newest(edit self) -> Declaration<T> {
  proved require not @log.is_empty()
  claim identical(@log + [result], old @log)
  claim @size() == old @size() and @last_number == old @last_number

  spec facts = facts_of(@log)
  proof writes_are_facts(@cells, facts)
  proof turn_reopens(@blocks, @cells.forest, @log.size - 1)
  declaration = @log.pop() else never
  @blocks.roll_back(edit @cells, @log.size)
  spec unjoined = @cells
  if declaration.statement is :set(position, _) { @cells.erase(position, @log.size) }
  proof fact_is_undone((old self).cells, unjoined, @cells, facts, @log.size)
  prove facts_of(@log) == facts[..@log.size]
  proof writes_are_logged(@cells, @log)
  declaration
}

// Makes the undone declarations again, but for those with these numbers.
fn EquatedArray.redo(edit self, take undone: List<Declaration<T>>, withdrawn: Set<Int>) {
  spec waiting = (old undone).reversed()
  proved require are_numbered(@log + waiting, @last_number)
  proved require every declaration in undone {
    fact_of(declaration.statement).fits(@grouping().size)
  }

  claim identical(@log, old @log + waiting.filter(each => not withdrawn.has(each.number)))
  claim @size() == old @size() and @last_number == old @last_number

  for done in 0..undone.size {
    invariant identical(undone, (old undone)[..waiting.size - done])
    invariant identical(
      @log,
      old @log + waiting[..done].filter(each => not withdrawn.has(each.number)),
    )
    invariant @size() == old @size() and @last_number == old @last_number
    invariant every i in done..waiting.size { @comes_next(waiting[i].number) }

    Declaration { number, statement } = take (undone.pop() else never)
    if withdrawn.has(number) { continue }

    // These were accepted along with more, so they can't conflict now.
    {
      match take statement {
        :set(position, value) => @add_write(number, position, value, on_conflict: :ignore)
        tie => @add_tie(Declaration { number, statement: tie }, on_conflict: :ignore)
      }
    } catch _ {
      never
    }
  }
}

// The claims are written in terms of these definitions, which are never compiled.

// The declaration is a write to this position, or to one that's tied to it.
pub spec fn EquatedArray.is_write_in_group(
  self,
  declaration: Declaration<T>,
  position: Int,
) -> Bool {
  declaration.statement is :set(at, _) and @grouping().get(at) == @grouping().get(position)
}
