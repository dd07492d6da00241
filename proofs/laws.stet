// The lemmas behind the laws in proved.stet.
part of proved

proof fn closure_grows(start: [Int], calls: [Call], done: Int, before: [Int], after: [Int]) {
  require 0 <= done < calls.size,
    is_closure(start, calls[..done], before),
    is_closure(before, [calls[done]], after)
  claim is_closure(start, calls[..done + 1], after)
}

// Any array that has the old ties and values, and this tie, has all that the tie added.
proof fn tie_adds_nothing_else(before: EquatedArray<Int>, after: EquatedArray<Int>, tie: Tie) {
  require after.adds(tie, before), after.keeps_values_of(before)
  claim every other: EquatedArray<Int> {
    if extends(other, before) and tie.holds_in(other.grouping()) { extends(other, after) }
  }

  prove every other: EquatedArray<Int> {
    if extends(other, before) and tie.holds_in(other.grouping()) { extends(other, after) }
  } by {
    prove includes(other.grouping(), after.grouping())
    prove every p in 0..after.size() {
      after.known(p) is none or other.known(p) == after.known(p)
    } by {
      spec leader = after.grouping()[p]
      prove after.known(p) == before.known(leader)
      prove other.grouping()[leader] == other.grouping()[p]
      prove other.known(leader) == other.known(p)
    }
  }
}

proof fn hold_in_any_order(calls: [Call], reordered: [Call], array: EquatedArray<Int>) {
  require is_permutation(calls, reordered), all_hold(calls, array)
  claim all_hold(reordered, array)
}

proof fn same_groups(one: [Int], other: [Int]) {
  require includes(one, other), includes(other, one)
  claim firsts(one, one.size).map(first => group_of(one, first))
    == firsts(other, other.size).map(first => group_of(other, first))

  prove every p in 0..one.size { is_first(one, p) == is_first(other, p) }
  prove firsts(one, one.size) == firsts(other, other.size)
}

// The two arrays may have different leaders, so each of one's is paired with its group's in the
// other.
proof fn no_more_free(one: EquatedArray<Int>, other: EquatedArray<Int>) {
  require extends(one, other), extends(other, one)
  claim range_list(0, one.size()).count(p => one.is_leader(p) and one.known(p) is none)
    <= range_list(0, other.size()).count(p => other.is_leader(p) and other.known(p) is none)

  count_at_most(
    one.size(),
    p => one.is_leader(p) and one.known(p) is none,
    p => other.is_leader(p) and other.known(p) is none,
    p => other.grouping().get(p) else p,
  )
}

// Their `==` is consistent, and is all that `agree` and `differ` mean.
proof fn integers_compare_as_usual(array: EquatedArray<Int>) {
  claim has_consistent_equality(array.declarations())
  claim every a: Int {
    every b: Int { agree(a, b) == (a == b) and differ(a, b) == (a != b) }
  }
}

// The same, for the words that the law about floats uses.
proof fn floats_compare_as_usual(array: EquatedArray<F64>) {
  claim has_consistent_equality(array.declarations())
  claim every a: F64 {
    every b: F64 { agree(a, b) == (a == b) }
  }
}

proof fn standing_calls_hold(array: EquatedArray<Int>, calls: [Call]) {
  spec log = array.declarations()

  require array.shows_every_write(),
    calls.size == log.size,
    every i, call in calls { call == call_of(log[i]) }

  claim all_hold(calls, array)

  only_what_stands_counts(array)
  prove every i, call in calls { call.holds_in(array) } by {
    prove facts.facts_of(log)[i] == facts.fact_of(log[i].statement)
  }
}

proof fn nothing_else_holds(array: EquatedArray<Int>, other: EquatedArray<Int>, calls: [Call]) {
  spec log = array.declarations()

  require calls.size == log.size, every i, call in calls { call == call_of(log[i]) }
  require all_hold(calls, other), other.grouping().size == array.grouping().size

  claim extends(other, array)

  only_what_stands_counts(array)
  prove every i in 0..log.size { calls[i].holds_in(other) }
  prove facts.ties_hold(facts.facts_of(log), other.grouping())
  prove includes(other.grouping(), array.grouping())
  prove every declaration in log {
    if declaration.statement is :set(position, value) { other.known(position) == value }
  }
}

proof fn conflict_leaves_no_room(array: EquatedArray<Int>, tie: Tie, a: Int, b: Int) {
  require array.would_conflict(tie, a, b)
  claim not array.has_room_for(tie)

  integers_compare_as_usual(array)
}

proof fn accepted_tie_has_no_conflict(
  before: EquatedArray<Int>,
  after: EquatedArray<Int>,
  tie: Tie,
) {
  require after.adds(tie, before), after.keeps_values_of(before)
  claim every a in 0..before.size() {
    every b in 0..before.size() { not before.would_conflict(tie, a, b) }
  }

  integers_compare_as_usual(before)
}

// The second array has the first one's declarations, but for the writes in a position's group.
spec fn is_cleared(before: EquatedArray<Int>, after: EquatedArray<Int>, position: Int) -> Bool {
  after.grouping().size == before.grouping().size
    and (every kept in after.declarations() {
      before.declarations().has(kept) and not before.is_write_in_group(kept, position)
    })
    and every each in before.declarations() {
      before.is_write_in_group(each, position) or after.declarations().has(each)
    }
}

proof fn clearing_keeps_groups(before: EquatedArray<Int>, after: EquatedArray<Int>, position: Int) {
  require is_cleared(before, after, position)
  claim includes(after.grouping(), before.grouping())
  claim includes(before.grouping(), after.grouping())

  only_what_stands_counts(before)
  only_what_stands_counts(after)
  prove facts.ties_hold(facts.facts_of(before.declarations()), after.grouping())
  prove facts.ties_hold(facts.facts_of(after.declarations()), before.grouping())
}

proof fn clearing_keeps_values(before: EquatedArray<Int>, after: EquatedArray<Int>, position: Int) {
  require is_cleared(before, after, position), 0 <= position < before.size()
  require includes(after.grouping(), before.grouping())
  require includes(before.grouping(), after.grouping())
  require before.shows_every_write(), after.shows_every_write()
  claim every p in 0..after.size() {
    after.known(p) == if before.are_tied(p, position) { none } else { before.known(p) }
  }

  prove every p in 0..after.size() {
    after.known(p) == if before.are_tied(p, position) { none } else { before.known(p) }
  } by {
    if source_of(after, p) is some(write) {
      prove before.declarations().has(write) and not before.is_write_in_group(write, position)
      source_is_shown(before, write, p)
    }

    if source_of(before, p) is some(write) and not before.are_tied(p, position) {
      source_is_shown(after, write, p)
    }
  }
}

// A standing write in a position's group, of the value that it shows.
spec fn source_of(array: EquatedArray<Int>, p: Int) -> Declaration<Int>? {
  opaque

  require 0 <= p < array.size()
  claim (result is none) == (array.known(p) is none) by { only_what_stands_counts(array) }
  claim if result is some(write) {
    array.declarations().has(write)
      and array.is_write_in_group(write, p)
      and value_of(write) == array.known(p)
  }

  array.declarations().first_where(each => {
    array.is_write_in_group(each, p) and value_of(each) == array.known(p)
  })
}

proof fn source_is_shown(array: EquatedArray<Int>, write: Declaration<Int>, p: Int) {
  require array.shows_every_write(), array.declarations().has(write)
  require array.is_write_in_group(write, p)
  claim array.known(p) == value_of(write)
}
