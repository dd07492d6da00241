// This file is only here for its proofs. The package's users can't import it.
//
// A claim about one call is on that call, in equated.stet or one of its parts. This file has those
// claims proved for more types of value, and then states the laws about several calls, such as that
// their order doesn't matter. The laws' lemmas are in proofs/laws.stet.
part proofs/laws

import ./counting { count_at_most }
import ./declarations { value_of }
import ./equality { agree, are_equal, differ, has_consistent_equality }
import ./equated {
  Declaration, EquatedArray, Refusal, Tie, Verdict, block_joins_are_few, only_what_stands_counts,
}
import ./facts
import ./forest { Forest }
import ./groupings { firsts, group_of, includes, is_first }
import ./logarithm { log2 }
import ./lookups { are_few_lookups, lookups_per_join, lookups_per_refused_cell }

// A generic function is only proved for the types that it's given, and an importer's release proves
// some of the claims again for its own. So give it the kinds of value whose `==` differs.
pub data Thread { name: Text, tags: Set<Text> }
pub type Roughly { amount: Int }

Roughly is Equal {
  fn equals(self, other: Roughly) -> Bool { i128(@amount) - other.amount is -1..=1 }
}

pub fn use_each_kind(text: Text, number: F64, thread: Thread, roughly: Roughly) {
  use_each_call(text)
  use_each_call(number)
  use_each_call(thread)
  use_each_call(roughly)
}

fn use_each_call<T: Owned + Equal + Copy>(value: T) {
  // The package's words for comparing values mean just what `==` does.
  claim every other: T {
    are_equal(value, other) == (value == other)
      and agree(value, other) == (value == other)
      and differ(value, other) == (value != other)
  }

  var array = EquatedArray<T>.new(2)
  array.set(0, value)
  array.set_fragment(0, [none, value])
  array.tie(0, 1, 1)
  array.tie_reversed(0, 0, 2)
  _ = (array.values(), array.are_tied(0, 1), array.group_count(), array.free_choices())
  _ = (array.group(0), array.groups())
  _ = (array.why_tied(0, 1), array.why_value(1))
  _ = (array.why_refused(0, 1, 1), array.why_refused_reversed(0, 0, 2))
  array.withdraw([array.last_number(), array.declarations().size])
  array.clear(0)
}

// The laws below are about several calls, and make only those that the package's users can.

pub type Call = tie(Int, Int, Int) | tie_reversed(Int, Int, Int) | set(Int, Int)

// Makes one call. The claims of `make_all` say the same of a list of them.
pub fn make(edit array: EquatedArray<Int>, call: Call) {
  claim extends(array, old array)
  claim if fails { extends(old array, array) }
  claim if succeeds {
    call.holds_in(array) and is_closure((old array).grouping(), [call], array.grouping())
  }

  claim every other: EquatedArray<Int> {
    if extends(other, old array) and call.holds_in(other) { succeeds and extends(other, array) }
  }

  claim are_few_lookups(
    Forest.root.calls.size,
    succeeds,
    array.size(),
    array.joins_since(old array),
  )

  proof integers_compare_as_usual(array)
  match call {
    :tie(first, second, length) => array.tie(first, second, length)
    :tie_reversed(first, second, length) => array.tie_reversed(first, second, length)
    :set(position, value) => array.set(position, value)
  }

  // Without this the search is too long for `stet prove deps`, which gets no saved proofs.
  proof if call.as_tie() is some(tie) { tie_adds_nothing_else(old array, array, tie) }
}

pub fn make_all(edit array: EquatedArray<Int>, calls: [Call]) {
  // No tie or value that a user has seen is ever lost or changed.
  claim extends(array, old array)

  // However many ties are declared, the groups are the smallest that honor them all.
  claim if succeeds { is_closure((old array).grouping(), calls, array.grouping()) }
  claim if succeeds { all_hold(calls, array) }

  // If any array could satisfy all the calls, none is refused, and nothing appears that it lacks.
  claim every other: EquatedArray<Int> {
    if extends(other, old array) and all_hold(calls, other) { succeeds and extends(other, array) }
  }

  for done, call in calls {
    invariant extends(array, old array) and all_hold(calls[..done], array)
    invariant every other: EquatedArray<Int> {
      if extends(other, old array) and all_hold(calls, other) { extends(other, array) }
    }

    spec before = array
    make(edit array, call)
    proof closure_grows((old array).grouping(), calls, done, before.grouping(), array.grouping())
  }
}

// What a fragment must never do, said without the rules that it's checked by.
pub fn write_fragment(edit array: EquatedArray<Int>, start: Int, fragment: [Int?]) {
  // No value is erased, whether by a hole or by another value.
  claim extends(array, old array)
  claim if succeeds { shows_fragment(array, start, fragment) } else { extends(old array, array) }

  // If any array could show its values, whatever that has at the holes, it isn't refused, and
  // nothing appears that the other array lacks.
  claim every other: EquatedArray<Int> {
    if extends(other, old array) and shows_fragment(other, start, fragment) {
      succeeds and extends(other, array)
    }
  }

  proof integers_compare_as_usual(array)
  array.set_fragment(start, fragment)
}

// What clearing a position must never do, said without the declarations that it withdraws.
pub fn clear_value(edit array: EquatedArray<Int>, position: Int) {
  spec before = old array
  spec is_usual = before.shows_every_write() and before.last_number() < Int.max_value()

  // No two positions are untied, and only its own group loses its value.
  claim if succeeds and is_usual {
    includes(array.grouping(), before.grouping())
      and includes(before.grouping(), array.grouping())
      and every p in 0..array.size() {
        array.known(p) == if before.are_tied(p, position) { none } else { before.known(p) }
      }
  }

  proof integers_compare_as_usual(array)
  array.clear(position)
  proof if is_usual {
    clearing_keeps_groups(before, array, position)
    clearing_keeps_values(before, array, position)
  }
}

// Floats can be equal without being identical, and a NaN is equal to nothing. Even so, a tie leaves
// each known position with the value that it had, or an equal one.
pub fn tie_floats(
  edit array: EquatedArray<F64>,
  first: Int,
  second: Int,
  length: Int,
  is_reversed: Bool,
) {
  claim every p in 0..array.size() {
    if (old array).known(p) is some(was) {
      array.known(p) is some(now) and (identical(now, was) or now == was)
    }
  }

  proof floats_compare_as_usual(array)
  if is_reversed {
    array.tie_reversed(first, second, length)
  } else {
    array.tie(first, second, length)
  }
}

// Ties and writes that are accepted in one order are accepted in any other, and then every way of
// reading the array gives the same answer.
pub fn order_is_ignored(array: EquatedArray<Int>, calls: [Call], reordered: [Call]) -> Bool {
  claim if is_permutation(calls, reordered) { result }

  var one = copy array, other = copy array
  make_all(edit one, calls) catch _ { return true }

  // The first array satisfies all the calls, so none is refused the second time.
  proof if is_permutation(calls, reordered) { hold_in_any_order(calls, reordered, one) }
  make_all(edit other, reordered) catch _ { return false }

  // Each array now extends the other.
  proof if is_permutation(calls, reordered) { hold_in_any_order(reordered, calls, other) }
  read_alike(one, other)
}

// After a withdrawal, a new array accepts the declarations that stand. The two then accept the same
// later calls, and every way of reading them gives the same answer.
pub fn withdrawing_is_starting_again(
  array: EquatedArray<Int>,
  numbers: [Int],
  later: [Call],
) -> Bool {
  // That condition holds of a new array, and every call keeps it.
  claim if array.shows_every_write() { result }

  var one = copy array
  proof integers_compare_as_usual(array)
  one.withdraw(numbers) catch _ { return true }

  var other = EquatedArray<Int>.new(one.size())
  standing = one.declarations().map(declaration => call_of(declaration))
  proof if array.shows_every_write() { standing_calls_hold(one, standing) }
  make_all(edit other, standing) catch _ { return false }
  proof if array.shows_every_write() { nothing_else_holds(one, other, standing) }
  for call in later {
    invariant if array.shows_every_write() { extends(one, other) and extends(other, one) }

    if not make_on_both(edit one, edit other, call) { return false }
  }

  read_alike(one, other)
}

// Asking about a tie gives the outcome that declaring it does.
pub fn verdict_comes_true(
  array: EquatedArray<Int>,
  first: Int,
  second: Int,
  length: Int,
  is_reversed: Bool,
) -> Bool {
  claim result

  spec tie = Tie { first, second, length, is_reversed }
  proof integers_compare_as_usual(array)
  verdict = if is_reversed {
    array.why_refused_reversed(first, second, length)
  } else {
    array.why_refused(first, second, length)
  }

  var trial = copy array
  {
    if is_reversed {
      trial.tie_reversed(first, second, length)
    } else {
      trial.tie(first, second, length)
    }
  } catch refusal {
    proof if refusal is :conflict(a, b) { conflict_leaves_no_room(array, tie, a, b) }
    return foretells(verdict, refusal)
  }

  proof accepted_tie_has_no_conflict(array, trial, tie)
  verdict is :accepted
}

fn foretells(verdict: Verdict, refusal: Refusal) -> Bool {
  (verdict, refusal) is (:out_of_range, :out_of_range) | (:conflict(_), :conflict(_, _))
}

// Returns whether both arrays accept the call, or both refuse it.
fn make_on_both(edit one: EquatedArray<Int>, edit other: EquatedArray<Int>, call: Call) -> Bool {
  claim if extends(old one, old other) and extends(old other, old one) {
    result and extends(one, other) and extends(other, one)
  }

  var is_one_refused = false, is_other_refused = false
  make(edit one, call) catch _ { is_one_refused = true }
  make(edit other, call) catch _ { is_other_refused = true }
  is_one_refused == is_other_refused
}

fn call_of(declaration: Declaration<Int>) -> Call {
  match declaration.statement {
    :tie(first, second, length) => :tie(first, second, length)
    :tie_reversed(first, second, length) => :tie_reversed(first, second, length)
    :set(position, value) => :set(position, value)
  }
}

fn read_alike(one: EquatedArray<Int>, other: EquatedArray<Int>) -> Bool {
  claim if extends(one, other) and extends(other, one) { result }

  proof if extends(one, other) and extends(other, one) {
    same_groups(one.grouping(), other.grouping())
    no_more_free(one, other)
    no_more_free(other, one)
  }

  one.values() == other.values()
    and one.groups() == other.groups()
    and one.group_count() == other.group_count()
    and one.free_choices() == other.free_choices()
}

// However long the ties are, m calls on n cells make O(m + n log n) lookups in all, and O(n) more
// for each that's refused. Returns how many were.
pub fn ties_are_quick(edit array: EquatedArray<Int>, calls: [Call]) -> Int {
  spec n = (old array).size()
  spec refusal_limit = lookups_per_refused_cell * n

  // The 11 is two thirds of `lookups_per_join`, rounded up (see `block_joins_are_few`).
  claim Forest.root.calls.size
    <= lookups_per_join * calls.size + 11 * n * (log2(n) + 1) + refusal_limit * result

  var refusals = 0
  for done, call in calls {
    invariant Forest.root.calls.size
      <= lookups_per_join * (done + array.joins_since(old array)) + refusal_limit * refusals

    make(edit array, call) catch _ { refusals += 1 }
  }

  proof block_joins_are_few(array)
  refusals
}

// The claims are written in terms of these definitions, which are never compiled.

// The outer array has all of the inner one's ties and values.
spec fn extends(outer: EquatedArray<Int>, inner: EquatedArray<Int>) -> Bool {
  includes(outer.grouping(), inner.grouping())
    and every p in 0..inner.size() { inner.known(p) is none or outer.known(p) == inner.known(p) }
}

spec fn shows_fragment(array: EquatedArray<Int>, start: Int, fragment: [Int?]) -> Bool {
  0 <= start <= array.size() - fragment.size
    and every offset, cell in fragment { cell is none or array.known(start + offset) == cell }
}

spec fn Call.as_tie(self) -> Tie? {
  match self {
    :tie(first, second, length) => Tie { first, second, length, is_reversed: false }
    :tie_reversed(first, second, length) => Tie { first, second, length, is_reversed: true }
    :set(_, _) => none
  }
}

// The array has the tie or the value that this call asks for.
spec fn Call.holds_in(self, array: EquatedArray<Int>) -> Bool {
  if self is :set(position, value) { return array.known(position) == value }
  @as_tie() is some(tie) and tie.fits(array.size()) and tie.holds_in(array.grouping())
}

spec fn all_hold(calls: [Call], array: EquatedArray<Int>) -> Bool {
  every call in calls { call.holds_in(array) }
}

spec fn ties_hold(calls: [Call], labels: [Int]) -> Bool {
  every call in calls {
    if call.as_tie() is some(tie) { tie.holds_in(labels) }
  }
}

spec fn is_closure(start: [Int], calls: [Call], end: [Int]) -> Bool {
  includes(end, start) and ties_hold(calls, end) and every labels: List<Int> {
    if includes(labels, start) and ties_hold(calls, labels) { includes(labels, end) }
  }
}
