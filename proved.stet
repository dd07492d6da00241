// This file is only here for its proofs. The package's users can't import it.
import cost
import ./logarithm { log2 }
import ./chains { includes }
import ./equated { EquatedArray, Tie }

// A generic function is only proved for the types that it's given, and an importer's release proves
// some of the claims again for its own. So give it the kinds of value whose `==` differs.
pub data Thread { name: Text, tags: Set<Text> }
pub type Roughly { amount: Int }

Roughly is Equal {
  fn equals(self, other: Roughly) -> Bool { i128(@amount) - other.amount is -1..=1 }
}

pub fn use_each_kind(text: Text, number: F64, thread: Thread, roughly: Roughly) {
  use_each_call(text)
  use_each_call(number)
  use_each_call(thread)
  use_each_call(roughly)
}

fn use_each_call<T: Owned + Equal + Copy>(value: T) {
  var array = EquatedArray<T>.new(2)
  array.set(0, value)
  array.tie(0, 1, 1)
  array.tie_reversed(0, 0, 2)
  _ = (array.values(), array.are_tied(0, 1), array.group_count(), array.free_choices())
}

// What it costs to compare or copy a value depends on its type, so these limits are for integers.

pub fn write_is_quick(edit array: EquatedArray<Int>, position: Int, value: Int) {
  claim cost.steps() <= log2(array.size()) + 3

  array.set(position, value)
}

pub fn reading_all_is_quick(array: EquatedArray<Int>) -> List<Int?> {
  claim cost.steps() <= (array.size() + 1) * (log2(array.size()) + 5)

  array.values()
}

// The laws below are about several calls, and use only what the package's users can.

pub data Declared { first: Int, second: Int, length: Int, is_reversed: Bool }

// However many ties are declared, the groups are the smallest that honor them all. And no value
// that a user has seen ever changes.
pub fn declare_all(edit array: EquatedArray<Int>, ties: [Declared]) {
  claim if succeeds { is_closure((old array).grouping(), ties, array.grouping()) }
  claim array.size() == (old array).size() and every p in 0..array.size() {
    (old array).value(p) is none or array.value(p) == (old array).value(p)
  }

  for done, tie in ties {
    invariant is_closure((old array).grouping(), ties[..done], array.grouping())
    invariant array.size() == (old array).size() and every p in 0..array.size() {
      (old array).known(p) is none or array.known(p) == (old array).known(p)
    }

    spec before = array.grouping()
    if tie.is_reversed {
      array.tie_reversed(tie.first, tie.second, tie.length)
    } else {
      array.tie(tie.first, tie.second, tie.length)
    }

    proof closure_grows((old array).grouping(), ties, done, before, array.grouping())
  }
}

// The same ties, accepted in another order, tie the same positions.
pub fn order_is_ignored(
  array: EquatedArray<Int>,
  ties: [Declared],
  others: [Declared],
  a: Int,
  b: Int,
) -> Bool {
  require 0 <= a < array.size(), 0 <= b < array.size()
  claim if succeeds and is_permutation(ties, others) { result }

  var one = copy array, other = copy array
  declare_all(edit one, ties)
  declare_all(edit other, others)
  proof if is_permutation(ties, others) {
    closure_is_least(array, ties, others, one, other)
    closure_is_least(array, others, ties, other, one)
  }

  one.are_tied(a, b) == other.are_tied(a, b)
}

spec fn Declared.tie(self) -> Tie {
  Tie { first: @first, second: @second, length: @length, is_reversed: @is_reversed }
}

spec fn all_hold(ties: [Declared], labels: [Int]) -> Bool {
  every tie in ties { tie.tie().holds_in(labels) }
}

spec fn is_closure(start: [Int], ties: [Declared], end: [Int]) -> Bool {
  includes(end, start) and all_hold(ties, end) and every labels: List<Int> {
    if includes(labels, start) and all_hold(ties, labels) { includes(labels, end) }
  }
}

proof fn closure_grows(start: [Int], ties: [Declared], done: Int, before: [Int], after: [Int]) {
  require 0 <= done < ties.size, is_closure(start, ties[..done], before)
  require includes(after, before), ties[done].tie().holds_in(after)
  require every labels: List<Int> {
    if includes(labels, before) and ties[done].tie().holds_in(labels) { includes(labels, after) }
  }

  claim is_closure(start, ties[..done + 1], after)
}

proof fn closure_is_least(
  start: EquatedArray<Int>,
  ties: [Declared],
  others: [Declared],
  one: EquatedArray<Int>,
  other: EquatedArray<Int>,
) {
  require is_permutation(ties, others)
  require is_closure(start.grouping(), ties, one.grouping()),
    is_closure(start.grouping(), others, other.grouping())
  claim includes(other.grouping(), one.grouping())

  prove all_hold(ties, other.grouping())
}
