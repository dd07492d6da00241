// Runs a million ties on a million cells, and checks the answers. Visiting every cell of every tie
// would take over 10^11 steps.
import equated { EquatedArray }
import random
import ./support/checks { check, timed }

const size = 1_000_000
const period = 1000

// The hidden pattern repeats every `period` cells, and each repeat is a palindrome.
fn hidden(position: Int) -> Int { min(position % period, period - 1 - position % period) }

// Declares random ties that are true of the hidden pattern, half of them reversed.
fn declare_ties(edit array: EquatedArray<Int>, count: Int) {
  var rng = random.new(1)
  for _ in 0..count {
    length = 1 + rng.below(size / 2)
    first = rng.below(size - length - period)
    repeat = rng.below((size - length) / period) * period
    if rng.below(2) == 0 {
      array.tie(first, repeat + first % period, length)
    } else {
      array.tie_reversed(first, repeat + (-first - length).floor_mod(period), length)
    }
  }
}

fn main() {
  var array = EquatedArray<Int>.new(size)
  array.set(0, hidden(0))
  array.set(size - 2, hidden(size - 2))
  timed("a tie that's refused at its last cell", () => {
    array.tie(0, 1, size - 2) catch :conflict(_, _) { return }
    panic("the conflict was accepted")
  })

  check(array.group_count() == size and array.free_choices() == size - 2, "the refusal")

  timed("a million long ties", () => declare_ties(edit array, 1_000_000))
  array.tie(0, period, size - period)  // The random ties may have missed the ends.
  check(array.group_count() == period / 2, "the number of groups")
  check(array.free_choices() == period / 2 - 2, "the free choices")

  timed("a million writes", () => {
    for position in 0..size { array.set(position, hidden(position)) }
  })

  timed("every value", () => {
    for position, value in array.values() { check(value == hidden(position), "a value") }
  })

  timed("every group", () => {
    for index, group in array.groups() {
      check(group.size == 2 * size / period and group.all(at => hidden(at) == index), "a group")
    }
  })

  check(array.free_choices() == 0, "the free choices at the end")
}
