import sim
import tasks
import ./helpers { array_of, standing, step }

fn proposed(from: Int, to: Int) -> Step { Step { from, to, tie: :proposed } }

// Why positions are tied, and why a value shows

test "a chain runs from the first position to the second, and is empty if they're the same" {
  var array = array_of("......")
  array.tie(0, 1, 1)
  array.tie_reversed(1, 4, 2)
  expect array.why_tied(0, 5) is some(chain) and chain == [step(0, 1, 1), step(1, 5, 2)]
  expect array.why_tied(5, 0) is some(back) and back == [step(5, 1, 2), step(1, 0, 1)]
  position = each(0, 3)
  expect array.why_tied(position, position) is some(empty) and empty.is_empty()
}

test "a tie that connects two positions through its own overlap is one step" {
  var array = EquatedArray<Int>.new(1_000_000)
  array.tie(0, 1, 999_999)
  array.set(0, 5)
  expect array.value(999_999) == 5
  expect array.why_value(999_999) == Source { write: 2, chain: [step(0, 999_999, 1)] }
  array.withdraw([1])
  expect array.value(0) == 5 and array.values().count(value => value is not none) == 1
  expect array.free_choices() == 999_999
}

test "a value is traced to its write, and has no reason once that's withdrawn" {
  var array = array_of(".......")
  array.tie_reversed(0, 0, 7)
  array.tie(0, 4, 3)
  array.set(1, 'b')
  array.withdraw([2])
  expect array.groups() == [[0, 6], [1, 5], [2, 4], [3]] and array.free_choices() == 3
  expect array.value(5) == 'b' and array.why_value(5) == Source { write: 3, chain: [step(1, 5, 1)] }
  expect array.why_value(1) == Source { write: 3, chain: [] }
  expect array.set(5, 'x') fails :already_known(5)
  array.withdraw([3])
  expect array.free_choices() == 4 and array.why_value(5) is none
  array.set(5, 'x')
  expect array.last_number() == 4 and array.value(1) == 'x'
}

test "asking about a position outside the array panics" {
  array = array_of("a.")
  outside = each(-1, 2)
  sim.allow_panics(3)
  expect tasks.isolated(() => array.why_tied(outside, 0)) fails tasks.StopReport(_)
  expect tasks.isolated(() => array.why_tied(0, outside)) fails tasks.StopReport(_)
  expect tasks.isolated(() => array.why_value(outside)) fails tasks.StopReport(_)
}

// Why a tie would be refused

test "a refused tie is traced to a wrong guess, and accepted once that's withdrawn" {
  var array = EquatedArray<Char>.new(20)
  array.set(0, 'a')
  array.set(19, 'b')
  array.tie(0, 5, 1)
  array.tie(19, 10, 1)
  expect array.tie(5, 10, 1) fails :conflict(_, _)
  expect array.why_refused(5, 10, 1) == :conflict(Clash {
    earlier: 1,
    later: 2,
    chain: [step(0, 5, 3), proposed(5, 10), step(10, 19, 4)],
  })

  array.withdraw([4])
  array.tie(5, 10, 1)
  expect array.last_number() == 5 and array.value(10) == 'a' and array.value(19) == 'b'
  expect array.group_count() == 18 and array.free_choices() == 16
  expect standing(array) == [1, 2, 3, 5]
}

test "asking about a tie doesn't declare it" {
  var array = EquatedArray<Int>.new(6)
  array.set(5, 2)
  array.set(0, 1)
  array.tie(3, 2, 1)
  expect array.why_refused(0, 3, 3) == :conflict(Clash {
    earlier: 1,
    later: 2,
    chain: [proposed(5, 2), step(2, 3, 3), proposed(3, 0)],
  })

  expect array.why_refused_reversed(0, 0, 6)
    == :conflict(Clash { earlier: 1, later: 2, chain: [proposed(5, 0)] })
  expect array.why_refused(0, 3, 2) == :accepted
  expect array.why_refused(0, 3, 4) == :out_of_range
  expect array.group_count() == 5 and array.free_choices() == 3
  array.tie(0, 0, 0)
  expect array.last_number() == 4
}
