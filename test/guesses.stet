// Makes and withdraws guesses on up to a million cells, asks for the reasons that take longest, and
// clears positions that have been written many times.
import equated { EquatedArray }
import random
import tasks
import ./support/checks { check, within_limits }

const size = 1_000_000
const tie_count = 100_000

// These leave room for a slow or busy machine. A lost shortcut would take minutes.
const cpu_limit = 30s
const reason_limit = 5s
const clear_limit = 2s

fn guess_among_long_ties() {
  var array = EquatedArray<Int>.new(size)
  for k in 0..tie_count { array.tie(k, 500_000 + k, 300_000) }
  check(array.group_count() == 600_001, "the groups before the guesses")
  for k in 0..100_000 {
    array.tie(400_000 + k % 1000, 900_000, 100)
    array.withdraw([array.last_number()])
    array.set(450_000, k)
    array.withdraw([array.last_number()])
  }

  check(array.group_count() == 600_001 and array.free_choices() == 600_001, "the groups after them")
  check(array.declarations().size == tie_count, "how many declarations stand")
  for index, declaration in array.declarations() {
    check(declaration.number == index + 1, "a number")
  }

  array.set(0, 0)
  check(array.last_number() == 300_001, "the next number")
}

// The newest stay quick to withdraw after an older withdrawal has made them again.
fn withdraw_old_and_then_new() {
  var array = EquatedArray<Int>.new(size)
  for position in 1..size { array.tie(position - 1, position, 1) }
  array.withdraw(List.filled_by(size / 2, k => 2 * k + 1))
  check(array.groups().size == size / 2 + 1, "the groups with half the ties")
  for k in reverse 1..size / 2 { array.withdraw([2 * k]) }
  check(array.group_count() == size and array.declarations().is_empty(), "the groups with none")
}

// Keeping even a byte for each guess would go over the limit that main gives this.
fn guess_many_times() {
  var array = EquatedArray<Text>.new(100)
  for k in 0..1_500_000 {
    array.set(k % 100, "guess {k}")
    array.tie(k % 50, 50, 9)
    array.withdraw([array.last_number() - k % 2])
    array.withdraw([array.declarations()[0].number])
  }
}

// Two reflections make one chain of every position, in which the ties take turns.
fn explain_longest_chain() {
  var array = EquatedArray<Int>.new(size)
  array.tie_reversed(0, 0, size)
  array.set(0, 1)
  array.set(size / 2, 2)
  within_limits(
    "a refusal with a million steps",
    tasks.Limits { cpu: :total(reason_limit) },
    () => {
      :conflict(clash) = array.why_refused_reversed(1, 1, size - 1) else panic("no conflict")
      check(clash.chain.size == size - 1, "the longest refusal")
    },
  )

  array.withdraw([3])
  array.tie_reversed(1, 1, size - 1)
  within_limits("a value with a million steps", tasks.Limits { cpu: :total(reason_limit) }, () => {
    check(array.why_value(size / 2)?.chain.size == size - 1, "the longest chain")
  })
}

// Each tie moves a stretch by an even distance, so the odd and even positions stay apart.
fn explain_among_long_ties() {
  var array = EquatedArray<Int>.new(size), rng = random.new(1)
  for _ in 0..tie_count {
    length = size / 10 + rng.below(size / 2)
    array.tie(2 * rng.below((size - length) / 2), 2 * rng.below((size - length) / 2), length)
  }

  array.set(1000, 0)
  array.set(size - 1001, 1)
  within_limits("three reasons among long ties", tasks.Limits { cpu: :total(reason_limit) }, () => {
    check(array.why_tied(1000, size - 1000) is not none, "a chain")
    check(array.why_value(1001)?.write == tie_count + 2, "a value's write")
    check(array.why_refused(0, 1, size - 1) is :conflict(_), "a refusal")
  })
}

// A long fragment has written each stitch of the motif 37,500 times.
fn correct_long_motif() {
  var array = EquatedArray<Int>.new(300_000)
  array.tie(0, 8, 299_992)
  array.set_fragment(0, List.filled_by(300_000, position => some(position % 8)))
  array.clear(3)
  check(array.declarations().size == 262_501, "how many declarations stand")
  check(array.group_count() == 8 and array.free_choices() == 1, "the groups with a stitch cleared")
  array.set(3, 9)
  check(array.last_number() == 300_002 and array.value(299_995) == 9, "the corrected stitch")
}

// Each puts a position in a group with many writes, however they're spread among the declarations.
type Design = untied | one_group | short_motif | long_motif | mirrored_motif

fn correct_after_many_writes(design: Design, is_tied_first: Bool) {
  length = 100_000
  var array = EquatedArray<Int>.new(length), rng = random.new(1)
  if is_tied_first { tie_design(edit array, design) }
  for _ in 0..length {
    array.set(rng.below(length), 0)
    array.set(3, 0)
  }

  if not is_tied_first { tie_design(edit array, design) }
  array.clear(3)
  array.set(3, 1)
  check(array.values().count(value => value == 1) == array.group(3).size, "the corrected group")
}

fn tie_design(edit array: EquatedArray<Int>, design: Design) {
  length = array.size()
  match design {
    :untied => {}
    :one_group => array.tie(0, 1, length - 1)
    :short_motif => array.tie(0, 2, length - 2)
    :long_motif => array.tie(0, 1000, length - 1000)
    :mirrored_motif => {
      array.tie(0, 10, length - 10)
      array.tie_reversed(0, 0, length)
    }
  }
}

fn main() {
  limits = tasks.Limits { cpu: :total(cpu_limit) }
  within_limits("short guesses among long ties", limits, () => guess_among_long_ties())
  within_limits("old withdrawals and then new ones", limits, () => withdraw_old_and_then_new())
  within_limits(
    "three million guesses in 2 MB",
    tasks.Limits { cpu: :total(cpu_limit), memory: 2 << 20 },
    () => guess_many_times(),
  )
  explain_longest_chain()
  explain_among_long_ties()

  quickly = tasks.Limits { cpu: :total(clear_limit) }
  within_limits("correcting a stitch of a motif", quickly, () => correct_long_motif())
  for design in Design.all {
    for is_tied_first in [true, false] {
      what = "correcting {design.name}, tied {if is_tied_first { "first" } else { "last" }}"
      within_limits(what, quickly, () => correct_after_many_writes(design, is_tied_first))
    }
  }
}
