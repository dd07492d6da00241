// Makes the calls that are slowest if the package loses one of its shortcuts, on a million cells.
// Each case takes well under a second, and would take many minutes if it became quadratic.
import equated { EquatedArray }
import tasks
import ./support/checks { check, within_limits }

const size = 1_000_000
const limits = tasks.Limits { cpu: :total(15s) }

// Each makes one long chain of ties, which a forest has to keep from becoming one long path.
type Chain = forward | backward | cell_by_cell_up | cell_by_cell_down | reflected

// Groups are joined in a different way when neither, one or both of them have a value.
type Filling = empty | first_cell | last_cell | every_cell

fn read_after_chain(chain: Chain, filling: Filling) {
  var array = EquatedArray<Int>.new(size)
  match filling {
    :empty => {}
    :first_cell => array.set(0, 7)
    :last_cell => array.set(size - 1, 7)
    :every_cell => for position in 0..size { array.set(position, 7) }
  }

  match chain {
    :forward => array.tie(0, 1, size - 1)
    :backward => array.tie(1, 0, size - 1)
    :cell_by_cell_up => for position in 1..size { array.tie(0, position, 1) }
    :cell_by_cell_down => for position in reverse 1..size { array.tie(position - 1, size - 1, 1) }
    :reflected => {
      array.tie_reversed(0, 0, size)
      array.tie_reversed(1, 1, size - 1)
    }
  }

  array.set(size / 2, 7)
  check(array.values().all(value => value == 7), "the values")
  check(array.groups().size == 1, "the groups")
}

// After the first, these ties add nothing, though most of them name new stretches.
fn repeat_long_ties() {
  var array = EquatedArray<Int>.new(size)
  array.tie(0, 2, size - 2)
  for start in 0..size / 4 { array.tie(start, 3 * start, size / 4) }
  check(array.group_count() == 2, "the number of groups")
}

// Each is rolled back after it has joined two blocks and nine pairs of cells.
fn refuse_short_ties() {
  var array = EquatedArray<Int>.new(size)
  array.set(9, 1)
  array.set(109, 2)
  for _ in 0..size {
    array.tie(0, 100, 10) catch :conflict(_, _) { continue }
    panic("the conflict was accepted")
  }
}

fn read_small_groups() {
  var array = EquatedArray<Int>.new(size)
  array.tie_reversed(0, 0, size)
  for position in 0..size {
    check(array.group(position).size == 2, "a group")
    check(array.group_count() == size / 2 and array.free_choices() == size / 2, "the counts")
  }

  check(array.groups().size == size / 2, "the groups")
}

fn zeros(count: Size) -> List<Int?> { List.filled(count, some(0)) }

fn check_refused(edit array: EquatedArray<Int>, start: Int, fragment: List<Int?>, position: Int) {
  array.set_fragment(start, fragment) catch :already_known(named) {
    return check(named == position, "the position that was named")
  }

  panic("the conflict was accepted")
}

// Half a million declarations stand, and each refusal comes at the fragment's last cell.
fn refuse_short_fragments() {
  var array = EquatedArray<Int>.new(size)
  array.tie(0, 500_000, 500_000)
  array.set(999_999, 1)
  array.set_fragment(0, zeros(499_990))
  check(array.last_number() == 499_992 and array.free_choices() == 9, "the long fragment")
  for _ in 0..100_000 { check_refused(edit array, 499_990, zeros(10), 499_999) }
  array.set_fragment(499_990, zeros(9))
  check(array.last_number() == 500_001 and array.free_choices() == 0, "the last fragment")
  check(array.declarations()[499_992].number == 499_993, "its first number")
}

// Each pair of cells is tied, and is given two different values before it's given one.
fn correct_short_fragments() {
  var array = EquatedArray<Int>.new(size)
  for start in 0..size by 2 {
    array.tie(start, start + 1, 1)
    check_refused(edit array, start, [0, 1], start + 1)
    array.set_fragment(start, [1, 1])
  }

  check(array.last_number() == 3 * size / 2 and array.free_choices() == 0, "the short fragments")
}

// The first fragment disagrees with itself, but only at its two ends.
fn fill_with_one_fragment() {
  var array = EquatedArray<Int>.new(size)
  array.tie(0, size - 1, 1)
  check_refused(edit array, 0, List.filled_by(size, position => some(position)), size - 1)
  array.set_fragment(0, zeros(size))
  check(array.last_number() == size + 1 and array.free_choices() == 0, "the whole fragment")
}

fn main() {
  for chain in Chain.all {
    for filling in Filling.all {
      within_limits("{chain.name}, {filling.name}", limits, () => read_after_chain(chain, filling))
    }
  }

  within_limits("long ties that add nothing", limits, () => repeat_long_ties())
  within_limits("short ties that are refused", limits, () => refuse_short_ties())
  within_limits("small groups and the counts", limits, () => read_small_groups())
  within_limits("short fragments that are refused", limits, () => refuse_short_fragments())
  within_limits("short fragments that are corrected", limits, () => correct_short_fragments())
  within_limits("a fragment as long as the array", limits, () => fill_with_one_fragment())
}
