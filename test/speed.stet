// Makes the calls that are slowest if the package loses one of its shortcuts, on a million cells.
// Each case takes well under a second, and would take many minutes if it became quadratic.
import equated { EquatedArray }
import tasks

const size = 1_000_000
const cpu_limit = 15s

// Each makes one long chain of ties, which a forest has to keep from becoming one long path.
type Chain = forward | backward | cell_by_cell_up | cell_by_cell_down | reflected

// Groups are joined in a different way when neither, one or both of them have a value.
type Filling = empty | first_cell | last_cell | every_cell

fn check(is_right: Bool, what: Str) {
  if not is_right { panic("wrong: {what}") }
}

fn in_time<E: Copy>(what: Str, work: fn() fails E) fails E {
  start = Clock.monotonic()
  tasks.isolated(
    limits: tasks.Limits { cpu: :total(cpu_limit) },
    () => work(),
  ) catch tasks.StopReport(report) {
    panic("{what}: {report}")
  }

  Console.print("{what}: {Clock.monotonic() - start}")
}

fn read_after_chain(chain: Chain, filling: Filling) {
  var array = EquatedArray<Int>.new(size)
  match filling {
    :empty => {}
    :first_cell => array.set(0, 7)
    :last_cell => array.set(size - 1, 7)
    :every_cell => for position in 0..size { array.set(position, 7) }
  }

  match chain {
    :forward => array.tie(0, 1, size - 1)
    :backward => array.tie(1, 0, size - 1)
    :cell_by_cell_up => for position in 1..size { array.tie(0, position, 1) }
    :cell_by_cell_down => for position in reverse 1..size { array.tie(position - 1, size - 1, 1) }
    :reflected => {
      array.tie_reversed(0, 0, size)
      array.tie_reversed(1, 1, size - 1)
    }
  }

  array.set(size / 2, 7)
  check(array.values().all(value => value == 7), "the values")
  check(array.groups().size == 1, "the groups")
}

// After the first, these ties add nothing, though most of them name new stretches.
fn repeat_long_ties() {
  var array = EquatedArray<Int>.new(size)
  array.tie(0, 2, size - 2)
  for start in 0..size / 4 { array.tie(start, 3 * start, size / 4) }
  check(array.group_count() == 2, "the number of groups")
}

// Each is rolled back after it has joined two blocks and nine pairs of cells.
fn refuse_short_ties() {
  var array = EquatedArray<Int>.new(size)
  array.set(9, 1)
  array.set(109, 2)
  for _ in 0..size {
    array.tie(0, 100, 10) catch :conflict(_, _) { continue }
    panic("the conflict was accepted")
  }
}

fn read_small_groups() {
  var array = EquatedArray<Int>.new(size)
  array.tie_reversed(0, 0, size)
  for position in 0..size {
    check(array.group(position).size == 2, "a group")
    check(array.group_count() == size / 2 and array.free_choices() == size / 2, "the counts")
  }

  check(array.groups().size == size / 2, "the groups")
}

fn main() {
  for chain in Chain.all {
    for filling in Filling.all {
      in_time("{chain.name}, {filling.name}", () => read_after_chain(chain, filling))
    }
  }

  in_time("long ties that add nothing", () => repeat_long_ties())
  in_time("short ties that are refused", () => refuse_short_ties())
  in_time("small groups and the counts", () => read_small_groups())
}
