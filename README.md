# equated
An array in which whole stretches can be declared equal, forward or reversed, so that filling one position fills every position tied to it. Use it when you know that one part of a pattern or a sequence repeats or mirrors another before you know what's in it.

Add it to a program with `stet add PATH/TO/THIS/FOLDER me/equated`, and then:

```stet
import me/equated { EquatedArray }

fn main() {
  var word = EquatedArray<Char>.new(7)
  word.tie_reversed(0, 0, 7)  // It's a palindrome.
  word.tie(0, 4, 3)  // Its last three letters repeat its first three.
  word.set(1, 'b')
  Console.print("{word.groups()}")  // [[0, 2, 4, 6], [1, 5], [3]]
  Console.print("{word.value(5) else '?'}, {word.free_choices()} free")  // b, 2 free

  // This prints "position 5 already has a different value".
  word.set(5, 'x') catch refusal { Console.print("{refusal}") }
}
```

demo/main.stet is a longer example, which restores a damaged woven border.

## Calls
Positions count from 0, and values can be of any type that has `==`. If you write your own, two values that equal a third have to equal each other. With an `==` that means "close enough", the order of calls matters, and one group can take in values that differ.

| Call | What it does |
|-|-|
| `EquatedArray<T>.new(size)` | Makes an array with no ties and no values. |
| `tie(first, second, length)` | Ties `first + k` to `second + k`, for each `k` below `length`. The stretches may overlap. |
| `tie_reversed(first, second, length)` | Ties `first + k` to `second + length - 1 - k`. |
| `set(position, value)` | Fills a position, and all that are tied to it, now or later. |
| `value(position)`, `values()` | Returns the value that was set or implied, or none. |
| `are_tied(a, b)` | Says whether a chain of ties connects two positions. |
| `group(position)`, `groups()` | Lists tied positions, in ascending order. An untied position is a group of its own. |
| `free_choices()` | Counts the groups that have no value yet. |
| `group_count()`, `size()` | Counts all the groups, or the positions. |

A tie or a write that's refused changes nothing, and fails with a `Refusal`:
- `:conflict(a, b)`: the tie would connect positions `a` and `b`, which hold different values.
- `:already_known(position)`: the write would replace a different value.
- `:out_of_range`: the stretch or position isn't inside the array, or the length is negative.

Reading a position outside the array panics, as an index does. So does giving `new` a negative size.

## Speed
Long ties go through blocks of 8, 64, 512... cells, and skip any two blocks that are known to be tied. On `n` cells, `m` accepted ties take O((m + n log n) log n) time in all, however long they are. A refused tie keeps none of its work, so each one can take time in proportion to its length, and a search that tries many long ties can be quadratic. A write or a read of one position is O(log n), and the counts are O(1). Memory is O(n log n) at most.

On a million cells, a million random ties that average 250,000 cells each take about 3 seconds and 140 MB (test/large.stet).

## What's proved
The answers:
- Two positions are tied exactly when a chain of accepted ties connects them.
- Ties and writes that are accepted in one order are accepted in any other, and give the same values, groups and counts.
- A write shows at the positions tied to it, and nowhere else. A tie never loses or changes a value, and only spreads one within its group. So no group ever has two values.
- A tie or a write inside the array is refused only if it would give one group two different values, and a refusal leaves every position tied as it was, with the value that it had.
- `group` lists exactly the positions that are tied to one, once each and in ascending order. `groups` lists every such group once, ordered by their first positions.
- `free_choices` and `group_count` are exact.
- Every call comes to an end, and none panics unless you read outside the array or ask for a negative size.

The speed:
- Looking up the group of a position or a block follows O(log n) links in a tree. `value` and `set` follow at most log2(n) + 1, and `are_tied` twice that. `values` makes one lookup for each position.
- However long they are, `m` accepted ties make O(m + n log n) lookups in all. A refused tie makes at most six for each cell of its length.

### Where the proofs stop
- They're checked for integers, text, floats and two kinds of record. The law about order and the total of many ties' lookups are only checked for integers.
- A tie may replace a value with an equal one, such as 0.0 with -0.0. If your own `==` only means "close enough", a tie is proved to leave each group one of its values, but not that they were all equal.
- They don't cover running out of memory, or a panic or an endless loop in your own type's `==`.
- The proofs about speed count lookups and links, and no other work.

`stet add` repeats the proofs that rule out panics, and your release repeats some for your type of value. Each can take half a minute the first time.

### Checked at run time
That the position you give to `value`, `are_tied` or `group` is inside the array, and that the size you give to `new` isn't negative.

### Only tested
- The time of all other work, such as making a level of blocks, keeping or undoing a tie's joins, listing groups and reading the counts. test/speed.stet makes the worst calls on a million cells, under a limit on processor time.
- That the order of calls doesn't matter for floats, with NaNs and both zeros among them.
- The wording of a refusal.
- That `stet add` warns of no guard or loop, and that a program with its own `==` can be released (test/importer.sh).

The answers are also compared with a plain model (tests/model.tests). The bound on memory is neither proved nor tested, and the figures under Speed were measured by hand.
