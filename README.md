# equated
This Stet package gives you an array in which whole stretches can be declared equal, forward or reversed, so that filling one position fills every position tied to it. Use it when you know that one part of a pattern or a sequence repeats or mirrors another before you know what's in it, as when you design a border or restore a damaged text.

Its answers and refusals are proved right, for several types of value. Its running time and its memory are mostly only tested. "What's proved" and "What's only tested", below, say exactly how far each goes.

## Getting started
Make a program, and add the package to it:

```sh
stet new my_program tool empty
cd my_program
stet add PATH/TO/THIS/FOLDER me/equated
```

Put this in src/main.stet, and run it with `stet run`. It ties some stretches, writes what's known, and then reads the values, the groups and the free choices:

```stet
import me/equated { EquatedArray }

fn main() {
  var word = EquatedArray<Char>.new(7)
  word.tie_reversed(0, 0, 7)  // It's a palindrome.
  word.tie(0, 4, 3)  // Its last three letters repeat its first three.
  word.set(1, 'b')

  Console.print(word.values().map(letter => "{letter else '?'}").join(""))
  Console.print("groups: {word.groups()}")
  Console.print("free choices: {word.free_choices()}")

  word.set(5, 'x') catch refusal { Console.print("refused: {refusal}") }
}
```

It prints:

```text
?b???b?
groups: [[0, 2, 4, 6], [1, 5], [3]]
free choices: 2
refused: position 5 would have two different values
```

Positions count from 0. A *tie* names where two stretches start, and their length. A *group* is all the positions that a chain of ties connects, and they share one value. A *free choice* is a group that has no value yet. A tie or a write that would give one group two different values is refused, and changes nothing.

Every tie or write that's accepted is a *declaration*, and gets the next number, from 1. It *stands* until you withdraw it.

For a longer example, which restores a damaged woven border, run `stet run demo/main.stet` in this folder.

## Writing a fragment
What survives of a sequence can be written in one call, with `none` for each cell that can't be read:

```stet
import me/equated { EquatedArray }

fn main() {
  var strip = EquatedArray<Char>.new(10)
  strip.tie(0, 5, 5)  // This is declaration 1.
  strip.set_fragment(1, ['x', none, 'z'])  // 2 and 3

  // This is refused, so not even the 'y' is written.
  strip.set_fragment(7, ['y', 'q']) catch refusal { Console.print("{refusal}") }
  Console.print(strip.values().map(value => "{value else '?'}").join(""))
}
```

It prints:

```text
position 8 would have two different values
?x?z??x?z?
```

Each value becomes an ordinary write, numbered from left to right, even if its position already shows it.

## Correcting a value
A write never replaces a different value, so `clear` the position first. That withdraws every standing write in its group, and nothing else:

```stet
import me/equated { EquatedArray }

fn show(strip: EquatedArray<Char>) {
  Console.print(strip.values().map(value => "{value else '?'}").join(""))
}

fn main() {
  var strip = EquatedArray<Char>.new(8)
  strip.tie(0, 3, 3)  // This is declaration 1.
  for position, letter in "abcabca".char_list() { strip.set(position, letter) }  // 2 to 8

  strip.clear(3)  // This withdraws 2 and 5, which wrote to positions 0 and 3.
  show(strip)
  Console.print("{strip.declarations().map(each => each.number)} stand")

  strip.set(3, 'z')  // 9
  show(strip)
}
```

It prints:

```text
?bc?bca?
[1, 3, 4, 6, 7, 8] stand
zbczbca?
```

## Finding a wrong guess
When a call is refused, ask why, and withdraw the declaration that's to blame:

```stet
import me/equated { EquatedArray }

fn main() {
  var strip = EquatedArray<Char>.new(20)
  strip.set(0, 'a')  // This is declaration 1.
  strip.set(19, 'b')  // 2
  strip.tie(0, 5, 1)  // 3
  strip.tie(19, 10, 1)  // 4, which is only a guess.
  guess = strip.last_number()

  // Now it turns out that positions 5 and 10 are equal.
  if strip.why_refused(5, 10, 1) is :conflict(clash) {
    Console.print("writes {clash.earlier} and {clash.later} would meet")
    for step in clash.chain {
      match step.tie {
        :standing(number) => Console.print("{step.from} to {step.to} by tie {number}")
        :proposed => Console.print("{step.from} to {step.to} by the new tie")
      }
    }

    strip.withdraw([guess])
  }

  strip.tie(5, 10, 1)  // 5
  Console.print("{strip.declarations().map(each => each.number)} stand")
}
```

It prints:

```text
writes 1 and 2 would meet
0 to 5 by tie 3
5 to 10 by the new tie
10 to 19 by tie 4
[1, 2, 3, 5] stand
```

Try out a guess in the same way: declare it, look at the array, and withdraw it. That's far quicker than guessing on a copy, since a copy includes every standing declaration.

## Calls
| Call | What it does |
|-|-|
| `EquatedArray<T>.new(size)` | Makes an array with no ties and no values. |
| `tie(first, second, length)` | Ties `first + k` to `second + k`, for each `k` below `length`. The stretches may overlap. |
| `tie_reversed(first, second, length)` | Ties `first + k` to `second + length - 1 - k`. |
| `set(position, value)` | Fills a position, and all that are tied to it, now or later. |
| `set_fragment(start, fragment)` | Writes a `List<T?>` to the positions from `start` on, all of it or none. A `none` is a hole, and writes nothing. |
| `value(position)`, `values()` | Returns the value that was set or implied, or none. |
| `are_tied(a, b)` | Says whether a chain of ties connects two positions. |
| `group(position)`, `groups()` | Lists tied positions, in ascending order. An untied position is a group of its own. |
| `free_choices()` | Counts the groups that have no value yet. |
| `group_count()`, `size()` | Counts all the groups, or the positions. |
| `last_number()` | Returns the number of the latest declaration, even if it's been withdrawn, or 0 before the first. |
| `declarations()` | Lists those that stand, in order. Each has a `number` and a `statement`, which is `:tie(first, second, length)`, `:tie_reversed(first, second, length)` or `:set(position, value)`. |
| `withdraw(numbers)` | Withdraws any declarations, old or new. The rest keep their numbers, and the array is as if only they had been made. |
| `clear(position)` | Removes a position's value, if it has one, by withdrawing every standing write in its group. |
| `why_tied(a, b)` | Returns a chain from `a` to `b`, or none if they aren't tied. |
| `why_value(position)` | Returns the number of a standing `write`, and a `chain` from its position to this one, or none if there's no value. This also explains a refused write. |
| `why_refused(first, second, length)`, `why_refused_reversed(…)` | Says how `tie` or `tie_reversed` would turn out: `:accepted`, `:out_of_range` or `:conflict(clash)`. A clash has the numbers of an `earlier` and a `later` write of different values, and a `chain` from the first one's position to the second one's. |

### Refusals and panics
A tie, a write or a fragment that's refused changes nothing, and fails with a `Refusal`:
- `:conflict(a, b)`: the tie would connect positions `a` and `b`, which hold different values.
- `:already_known(position)`: the position would have two different values. The other is one that it shows, or one that an earlier cell of the same fragment gives its group.
- `:out_of_range`: the stretch or position isn't inside the array, or the length is negative.

A fragment is refused for the first of these that applies:
1. Some of it is outside the array, even a hole. That's `:out_of_range`.
2. A position already shows a different value. `:already_known` names the lowest one.
3. It gives different values to two tied positions that show none yet. `:already_known` names the first position that disagrees with an earlier cell. Nothing is written, so `why_value` has no reason for it, but `group` lists the positions that it's tied to.

`clear` fails with `:out_of_range` too, if its position isn't inside the array.

A withdrawal that names a number which isn't standing withdraws nothing, and fails with `NotStanding { number }` for the first such number. A number that's given twice counts once.

Reading or asking about a position outside the array panics, as an index does. So does giving `new` a negative size.

### Chains
A chain is a list of steps, each starting where the last one ended. A step has two positions, `from` and `to`, and a `tie` that connects them by itself, perhaps through its own overlap. That's `:standing(number)`, or `:proposed` for the tie that you asked about. No position is visited twice, and no two steps in a row name the same tie. It needn't be the shortest chain.

### Types of value
Values can be of any type that has `==`. If you write your own, two values that equal a third have to equal each other. An `==` that means "close enough" isn't supported: it causes no panic or hang, but the order of calls matters, and one group can take in values that differ.

## Speed
Long ties go through blocks of 8, 64, 512... cells, and skip any two blocks that are known to be tied. On `n` cells, `m` accepted ties take O((m + n log n) log n) time in all, however long they are. A refused tie keeps none of its work, so each one can take time in proportion to its length, and a search that tries many long ties can be quadratic. A write or a read of one position is O(log n), a fragment is that for each of its cells, and the counts are O(1). Memory is O(n log n) at most, plus an amount for each standing declaration.

A withdrawal undoes every declaration back to the oldest that it names, and makes the others again. So withdrawing the newest costs about what making it did, and any other costs at most about as much as declaring everything again. To withdraw several, name them in one call. `clear` looks through all the standing declarations, and then makes one withdrawal. A reason takes O(n log n) time at most, and O(n) even if its chain is short.

On a million cells, a million random ties that average 250,000 cells each take about 3 seconds and 500 MB (test/large.stet). Most of that memory is what a withdrawal needs, and a copy of the array copies it too. Among 100,000 long ties, making and withdrawing a short guess takes a microsecond or two, withdrawing the oldest tie takes about as long as they all took, and a reason takes 10 to 200 ms. Clearing a stitch that was written 37,500 times, among 300,000 declarations, takes about 10 ms (test/guesses.stet).

### Large values
**Each standing declaration has room for a value, even if it's a tie.** It takes 24 bytes more than a value does, and at least 40. That's because `declarations()` lends you the array's own list, whose items are all the same size. Only what a value holds inline counts, such as a fixed-size array or a record's fields, and not the contents of a `Text`, `List`, `Map`, `Box` or `Frozen`.

So hold a large value in a `Box` or a `Frozen`, as in `EquatedArray<Box<[u32; 1024]>>` and `array.set(0, Box.of(tile))`. They compare by their contents, so the answers are the same.

| Type of value | Memory for a million ties |
|-|-|
| `Int` | 40 MB |
| `Text` or `List<u32>` | 46 MB |
| `[u32; 1024]` | 3,930 MB |
| `Box<[u32; 1024]>` or `Frozen<[u32; 1024]>` | 40 MB |

## What's proved
`stet prove` checks each of these for every input, within the limits under "Where the proofs stop".

### Ties and values
- Two positions are tied exactly when a chain of standing ties connects them.
- Ties and writes that are accepted in one order are accepted in any other, and give the same values, groups and counts.
- A write shows at the positions tied to it, and nowhere else. A tie never loses or changes a value, and only spreads one within its group.
- A tie or a write inside the array is refused exactly when it would give one group two different values.
- `group` lists exactly the positions that are tied to the one you give, once each and in ascending order. `groups` lists every group once, ordered by their first positions.
- `free_choices` and `group_count` are exact.

### Fragments
- After an accepted fragment, each of its values shows at its position and at those tied to it. No other position gains a value, and none loses or changes one.
- A fragment is refused exactly in the three cases under "Refusals and panics", and names the position given there. So a hole never causes a conflict.

### Declarations and withdrawals
- An accepted tie or write gets the next number, and is listed as you made it. So is each value of an accepted fragment, from left to right. A hole gets no number.
- A withdrawal removes just the declarations that it names. It's refused exactly when a number isn't standing, and then names the first such number.
- After a withdrawal, the array is like a new one that was given only the standing declarations. It has the same values, groups and counts, and accepts the same later ties and writes.
- `clear` withdraws exactly the standing writes in the position's group, and is only refused outside the array. That group then has no value, and no group and no other value changes.

### Reasons
- `why_tied` gives a chain exactly when the two positions are tied.
- `why_value` names a write exactly when the position shows a value. That write stands, and its value is the one that shows.
- `why_refused` and `why_refused_reversed` give the outcome that declaring the tie would. A clash names two standing writes of different values, the earlier one first.
- Every chain is as described under "Chains", and cites only standing ties or the proposed one.

### Every call
- A refused call leaves the values, groups, counts, declarations and numbering as they were.
- Every call comes to an end, and none panics unless you read or ask about a position outside the array or ask for a negative size.

### Lookups
The work on `n` cells is counted in *lookups*, each of which finds the group of a position or a block by following links in a tree.
- A lookup follows O(log n) links. `value` and `set` follow at most log2(n) + 1, and `are_tied` twice that.
- `values` makes at most one lookup for each position, and `set_fragment` at most three for each of the fragment's cells.
- However long they are, `m` accepted ties with no withdrawal among them make O(m + n log n) lookups in all. A refused tie makes at most six for each cell of its length.

### Where the proofs stop
- The proofs are checked with integers, text, floats and two sample records as the values. The code is the same for any other type.
- Some are only checked with integers: that the order of calls doesn't matter, that a withdrawal leaves the groups and values of a new array, which groups and values `clear` leaves, that `why_refused` agrees with declaring the tie, and the total of many ties' lookups.
- Where a value is said to show or to be kept, it may be an equal one, such as -0.0 for 0.0.
- The rules that a tie keeps values, and is refused if they differ, assume that two values that equal a third equal each other. With an `==` that means "close enough", one group can take in values that differ, and shows one of them.
- The numbers stop at the largest Int, which would take centuries to reach. From there on they repeat, so two steps in a row may show the same one, and `clear` may withdraw other declarations that share a write's number.
- The proofs don't cover running out of memory, or a panic or an endless loop in your own type's `==`.
- The proofs about speed count lookups and links, and no other work.

`stet add` repeats the proofs that rule out panics, and your release repeats some for your type of value. `stet prove deps` repeats them all. Each can take a minute or two the first time. No type of value is known to fail them, but that's only tested, so if yours has its own `==`, try `stet release` early.

### Checked at run time
`value`, `are_tied`, `group`, `why_tied` and `why_value` check that the positions you give are inside the array, and `new` checks that its size isn't negative.

## What's only tested
Tests check each of these on some inputs, and no proof covers it.
- The work other than lookups is quick. That includes making a level of blocks, comparing a fragment's cells with each other, withdrawing, clearing, finding reasons, listing groups and reading the counts. test/speed.stet and test/guesses.stet make the worst calls on up to a million cells, under a limit on processor time.
- For floats, with NaNs and both zeros among them, the order of calls doesn't matter. After a withdrawal they're bit for bit those of a new array, and `clear` leaves those of other groups bit for bit (tests/model.tests).
- Memory doesn't grow with withdrawn declarations (test/guesses.stet), and a million ties take under 100 MB if large values are in a `Box` or a `Frozen` (test/tiles.stet).
- A refusal has the right wording (equated.tests and tests/model.tests).
- Each program on this page runs, and prints what's shown below it (test/readme.sh).
- `stet add` warns of no guard or loop, and a program with its own `==` can be released (test/importer.sh). So can one that holds such records in arrays, lists, maps and other containers, even if their `==` may overflow, panic or never end (test/fractions.sh, slow/fractions.sh and slow/value_types.sh).
- `stet prove deps` passes in a new program, with no saved proofs (slow/prove_deps.sh).

The answers are also compared with a plain model (tests/model.tests). The O(n log n) bound on memory is neither proved nor tested, and the figures under "Speed" were measured by hand.

## Working on the package
A change has to pass `stet prove --thorough`, and then `stet test --thorough --scripts`. After you edit a claim or a proof, also run the scripts in slow/ from this folder. They take about 20 minutes, and catch an edit that would stop a user's release or `stet prove deps`. NOTES.md has the rules that must always hold.

An array is a log of its standing declarations, the cells that follow from that log, and blocks that let a long tie skip cells. A declaration's index in the log is its *turn*. Every change to the cells and the blocks is marked with its turn, so that a refusal or a withdrawal can take it back.

| Files | What they hold |
|-|-|
| equated.stet | This is the only module that users import. It has the array, and the calls that tie, write and read. |
| fragments.stet, reasons.stet, withdrawal.stet | These parts of that module have the other public calls. |
| turns.stet | This part has the private steps that add a write or a tie to the cells and the log. |
| definitions.stet | This part defines the terms in the public calls' claims. |
| declarations.stet, equality.stet | These have the log's items, and the one way of comparing values. |
| blocks.stet, mirror.stet | These skip what's already tied, and turn a reversed tie into a forward one. |
| cells.stet, forest.stet, rings.stet | These keep the groups and their values. The forest finds a position's group, and the rings list its members. |
| paths.stet | This finds the chain between two tied positions, which reasons.stet gives to the user. |
| ties.stet, groupings.stet, facts.stet, lookups.stet, counting.stet, logarithm.stet | These are never compiled. They say what a tie and a group mean, how the cells follow from the log, and how work is counted. |
| proved.stet | This states the laws about several calls, and has the other claims proved for several types of value. Nothing imports it. |
| proofs/ | proofs/NAME.stet has the lemmas for NAME.stet, and proofs/laws.stet has those for proved.stet. `stet prove` writes proofs/found/, which you commit. |
| NAME.tests, tests/ | NAME.tests has examples for NAME.stet, with shared helpers in helpers.tests. tests/model.tests compares the package with a plain model. |
| test/, slow/ | These scripts run large arrays, and programs that add the package. They share the helpers in test/support/. |
