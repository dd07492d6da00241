# Reviews

## 2027-01-09, at 44461b0
Two bugs, and no wrong answer, lost value or panic.

### Bug 1: programs with some supported types of value can't be released
Add the package to a new program, and run `stet release` on this:

```stet
import me/equated { EquatedArray }

type Fraction { top: Int, bottom: Int }

Fraction is Equal {
  fn equals(self, other: Fraction) -> Bool { @top * other.bottom == other.top * @bottom }
}

fn main() {
  var array = EquatedArray<[Fraction; 2]>.new(2)
  array.set(0, [Fraction { top: 1, bottom: 2 }, Fraction { top: 1, bottom: 2 }])
  array.tie(0, 1, 1)
  Console.print("{array.free_choices()}")
}
```

- **Right answer:** it's released, and prints 0, as it does under `stet run`. README.md allows values of any type that has `==`. It also **used to be released**, with the package at 42de854, and the next ticket (f9dd20c) says that programs "still build, with any type of value they use now".
- **What it did:** `release: FAILED: the claim at deps/me.equated/forest.stet:94 isn't proved`, since "its proof doesn't get past `equal_each_`". It fails at fe07eb3 too, so fragments didn't bring it in. The pass at 42de854 and the failure today both repeat with an empty cache.
- **Related:** `List<Fraction>` is refused with just one `set`, as it was at 42de854. `Map<Int, Fraction>` is refused in a program that also ties, writes fragments, asks for reasons and withdraws. `Fraction` and `(Fraction, Int)` are released, and so are a list and an array of names that are compared without case.

README.md had named only a list of `Shade`, whose "close enough" `==` is unsupported anyway. Stet's message says that this may be a gap in Stet.

### Bug 2: README.md's way to correct a value takes minutes after a long fragment
README.md says: "To correct one, withdraw the write that `why_value` names, and repeat that until it returns none."

```stet
var array = EquatedArray<Int>.new(300_000)
array.tie(0, 8, 299_992)
array.set_fragment(0, List.filled_by(300_000, position => some(position % 8)))
while array.why_value(3) is some(source) { array.withdraw([source.write]) }
```

- **Right answer:** clearing one stitch of a repeating motif takes well under a second. Finding the same 37,500 writes with `declarations` and `are_tied`, and withdrawing them in one call, leaves the same values in 14 ms.
- **What it did:** the loop took 143 s. It took 0.2 s on 10,000 cells and 25 s on 100,000. Each call keeps to its documented cost, so it's the advice that's at fault.

### Gaps for the owner to decide
These are documented, and behave as described.
- A fragment that disagrees only with itself is refused with "position N already has a different value", though N has none, and `why_value` has no reason for it. This is the open question in NOTES.md.
- `why_refused` costs about 4 ms on a million cells even for a tie of one cell, so asking about 100,000 short guesses would take minutes. Declaring and withdrawing them takes well under a second.

### What was tried
- 20,000 random runs of 60 calls from an importing program, against a new model that joins cell by cell. They had ties, writes, fragments with holes, withdrawals and all the reasons, on 0 to 4,200 cells, with sizes and lengths around the block widths and calls just out of range. Every answer, refusal, number and count agreed.
- Speed on one to four million cells: every period, every palindromic prefix, ties of a stretch to itself, fragments over evenly spaced groups, a million texts, and short guesses with about 2^20 declarations standing. None took much over a second. README.md's 3 s and 500 MB for test/large.stet hold.
- Releases whose values are optionals, recursive variants, lists of floats and `Frozen` lists. Their answers were right.
- `stet prove equated.stet --list-claims` calls the claims of `values`, `are_tied`, `set`, both ties and `set_fragment` "weak", as if a body that does nothing would meet them. It wouldn't: in a scratch copy, the prover refused such a body for each of the six.

## 2027-01-09, a second review, at dbb4d00
Three more bugs, and no wrong answer, lost value or panic. Bugs 1 and 2 are still open. All three are things that worked at 42de854, before the ticket for withdrawals (f9dd20c) promised that programs still build and "get the same answers at about the same speed".

### Bug 3: a program that guesses on a copy is 60 times slower than it was
At 42de854, NOTES.md said: "To try something out, copy the array first." This ties each of 500 occurrences of a motif to every earlier one, and then does that:

```stet
var array = EquatedArray<Int>.new(5000)
for a in 0..500 {
  for b in 0..a { array.tie(10 * a, 10 * b, 8) }
}

var solved = 0
for guess in 0..100_000 {
  var trial = copy array
  trial.set(guess % 5000, guess)
  solved += array.free_choices() - trial.free_choices()
}
```

- **Right answer:** about 0.6 s, which is what it takes when it's released with the package at 42de854.
- **What it did:** it took 40 to 42 s, with the same result. On 1,000 cells with 200,000 ties, it was over 300 times slower. README.md says that a copy includes what a withdrawal needs, but the ticket made no such exception. On a million cells with 100,000 ties or fewer, a copy was less than twice as slow as before.
- **Related:** 30 million random calls of `value`, on a million cells that were each written, went from 0.25 s to 1.5 s. Trying every period of 30,000 cells whose only flaw is the last went from 5.3 s to 9.6 s.

### Bug 4: each tie takes as much memory as a value, even if none is written
Here a value is a tile of 32 by 32 pixels:

```stet
var array = EquatedArray<[u32; 1024]>.new(1000)
for k in 0..1_000_000 { array.tie(k % 500, 500 + k % 500, 1) }
```

- **Right answer:** about 40 MB, which is what the same ties take with `Int` or `Frozen<[u32; 1024]>` as the value. README.md allows "a little for each standing declaration", and a tie is three numbers.
- **What it did:** it took 3,930 MB and 0.6 s. At 42de854 it took 13 MB or less, and 13 ms.

### Bug 5: `stet prove deps` fails in a program that adds the package
Run `stet new user tool empty`, add the package there as README.md says, and run `stet prove deps`. `stet add` suggests that command, and `stet doc REVIEW.packages` tells users to have their CI run it.

- **Right answer:** it passes, as it does at 42de854, with 137 claims proved.
- **What it did:** after three minutes it printed "me/equated's claims can't all be proved here" and `prove: FAILED`, without naming a claim. It did so in all three runs, in two programs, and at fe07eb3 too. The command doesn't accept `--thorough`. Those programs can still be released.
- **Related:** `stet prove` passes in the package itself. In a copy without proofs/found/, demo/ and test/, which `stet add` leaves out, it found no proof for proved.stet:55 or proved.stet:75. I saw no sign that either is false.

### Gaps for the owner to decide
These are documented or allowed, and behave as described.
- `why_value` takes time in proportion to the array even for a chain of one step or none. So labeling every cell with the write behind it took 6 s on 100,000 cells, and 74 s on 300,000.
- A write that adds nothing is kept. Setting the same 1,000 cells 50 million times takes 1.9 GB, where at 42de854 it took 13 MB or less.

### What was tried
- The same importing programs at 42de854 and today, for time and memory, with copies, refusals, reads, small arrays and large values.
- A library that wraps the package, released as JavaScript and as Wasm. Each agreed with a new model in 1,500 random runs of 40 calls, which included changing copies, and refused arguments near 2^53 and the ends of Int. The tickets' cases on a million cells took a few seconds at most.
- Releases that make every kind of call, with 22 types of value: small and wide numbers, decimals, big integers, colors, sets, maps, deques, boxes, types with a `where`, a variant that holds a fraction, and records whose `==` loops or recurses. All were released, and their answers were right.
- A web page that keeps the array in a var. Its counts were right. A click took about 65 ms on a million cells, but a page copies any list that it edits, and plain lists were no faster.
- 10,000 tasks that write and withdraw through one shared array, saving the declarations as JSON and as bytes, writing an array's own `values()` back as a fragment, withdrawing up to four million numbers in one call, and README.md's three programs. All were right.
