# Reviews

## 2027-01-09, at 44461b0
Two bugs, and no wrong answer, lost value or panic.

### Bug 1: programs with some supported types of value can't be released
Add the package to a new program, and run `stet release` on this:

```stet
import me/equated { EquatedArray }

type Fraction { top: Int, bottom: Int }

Fraction is Equal {
  fn equals(self, other: Fraction) -> Bool { @top * other.bottom == other.top * @bottom }
}

fn main() {
  var array = EquatedArray<[Fraction; 2]>.new(2)
  array.set(0, [Fraction { top: 1, bottom: 2 }, Fraction { top: 1, bottom: 2 }])
  array.tie(0, 1, 1)
  Console.print("{array.free_choices()}")
}
```

- **Right answer:** it's released, and prints 0, as it does under `stet run`. README.md allows values of any type that has `==`. It also **used to be released**, with the package at 42de854, and the next ticket (f9dd20c) says that programs "still build, with any type of value they use now".
- **What it did:** `release: FAILED: the claim at deps/me.equated/forest.stet:94 isn't proved`, since "its proof doesn't get past `equal_each_`". It fails at fe07eb3 too, so fragments didn't bring it in. The pass at 42de854 and the failure today both repeat with an empty cache.
- **Related:** `List<Fraction>` is refused with just one `set`, as it was at 42de854. `Map<Int, Fraction>` is refused in a program that also ties, writes fragments, asks for reasons and withdraws. `Fraction` and `(Fraction, Int)` are released, and so are a list and an array of names that are compared without case.

README.md had named only a list of `Shade`, whose "close enough" `==` is unsupported anyway. Stet's message says that this may be a gap in Stet.

### Bug 2: README.md's way to correct a value takes minutes after a long fragment
README.md says: "To correct one, withdraw the write that `why_value` names, and repeat that until it returns none."

```stet
var array = EquatedArray<Int>.new(300_000)
array.tie(0, 8, 299_992)
array.set_fragment(0, List.filled_by(300_000, position => some(position % 8)))
while array.why_value(3) is some(source) { array.withdraw([source.write]) }
```

- **Right answer:** clearing one stitch of a repeating motif takes well under a second. Finding the same 37,500 writes with `declarations` and `are_tied`, and withdrawing them in one call, leaves the same values in 14 ms.
- **What it did:** the loop took 143 s. It took 0.2 s on 10,000 cells and 25 s on 100,000. Each call keeps to its documented cost, so it's the advice that's at fault.

### Gaps for the owner to decide
These are documented, and behave as described.
- A fragment that disagrees only with itself is refused with "position N already has a different value", though N has none, and `why_value` has no reason for it. This is the open question in NOTES.md.
- `why_refused` costs about 4 ms on a million cells even for a tie of one cell, so asking about 100,000 short guesses would take minutes. Declaring and withdrawing them takes well under a second.

### What was tried
- 20,000 random runs of 60 calls from an importing program, against a new model that joins cell by cell. They had ties, writes, fragments with holes, withdrawals and all the reasons, on 0 to 4,200 cells, with sizes and lengths around the block widths and calls just out of range. Every answer, refusal, number and count agreed.
- Speed on one to four million cells: every period, every palindromic prefix, ties of a stretch to itself, fragments over evenly spaced groups, a million texts, and short guesses with about 2^20 declarations standing. None took much over a second. README.md's 3 s and 500 MB for test/large.stet hold.
- Releases whose values are optionals, recursive variants, lists of floats and `Frozen` lists. Their answers were right.
- `stet prove equated.stet --list-claims` calls the claims of `values`, `are_tied`, `set`, both ties and `set_fragment` "weak", as if a body that does nothing would meet them. It wouldn't: in a scratch copy, the prover refused such a body for each of the six.
