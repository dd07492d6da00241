# Notes

## Open questions
- **What is a free choice?** SPEC.md doesn't say. Here it's a group that has no value yet, so with `k` possible values there are `k` to the power of `free_choices` ways to finish the array.
- **Can a value be corrected?** Here it can't. Writing another value over a known one counts as giving its group two values, and is refused even if the position is tied to nothing. To try something out, copy the array first.
- **Must refused ties be quick too?** Here each one works along its stretches until it meets the conflict, and keeps none of that work, even if it's declared again. So trying every period of a sequence whose only flaw is its last cell is quadratic, and takes about 30 seconds on 100,000 cells. Remembering each refusal would cost memory, and only help exact repeats.
- **Should an `==` that means "close enough" be supported?** Here it's allowed, but rules 2, 3 and 8 don't hold for it. If values within 1 are equal, then on `[5, 6, 7]`, `tie(0, 1, 2)` is refused, while `tie(1, 0, 2)` is accepted and leaves `[6, 6, 6]`. To support it, a group would have to keep all its values, and a tie would have to compare each pair.

## Rules that must always hold
1. Two positions are tied exactly when a chain of my declarations connects them, whatever order I made them in.
2. A value that I set shows at every position tied to it, stays there, and shows nowhere else.
3. A tie or write is refused as a conflict exactly when it would give one group two different values.
4. A refused tie or write changes nothing.
5. The count of free choices is exact.
6. Declaring long ties over and over doesn't cost me a visit to every cell each time, if they're accepted.
7. Reading or writing one position stays quick, whatever ties came before.
8. Ties and writes that are accepted in one order are accepted in any other, with the same values, groups and counts.
9. Every position is listed in exactly one group, with just the positions that are tied to it.
10. No call hangs, and none panics unless I read outside the array or ask for a negative size.

## Other rules
- Holding equal values doesn't tie two positions. Tying them is allowed, and so is writing the value that a group already has.
- A tie of length 0 is accepted and does nothing, if both its starts are from 0 to the array's size.
- Values are compared by `==`. So a NaN conflicts with another NaN, and a group that's given both 0.0 and -0.0 shows just one of them.
- The positions in a `:conflict` are members of the two groups that disagree. They needn't be inside the tie's stretches, or be where the values were written.
