# Notes

## Open questions
- **What is a free choice?** SPEC.md doesn't say. Here it's a group that has no value yet, so with `k` possible values there are `k` to the power of `free_choices` ways to finish the array.
- **Can a value be corrected?** Here it can't. Writing another value over a known one counts as giving its group two values, and is refused even if the position is tied to nothing. To try something out, copy the array first.

## Rules that must always hold
1. Two positions are tied exactly when a chain of my declarations connects them, whatever order I made them in.
2. A value that I set shows at every position tied to it, stays there, and shows nowhere else.
3. A tie or write is refused as a conflict exactly when it would give one group two different values.
4. A refused tie or write changes nothing.
5. The count of free choices is exact.
6. Declaring long ties over and over doesn't cost me a visit to every cell each time.
