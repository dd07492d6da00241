# Notes

## Open questions
- May `declarations()` or `Statement` change, so that a tie's memory doesn't depend on the type of value? `declarations()` lends a slice whose items each have room for a value. Putting a `Box` in `:set` would break programs that build that case or compare its value. Making the list on each call would break code whose values can't be copied, and slow down code that calls it often. For now today's programs come first, and README.md gives the limit and a way around it, under "Large values".

## Rules that must always hold
1. Two positions are tied exactly when a chain of my standing declarations connects them, whatever order I made them in.
2. A value that I set shows at every position tied to it for as long as its write stands, and shows nowhere else.
3. A tie or write is refused as a conflict exactly when it would give one group two different values.
4. A refused call or a question changes nothing, including the numbering.
5. The count of free choices is exact.
6. Declaring long ties over and over doesn't cost me a visit to every cell each time, if they're accepted and not withdrawn.
7. Reading or writing one position stays quick, whatever ties came before.
8. Ties and writes that are accepted in one order are accepted in any other, with the same values, groups and counts.
9. Every position is listed in exactly one group, with just the positions that are tied to it.
10. No call hangs, and none panics unless I read or ask about a position outside the array, or ask for a negative size.
11. Every accepted tie or write is a declaration, even if it adds nothing. They're numbered from 1, and no number is reused.
12. After any withdrawal, the values, groups, counts, and which later calls are accepted, are exactly those of a new array given only the standing declarations, in order.
13. Every reason is true, and cites only standing declarations or my proposed tie. I get one whenever the positions are tied, the value shows, or the tie would conflict.
14. Withdrawing the newest standing declaration is quick for a short guess, however large the array and however many declarations stand. Any other withdrawal takes no longer than about declaring everything again.
15. Memory doesn't grow with withdrawn declarations.
16. After an accepted fragment, each of its values shows at its position. Each is an ordinary write, and they get consecutive numbers from left to right. None of a refused fragment is written.
17. A hole never causes a conflict, never erases a value, and gets no number.
18. A short fragment is quick, accepted or refused, however large the array and however many declarations stand.
19. Clearing a position withdraws exactly the standing writes in its group. It removes no tie, changes no value outside the group, and takes no longer than about declaring everything again.

## Other rules
- Holding equal values doesn't tie two positions. Tying them is allowed, and so is writing the value that a group already has.
- A tie of length 0 is accepted and ties nothing, if both its starts are from 0 to the array's size.
- A fragment that doesn't lie inside the array, holes included, is out of range whatever its values are. An empty one may start anywhere from 0 to the array's size.
- A refused fragment names the lowest position that showed a different value before the call, even if the fragment disagrees with itself at a lower one.
- Values are compared by `==`. So a NaN conflicts with another NaN, and a group that's given both 0.0 and -0.0 shows just one of them.
- An `==` that means "close enough" is unsupported, beyond rule 10. With one, a withdrawal still removes just the declarations that it names.
- Rule 11 stops at the largest Int, which would take centuries of calls to reach. Later declarations would all get that number, since rules 3 and 10 allow neither a refusal nor a panic. Withdrawing or clearing one of them would withdraw them all.
- The positions in a `:conflict` are members of the two groups that disagree. They needn't be inside the tie's stretches, or be where the values were written.
- On a million cells with 100,000 long ties, a reason takes a second or two at most.
