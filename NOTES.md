# Notes

## Rules that must always hold
1. Two positions are tied exactly when a chain of my standing declarations connects them. Order doesn't matter: ties and writes that are accepted in one order are accepted in any other, with the same values, groups and counts.
2. A value that I set shows at every position tied to it for as long as its write stands, and shows nowhere else.
3. Every position is listed in exactly one group, with just the positions that are tied to it. The count of free choices is exact.
4. A tie or write is refused as a conflict exactly when it would give one group two different values.
5. A refused call or a question changes nothing, including the numbering. So none of a refused fragment is written.
6. Every accepted tie or write is a declaration, even if it adds nothing. They're numbered from 1, and no number is reused.
7. Each value of an accepted fragment is an ordinary write, which shows at its position, and they get consecutive numbers from left to right. A hole never causes a conflict, never erases a value, and gets no number.
8. After any withdrawal, the values, groups, counts, and which later calls are accepted, are exactly those of a new array given only the standing declarations, in order.
9. Clearing a position withdraws exactly the standing writes in its group. It removes no tie, and changes no value outside the group.
10. Every reason is true, and cites only standing declarations or my proposed tie. I get one whenever the positions are tied, the value shows, or the tie would conflict.
11. No call hangs, and none panics unless I read or ask about a position outside the array, or ask for a negative size.
12. Declaring long ties over and over doesn't cost me a visit to every cell each time, if they're accepted and not withdrawn.
13. Small jobs stay quick, however large the array and whatever declarations stand. Those are reading or writing one position, writing a short fragment, whether it's accepted or refused, and withdrawing a short guess that's the newest standing declaration.
14. Any other withdrawal, or clearing a position, takes no longer than about declaring everything again.
15. Memory doesn't grow with withdrawn declarations.

## Other rules
- Holding equal values doesn't tie two positions. Tying them is allowed, and so is writing the value that a group already has.
- A tie of length 0 or an empty fragment is accepted if it starts anywhere from 0 to the array's size. Such a tie connects nothing.
- A NaN conflicts with another NaN, and a group that's given both 0.0 and -0.0 shows just one of them.
- Even with an `==` that means "close enough", a withdrawal removes just the declarations that it names.
- If the numbers reached the largest Int, every later declaration would get that number, since rules 4 and 11 allow neither a refusal nor a panic. Withdrawing or clearing one of them would withdraw them all.
- The positions in a `:conflict` are members of the two groups that disagree. They needn't be inside the tie's stretches, or be where the values were written.
- On a million cells with 100,000 long ties, a reason takes a second or two at most.
