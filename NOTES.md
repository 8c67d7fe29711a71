# Notes

## Open questions about the spec
- **Do names that only differ in control characters clash?** The ticket's example is of dots, in two
  types. But a report prints any control character or direction mark as U+FFFD, so those can give
  two fields one name too, even in one type. By rule 16, that's refused in the same way.
- **May a change free an object that's still reachable, if the trace never uses it again?** The spec
  only protects an object up to its last use, so it may. But a longer run might have used it, so the
  search prefers changes that don't, and the report warns when the advice does.
- **What's a use?** Every line that names the object, including a store into it, a store of it and
  the drop of a hold. The program must have had a valid pointer for each of those.
- **What's one ring, where cycles overlap?** A largest set of leaked objects that all hold one
  another, directly or not. Listing every cycle through such a set could take forever.

## Rules that must always hold
With several runs, every figure in these is the sum over the runs.

1. If I make all the proposed changes, or stop after any of them, no object is freed before its last
   use in any of the runs.
2. The bytes that I'm promised are exactly what a replay with those changes recovers.
3. Every ring that still leaks after the changes is listed, with a path that really goes around it.
4. Rings are grouped together exactly when they're made of the same fields, whichever runs they're
   from.
5. I'm never asked for a change that I could leave out and recover the same leaked bytes.
6. A trace that's malformed, or already uses a freed object, gets an error with its line, and no
   advice.
7. No part of my trace is skipped because of how its lines end.
8. If the changes strand anything, I'm told exactly how much. They strand an object if it's in reach
   at the end without them, and leaked with them.
9. If I make all the proposed changes, fewer bytes leak than before, and fewer than if I left out
   any one field.
10. Each run's line is exactly what that run gives when replayed alone, without and with the
    changes, and those lines add up to the report's two sizes of the leak.
11. Nothing in one run can hold, free or name an object of another.
12. Every change that recovers N bytes or more without `--min-bytes N` is still proposed with it.
13. With `--min-bytes`, I'm never asked for a field that I wouldn't be asked for without it.
14. If a change on the list makes the leak larger than it was just before, I'm told both sizes
    exactly.
15. With `--min-bytes N`, a change is marked as kept exactly when its printed figure is under N.
16. A field's name in a report means only one declared field.

## Other rules
- An object is freed as soon as nothing holds it, and a store retains its new target before it
  releases the old one. Being freed by the very line that last uses it is safe.
- An object has leaked if it's left at the end, and no strong fields lead to it from one that the
  program still holds. A ring that the program can reach isn't reported.
- Only fields that are on a leaked ring in some run are proposed, and each is weak for every object
  of its type, in every run.
- No field is proposed just to free what another strands. So two fields that would end the leak
  together may not both be proposed.
- The search goes by the size of the leak, but the savings that it reports are all that a replay
  recovers.
- A change has several fields only if it would recover none of the leak without any one of them.
  That's in the list without `--min-bytes`, which keeps or leaves out a change whole.
- `--min-bytes` leaves out every change whose figure is under N, unless a change that stays would
  then recover less, or rule 5 or rule 9 would break. Then the small changes that are needed stay
  too, along with those that they need. If four rounds of taking changes back for rules 5 and 9
  don't settle it, every change stays in that part of the trace, which may be all of it.
- A change's figure with `--min-bytes` is never lower than without it. Its figure without the option
  is the one that decides if it's small, and its printed figure decides if it's marked as kept.
- N may have leading zeros, but no sign or separator.
- The fields that the rest could least do without are taken first. A change is listed as soon as the
  fields taken so far are enough for it.
- Groups are listed by the bytes in their rings, largest first. A ring's path is a shortest cycle
  through its oldest object, so it may not visit every member, or use every field of its group.
- Wherever age settles an order, an earlier run's objects are older. Fields are in the order of
  their first declaration.
- A change that leaves the leak the same size gets no caution, and nor does one that only raises
  some run's leak, and not the sum.
- The changes can strand a ring, if they recover more than that. The ring is listed as unfixed, and
  the caution comes after any others.
- Unless `--min-bytes` leaves something out, a safe field of a leaked ring is only left if adding it
  would break rule 5 or rule 9.
- If a safe field that's in no change would recover some of what leaked with no changes, its reason
  gives those bytes, and those that it would strand. Both are on top of the changes that stay, and
  nothing is taken off for what it would free of their own stranding.
- A field that's left is only said to recover no more if making it weak would free nothing.
- A use after a free is reported at the object's last use, along with the line that freed it. A
  malformed line is reported first, even if it comes later in the same file. Any error in an earlier
  file comes before either.
- A trace knows the types in the types file from its first line, even those that it declares again.
  It doesn't know a type that only another trace declares.
- A declaration that's wrong by itself, or is the second in its file, gets that error, and isn't
  compared with another file's.
- A declaration that would repeat a field's printed name is refused at its first such field, however
  either is marked. Any other error in that line comes first.
- In a types file, a word that's no command at all, such as `typ`, gets `'typ' isn't a command`. A
  `new`, `store`, `use`, `hold` or `drop` gets the types file's own error, however its line goes on.
- With `--types` or several traces, an unreadable file is named with no quotes, like an invalid one.
- `--types -` with no trace names standard input twice, so it's a bad option. So is a second
  `--types`.
- Line feeds alone number the lines. On one line, text that isn't UTF-8 is reported first, then a
  carriage return with no line feed after it, and then any other problem.
- A size is at least 1 byte, and the allocations of all the runs add up to at most 2^63 - 1. All the
  files together, with the types file, have at most 2^30 lines, so that everything in them can be
  numbered in 32 bits. The error is at the line that goes over.
