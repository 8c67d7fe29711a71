# Notes

## Rules that must always hold
With several runs, every figure in these is the sum over the runs.

1. If I make all the proposed changes, or stop after any of them, no object is freed before its last
   use in any of the runs. Every line that names an object is a use of it, including a store into
   it, a store of it and a drop.
2. The bytes that I'm promised are exactly what a replay with those changes recovers.
3. Every ring that still leaks after the changes is listed, with a path that really goes around it.
4. Rings are grouped together exactly when they're made of the same fields, whichever runs they're
   from.
5. If I make all the proposed changes, fewer bytes leak than before, and none of their fields is
   needless: without any one, more bytes would leak, and less of the first leak would be recovered.
6. If the changes strand anything, I'm told exactly how much.
7. If a change on the list makes the leak larger than it was just before, I'm told both sizes
   exactly.
8. A trace that's malformed, or already uses a freed object, gets an error with its line, and no
   advice.
9. No part of my trace is skipped because of how its lines end.
10. A field's name in a report means only one declared field. Two that would print alike are
    refused, however they're marked, and even within one type. That includes names that only differ
    in control characters or direction marks, which all print as U+FFFD.
11. Nothing in one run can hold, free or name an object of another. So each run's line is exactly
    what that run gives when replayed alone, without and with the changes, and those lines add up to
    the report's two sizes of the leak.
12. With `--min-bytes N`, I'm still asked for every change that recovers N bytes or more without it,
    and for no field that I wouldn't be asked for without it.
13. With `--min-bytes N`, a change is marked as kept exactly when its printed figure is under N.

## Other rules
These are the ones that neither SPEC.md nor README.md gives.

### The heap
- An object is freed as soon as nothing holds it, and a store retains its new target before it
  releases the old one. Being freed by the very line that last uses it is safe.
- Where cycles overlap, one ring is a largest set of leaked objects that all hold one another,
  directly or not.

### The changes
- Only a field that's on a leaked ring is proposed, and it's then weak for every object of its type.
- A change may free an object that's still in reach, if the trace never uses it again. A longer run
  might have, so the search prefers changes that don't, and the report warns when the advice does.
- No field is proposed just to free what another strands. So two fields that would end the leak
  together may not both be proposed.
- Unless `--min-bytes` leaves something out, a safe field of a leaked ring is only left if adding it
  would break rule 5.
- The search goes by the size of the leak, but the savings that it reports are all that a replay
  recovers.
- On the list without `--min-bytes`, a change has several fields only if it would recover none of
  the leak without any one of them.
- The fields that the rest could least do without are taken first. A change is listed as soon as the
  fields taken so far are enough for it.

### The report
- Groups are listed by the bytes in their rings, largest first. A ring's path is a shortest cycle
  through its oldest object, so it may not visit every member, or use every field of its group.
- Wherever age settles an order, an earlier run's objects are older. Fields are in the order of
  their first declaration.
- A change that leaves the leak the same size gets no caution, and nor does one that only raises
  some run's leak, and not the sum.
- The changes can strand a ring, if they recover more than that. The ring is listed as unfixed, and
  the caution comes after any others.
- If a safe field that's in no change would recover some of what leaked with no changes, its reason
  gives those bytes, and those that it would strand. Both are on top of the changes that stay, and
  nothing is taken off for what it would free of their own stranding.
- A field that's left is only said to recover no more if making it weak would free nothing.

### Options and errors
- The N of `--min-bytes` may have leading zeros, but no sign or separator.
- `--types -` with no trace names standard input twice, so it's a bad option. So is a second
  `--types`.
- A trace knows the types in the types file from its first line, even those that it declares again.
  It doesn't know a type that only another trace declares.
- Of a file's errors, a malformed line comes before a use after a free, even an earlier one. Of a
  line's errors, the first on this list is reported:
  1. Text that isn't UTF-8.
  2. A carriage return with no line feed after it.
  3. Any problem that isn't listed here, such as a declaration that's wrong by itself, or is that
     type's second in its file.
  4. A declaration that differs from another file's.
  5. A field that would repeat a printed name. The declaration's first such field is named.
- A use after a free is reported at the object's last use, along with the line that freed it.
- In a types file, a word that's no command at all, such as `typ`, gets `'typ' isn't a command`. A
  `new`, `store`, `use`, `hold` or `drop` gets the types file's own error, however its line goes on.
- With `--types` or several traces, an unreadable file is named with no quotes, like an invalid one.
- A size is at least 1 byte, and the allocations of all the runs add up to at most 2^63 - 1. All the
  files together, with the types file, have at most 2^30 lines, so that everything in them can be
  numbered in 32 bits. The error is at the line that goes over.
