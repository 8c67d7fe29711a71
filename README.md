# Reference Cycle Adviser

Reference counting never frees objects that hold one another in a ring. This command reads a trace
of a program's run, finds the rings that leak, and proposes fields to make weak, so that they no
longer keep their targets alive. It tests each proposal by replaying the whole trace. It doesn't
record the trace, so your program or its runtime has to write that.

## A first run

In this trace, a parent and its child point to each other, and the program then lets go of both.
Run these commands from the top of the project:

```sh
stet build
tmp/main <<END
type Parent 64 child
type Child 32 parent
new p Parent
new c Child
store p child c
store c parent p
drop c
drop p
END
```

The adviser finds the ring, and proposes the field that points back:

```
Allocated 96 bytes in 2 objects. Left at the end: 96 bytes.

Leaked 96 bytes in 2 objects, in or held by these rings:
  1 ring of Parent.child + Child.parent: 96 bytes in 2 objects

Make these fields weak:
  1. Child.parent: recovers 96 bytes
Recovered in all: 96 bytes. Left at the end: 0 bytes.

No rings are left.
```

The full command is `tmp/main [--types FILE] [--min-bytes N] [TRACE...]`, and its messages call it
`cycle-adviser`. With no trace, or for `-`, it reads standard input, which it can only do once. The
exit code is 0 for a report, whether or not anything leaks, 1 for an invalid file, 2 for a bad
option or a file that can't be read, 3 if output was lost, and 141 if a pipe's reader went away.

## The trace

A trace is UTF-8, with one command on each line. Spaces or tabs separate words, and a word that
starts with `#` begins a comment. One byte-order mark at the start of any line is ignored. Lines
end in LF or CR LF, and a carriage return anywhere else, even in a comment, is an error.

| Line | Meaning |
|-|-|
| `type TYPE BYTES FIELD...` | Declares a type, at any point before it's allocated. |
| `new OBJECT TYPE [BYTES]` | Allocates an object, which the program holds once. BYTES overrides the type's size. |
| `store OBJECT FIELD TARGET` | Replaces what's in a field. TARGET is an object, of any type, or `null`. |
| `use OBJECT` | The program touches the object. Every other line that names it is a use too. |
| `hold OBJECT` | The program takes another reference of its own, as in a variable. |
| `drop OBJECT` | The program gives one of those up. |

| A field declared as | Is |
|-|-|
| `next` or `next:strong` | strong, and may be proposed |
| `owner:weak` | already weak |
| `base:fixed` | strong, and never proposed, as for a field in a library |
| `items[]` | a collection, whose elements are stored by any key, as in `store list items[3] x`. It can have any of the three marks, as in `items[]:weak`. |

A report calls a field `TYPE.FIELD`. Either name may have dots in it, but a declaration is malformed
if two fields would then be printed alike, as Tree.Node's `up` and Tree's `Node.up` would.

An object's name is any word but `null`. It can be reused once its object is freed, so addresses
make good names.

A trace has no end marker. One that's cut short, or still being written, is taken for the whole run,
so the advice may be unsafe for the rest.

## Reading a report

This trace is of a small editor, and has a ring that can't be fixed:

    tmp/main examples/editor.trace

That prints:

    Allocated 6,924 bytes in 11 objects. Left at the end: 6,924 bytes.

    Leaked 6,412 bytes in 10 objects, in or held by these rings:
      1 ring of Document.history + History.document: 1,324 bytes in 2 objects
      1 ring of Window.content + View.window + View.children + View.parent: 512 bytes in 3 objects
      1 ring of Window.content + View.window: 384 bytes in 2 objects
      1 ring of Timer.callback + Closure.timer: 96 bytes in 2 objects

    Make these fields weak:
      1. View.window: recovers 640 bytes
      2. View.parent: recovers 4,352 bytes
      3. History.document: recovers 1,324 bytes
    Recovered in all: 6,316 bytes. Left at the end: 608 bytes.

    Left unfixed: 96 bytes in 2 objects, in or held by these rings:
      1 ring of Timer.callback + Closure.timer: 96 bytes in 2 objects
        Timer.callback can't be weak: Closure tick would be freed at line 45, but is used at line 47.
        Closure.timer is declared fixed.
        blink -Timer.callback-> tick -Closure.timer-> blink

An object is *in reach* if the program still holds it, or strong fields lead to it from one that the
program holds. It has *leaked* if it's left at the end and isn't in reach. So a ring that the
program can still reach isn't reported.

A change's bytes are what it adds to the changes above it. It's safe to stop after any of them, in
that no object is freed too soon, but the leak may then be larger (see below). The reasons for an
unfixed ring assume that all the changes have been made. A change is only known to be safe for the
runs that were traced, so heed any `Caution:` line, which says that the changes free or strand
objects that the program could still reach.

Changes *strand* an object if it's in reach at the end without them, and leaked with them, as when
they cut off a cache that holds itself. All the changes together always make the leak smaller, and
leaving out any one field makes it larger. That's only promised of the whole list, since a later
change may free what an earlier one strands. So each change that makes the leak larger, on top of
those above it, gets a line with the size of the whole leak before and after it:

    Caution: change 1 raises the leak from 9 bytes to 1,001 bytes.

These follow the total, in the order of the list, and come before any other caution.

## Leaving out small changes

`--min-bytes N` starts from the usual list, and leaves out the changes whose figures are under N.
N is in digits, from 1 to 2^63 - 1. A change stays or goes whole, and nothing is proposed in its
place. The rest of the report is for the changes that stay, and has two more kinds of line:

    Left out 1 change under 81 bytes.
        Node.prev is in a change that was left out.

**A small change stays if the others need it.** With `--min-bytes 1000`, the example above still
lists View.window, which recovers 640 bytes, since View.parent's 4,352 depend on it. A small change
stays if without it one that stays would recover less, be needless or not make the leak smaller.
Each change whose printed figure is under N says so, even if nothing is left out:

      1. View.window: recovers 640 bytes, kept for the larger changes

No figure is ever lower than without the option. One is higher if that change also frees what a
change that was left out would have.

## Several runs

Give it a trace from each of your tests, and it proposes one list that's safe in all of them.

    tmp/main --types app.types a.trace b.trace c.trace

Each trace is one run, with its own objects and line numbers, and has to be valid by itself. The
types in the `--types` file, which can have no other command, are known in every run. Any file may
declare a type that another has, with the same size and the same fields, marked alike, in any order.
An error names the first file that's invalid or unreadable, starting with the types.

A field that's on a leaked ring in any run may be proposed, and is then weak in them all. Every
figure is the sum over the runs, so one run's leak may grow while the whole shrinks. With more than
one trace, a path or a reason names its run, and the report has two more things:

      1. Owner.item: recovers 100 bytes, tested by 2 of 3 runs

A run tests a change if it stores an object in each of the change's fields.

    By run:
      a.trace: leaked 108 bytes, left unfixed 8 bytes
      b.trace: leaked 0 bytes, left unfixed 7 bytes
      c.trace: leaked 0 bytes, left unfixed 0 bytes

Those are the sizes of each run's leak, before and after the changes.

## How long it takes

test/session.py writes the trace of a large app's session, with 10.7 million lines and 2,800 fields
on rings. On four cores that takes 0.35 to 0.8 seconds, depending on how busy the machine is, and
220 MB. As 200 runs that each declare its 1,604 types, that many lines take about a tenth longer.

The adviser is quickest when it can divide a trace into parts that don't affect one another. It
can't divide the session if every screen holds the same object, which the program lets go of.

| The session, changed so that | Time, against the usual session | Memory |
|-|-|-|
| every module uses the same closure type | about twice as long | 470 MB |
| hundreds of fields would strand something | about twice as long | 220 MB |
| it can't be divided | about ten times as long | 470 MB |
| it can't be divided, and each module has two fields that can't both be weak | about fifty times as long | 470 MB |
| it can't be divided, and hundreds of fields would strand something | thirty to sixty times as long | 520 MB |

`--min-bytes` makes these take up to about 1.6 times as long, or a tenth longer if every small
change turns out to be needed. If a trace can't be divided, and hundreds of its changes would be
needless or a loss without small ones, it can take 2.5 times as long, or four times for thousands.

test/shapes.py writes traces of many separate screens or documents, which all draw on the same
types. Twice as many take about twice as long, whatever the seed:

| Trace | Lines | Types | Seconds | Memory |
|-|-|-|-|-|
| 120,000 screens, each a tree of up to 20 objects | 10.9 million | 1,000 | 4 to 6 | 780 MB |
| 120,000 screens, each a tree of up to 20 objects | 11 million | 100,000 | about 16 | 950 MB |
| 120,000 screens, each a tree of up to 20 objects | 12 million | 1,000,000 | about 35 | 1.9 GB |
| 16,000 documents that no change helps | 1.1 million | 1 to 20,000 | under 1 | 90 MB |
| 160,000 documents that no change helps | 11 million | 40 to 30,000 | 3 to 8 | 700 MB |

`--min-bytes` makes the screens take up to 2.5 times as long.

**Still slow.** These can take from half a minute to several minutes at ten million lines:
- A trace that can't be divided, as in the first table, if hundreds of its fields conflict or would
  strand something. The time grows with both the lines and the fields.
- Screens that share their types, if hundreds of different pairs of their fields can't both be weak.
  With 300 pairs, 30,000 screens take about 10 seconds, and with 600, 60,000 take 45.
- Screens that share their types, if hundreds of their fields would strand something. 120,000 take
  about 25 seconds.

## What's proved, and what isn't

In short, the adviser checks its advice every time. It's proved that advice which passes is safe for
the trace, recovers the total that it promises, and shows every ring that it leaves. Reading your
text and printing the report are mostly only tested, and the advice isn't always the best possible.

All the proofs share three gaps:
- They start from what the adviser has read: the objects, their sizes and last uses, and what holds
  what. That this matches your text is mostly only tested. They treat several runs as one long one.
- They stop at the advice. Printing it is only tested.
- They don't show that the adviser finishes without a crash, or that it finds any change at all.

**Proved.**
- The adviser confirms its advice by replaying the whole trace. That replay frees each object at the
  line where reference counting would, and leaves all the others. It rejects the changes exactly
  when they free an object before its last use, and it counts the bytes that are left exactly.
- A trace that already frees an object before its last use gets no advice. Which line the error
  names is only tested.
- An object counts as in reach exactly when strong fields lead to it from one that's still held.

**Checked every time.** The search for changes and the search for rings aren't proved. Their answers
are checked before anything is printed, and if a check failed, the adviser would crash and give no
advice. It's proved that all advice which gets past the checks is true in these ways:
- The changes together free no object before its last use. That it's safe to stop partway down the
  list is only tested.
- The total that's promised is exactly what they recover, and their own figures add up to it. Each
  figure by itself is only tested.
- Fewer bytes leak with all the changes than with none, if there are any changes. The bytes that are
  said to leak, both before and after, are exact.
- Each run's line has exactly the leaked bytes among that run's objects, before and after, and the
  lines add up to the report's two sizes of the leak.
- The bytes and the objects that the changes are said to strand are exact.
- Every ring that still leaks after the changes has a path.
- Each path follows one or more strong fields, through leaked objects and back to its start.
  No such path from the same start is shorter.

With `--min-bytes`, all that is true of the changes that stay. The step that shortens the list is
also checked every time: it keeps every change of N bytes or more, adds no change or field, and
lowers no figure. It's only tested that this step is given your N and the usual list, that its list
is the one in the report, and that it leaves out the small changes that it should.

**Proved of the reading, in part.** The checks above can't see a mistake in reading the text. A long
file is read a stretch at a time. These three things are proved of each stretch, but they don't add
up to a proof that the reading is right:
- Once a `store` or a `drop` has been read as naming an object, that object's last use is no earlier
  than that line, whatever comes later. That a `use` or a `hold` counts as a use is only tested.
- To save time, the replay skips some objects. It only skips one that's in no `store`, and that the
  program lets go of at its last use.
- To save time, the replay counts some references from the start. It only does that for one that's
  stored before the program first lets go of its target. It's only tested that a `drop` in an
  earlier stretch is remembered for this.

**Only tested.** Everything else is only tested, including the following.
- In reading, that's words, line ends and byte-order marks, which object a name means, sizes, holds
  and fields, the order of events, rejecting a malformed line, and that no two fields get one name.
- Of the changes, it's that a fixed field is never proposed, that no change is needless, that
  leaving out any one field makes the leak larger, which fields go in one change, and their order.
- In the report, it's the amount that's allocated, how many objects leak, the first list of rings,
  how rings are grouped and that none is listed twice, the reasons, which changes are marked as
  kept, and the cautions other than for stranding. Those include which changes raise the leak, and
  by how much.
- With several runs, it's that none can hold, free or name another's object, so that each behaves as
  it would alone. So are which types a run knows, which file gets the error, and how many runs test
  a change.

These are the main tests:
- On random programs, some of which reuse names, a slow model of the heap (src/model.tests) checks
  each last use and each free, however the text is cut up for reading. It also checks every line of
  the printed report (src/proofreader.tests), and replays each run alone after each change.
- The whole report, or the error, is compared with that of a slow and simple adviser (src/plain) on
  random and damaged traces, and sets of them. That one reads and checks each run by itself.
- Both try `--min-bytes` at every threshold that makes a difference. Where the large changes need
  small ones, they take the adviser's choice of those, and check that it keeps the rules.
- test/audit.sh runs the text of a 1.7-million-line session on a simple heap, with and without the
  changes, to check the report's totals and paths. The other scripts run the largest traces, 200
  runs at once, and traces whose fields conflict, would strand something, or need small changes.
  test/shared_types.sh times screens and documents of 3 to 100,000 types against a report that needs
  no search.

**Not promised.** The search is a heuristic, so another set of changes may be shorter, or leave a
smaller leak, and there may be one where none is proposed. In a test against every choice that has
no needless field, it leaves the smallest leak on 4,997 of 5,000 small programs, and on 1,965 of
2,000 in which most changes strand something. It misses more often where many fields can't be weak
together.

Nor are the small changes that stay always the fewest. Of the random lists that needed some, one in
3,917 kept a change that could have gone in one trial, and 138 in 16,859 did in another. And if four
or more are needed one after another, each just to keep the last from being needless or a loss,
nothing is left out in that part of the trace, which may be all of it.

## How it works

This section is for whoever changes the code. `advise`, in src/advice.stet, takes steps 2 to 5.

1. **Reading.** The text is parsed in chunks on all cores (src/input.stet, src/parser.stet), and
   compiled into steps that each add or remove one reference (src/recorder.stet, src/trace.stet).
   Several runs are put end to end in one trace, where they share nothing but their types.
2. **Dividing.** Once the rings are found (src/components.stet), the trace is cut into parts, so
   that no field on a ring can affect an object outside its own part (src/influence.stet). A part
   with many fields is cut again, into sections that each have a few, and may share them
   (src/sections.stet).
3. **Trying.** One replay of a part tries 32 proposals at once, with each one's reference counts in
   a different byte of a vector (src/trials.stet).
4. **Searching.** The search (src/search.stet) takes as many of the rings' fields as are safe
   together, and gives back those that it doesn't need (src/share.stet, src/turns.stet). It
   reconsiders any that were crowded out, going by the conflicts that it has learned
   (src/swaps.stet, src/conflicts.stet, src/classes.stet). If that choice strands anything, the
   fields that don't make the leak smaller are turned down (src/effects.stet, src/pruning.stet,
   src/cuts.stet), and the others get another chance (src/settling.stet). A plain replay of the
   whole trace confirms each choice (src/choice.stet, src/replay.stet).
5. **Listing.** The chosen fields are sorted into changes (src/changes.stet). If any are left out
   (src/shortlist.stet, src/credits.stet), the shorter list is confirmed afresh. The leak is
   measured after each change (src/rises.stet). The rings that are left each get a path
   (src/rings.stet), and a check confirms that none was missed (src/evidence.stet,
   src/coverage.stet). Their fields each get a reason (src/obstacles.stet). Last, the figures are
   split by run (src/runs.stet).

A module's own tests are beside it. Those of the whole adviser are in src/tests, which has a folder
each for one trace, several runs and `--min-bytes`. NOTES.md has the rules that a change has to
keep. To check everything, run `stet prove --thorough` and then `stet test --thorough --scripts`.
