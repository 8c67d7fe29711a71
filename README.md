# Reference Cycle Adviser

Reference counting never frees objects that hold one another in a ring. This command reads type
declarations and a trace of a program's run, finds the rings that leak, and proposes fields to make
weak. It tests each proposal by replaying the whole trace.

    stet build
    tmp/main examples/editor.trace

That prints:

    Allocated 6,924 bytes in 11 objects. Left at the end: 6,924 bytes.

    Leaked 6,412 bytes in 10 objects, in or held by these rings:
      1 ring of Document.history + History.document: 1,324 bytes in 2 objects
      1 ring of Window.content + View.window + View.children + View.parent: 512 bytes in 3 objects
      1 ring of Window.content + View.window: 384 bytes in 2 objects
      1 ring of Timer.callback + Closure.timer: 96 bytes in 2 objects

    Make these fields weak:
      1. View.window: recovers 640 bytes
      2. View.parent: recovers 4,352 bytes
      3. History.document: recovers 1,324 bytes
    Recovered in all: 6,316 bytes. Left at the end: 608 bytes.

    Left unfixed: 96 bytes in 2 objects, in or held by these rings:
      1 ring of Timer.callback + Closure.timer: 96 bytes in 2 objects
        Timer.callback can't be weak: Closure tick would be freed at line 45, but is used at line 47.
        Closure.timer is declared fixed.
        blink -Timer.callback-> tick -Closure.timer-> blink

A change's bytes are what it adds to the changes above it, so you can stop after any of them. The
reasons for an unfixed ring assume that all the changes have been made. A change is only known to be
safe for the run that was traced, so heed any `Caution:` line, which says that the changes free
objects that the program could still reach.

With no file, or with `-`, it reads standard input. If the types are in a file of their own, `cat`
it before the trace. The exit code is 0 for a report, whether or not anything leaks, 1 for an
invalid trace, 2 for a bad option or a file that can't be read, and 3 if output was lost.

## The trace

A trace is UTF-8, with one command on each line. Spaces or tabs separate words, and a word that
starts with `#` begins a comment.

| Line | Meaning |
|-|-|
| `type TYPE BYTES FIELD...` | Declares a type, at any point before it's allocated. |
| `new OBJECT TYPE [BYTES]` | Allocates an object, which the program holds once. BYTES overrides the type's size. |
| `store OBJECT FIELD TARGET` | Replaces what's in a field. TARGET is an object, of any type, or `null`. |
| `use OBJECT` | The program touches the object. Every other line that names it is a use too. |
| `hold OBJECT` | The program takes another reference of its own, as in a variable. |
| `drop OBJECT` | The program gives one of those up. |

| A field declared as | Is |
|-|-|
| `next` | strong, and may be proposed |
| `owner:weak` | already weak |
| `base:fixed` | strong, and never proposed, as for a field in a library |
| `items[]` | a collection, whose elements are stored by any key, as in `store list items[3] x`. It can be `:weak` or `:fixed` too. |

An object's name is any word but `null`. It can be reused once its object is freed, so addresses
make good names.

## How it works

1. **Reading.** The text is parsed in chunks on all cores (src/parser.stet), and compiled into steps
   that each add or remove one reference (src/recorder.stet, src/trace.stet).
2. **Dividing.** Once the rings are found (src/components.stet), the trace is cut into parts, so that
   no field on a ring can affect an object outside its own part (src/influence.stet). A part with
   many fields is cut again, into sections that may share a few (src/sections.stet).
3. **Trying.** One replay of a part tries 32 proposals at once, with each one's reference counts in
   a different byte of a vector (src/trials.stet).
4. **Searching.** The search takes as many of the rings' fields as are safe together, gives back
   those that it doesn't need, and reconsiders any that were crowded out (src/search.stet). A plain
   replay of the whole trace then confirms its choice (src/replay.stet).

test/session.py writes the trace of a large app's session, with 10.7 million lines and 2,800 fields
on rings. On four cores that takes 0.35 to 0.8 seconds, depending on how busy the machine is, and
200 MB. It takes longer if the trace doesn't divide so well:

| If | It takes about | And |
|-|-|-|
| every module uses the same closure type | twice as long | 460 MB |
| every screen holds one object, which the program lets go of | ten times as long | 470 MB |

## What's proved, and what isn't

**Checked on every run.** Before anything is printed, a second, plain replay of the whole trace
confirms that the changes together free no object before its last use, and that they recover exactly
the promised total, which the changes' own figures add up to. Each hop of a path is looked up among
the strong references that are left at the end, and the last hop has to close the ring. If a check
failed, the program would panic and give no advice. It's proved that the plain replay never accepts
a free before the last use that was recorded, and that the function which labels a path returns only
such hops.

**Only tested.** That no advice gets past the replay's check is only tested, and so is all that
those checks rest on: reading the trace, finding each last use, leaving out the objects that
nothing can depend on, and the plain replay's counting. Also only tested are cutting the trace into
parts, the 32-way replay, each change's own bytes, finding and grouping all the rings, that no change
is needless, and the reasons and cautions. These are compared with a slow model of the heap
(src/model.tests) on random programs. The whole report, or the error, is also compared with that of
an untuned adviser (src/plain) on random and damaged traces. The scripts in test/ run the largest
traces.

**Not promised.** The search is a heuristic, so another set of changes may be shorter, or recover
more. In a test against every possible choice, it recovers the most on 4,997 of 5,000 small programs.
