# Reviews

## 2027-01-07, after `--min-bytes`

I found one bug, which is of speed, and no wrong answer or panic.

### Bug: minutes of work on an app whose screens share their types

**Input.** `python3 trees.py 120000 > trees.trace`, with the script below, and then
`tmp/main trees.trace`. That's 10.9 million lines, about the size of test/session.py's. Each screen
is a tree of up to 20 objects, drawn from 1,000 types. A child points back to its parent, and one
object in ten points to another in its tree. No link joins two screens, and nothing is stranded.

```python
import random, sys
rng, n = random.Random(1), 0
kids = [[rng.randrange(1000) for _ in "abc"] for _ in range(1000)]
for t in range(1000): print(f"type T{t} 64 a b c parent peer")
for _ in range(int(sys.argv[1])):
    n += 1; tree = [(n, rng.randrange(1000))]; print(f"new o{n} T{tree[0][1]}")
    for o, t in tree:
        for f, k in zip("abc", kids[t]):
            if len(tree) < 20 and rng.random() < .6:
                n += 1; tree.append((n, k))
                print(f"new o{n} T{k}\nstore o{o} {f} o{n}\nstore o{n} parent o{o}\ndrop o{n}")
    for o, _ in tree:
        if rng.random() < .1: print(f"store o{o} peer o{rng.choice(tree)[0]}")
        print(f"use o{o}")
    print(f"drop o{tree[0][0]}")
```

**Right answer.** The same report, in seconds. SPEC.md says that it "quickly replays the trace".
README.md gives 0.35 to 0.8 seconds for this many lines, and sixty times that for its worst shape.
The advice is the obvious one, since every field that it lists is a `parent` or a `peer`. With all
those declared weak, the program reads and replays the trace in 0.4 seconds, and nothing leaks.

**What it did.** It took 400 seconds on four cores, with about one of them busy, and printed nothing
until then. test/session.py's trace took 0.65 seconds there. For a quicker try, 20000 screens (1.8
million lines) take 45 seconds, and 5000 take 7.

### For the owner to decide

README.md or NOTES.md names each of these gaps. I tried them, and each could hurt. In the traces,
`; ` stands for a line break.

1. **A trace that's cut short gets unsafe advice, with no warning.**
   `type N 8 next; new a N; store a next a; drop a; use a` rightly gets no change. Without its last
   line, it gets `N.next`. Should a trace have an end marker?
2. **Stopping partway down the list can make the leak far larger, with no warning of that.** This
   lists `O.item` and then `C.me`. With just the first, the leak goes from 9 bytes to 1,001:
   `type O 8 item; type C 1000 me; new root O; new c C; store c me c; store root item c; drop c;
   new x O; store x item x; drop x; new y C 1; store y me y; drop y`.
   Without `y`, nothing is proposed, though the same two fields would end the leak.
3. **`--min-bytes` keeps small changes, and the report doesn't say why.** The ticket has every one
   left out. On test/session.py's trace, N = 10,000 leaves out none, and N = 100,000 keeps 200 that
   are under it. With N = 100, this still lists `A.me`, at 8 bytes:
   `type A 8 me keep:fixed; type B 5000 me; new a A; new b B; store a me a; store b me b;
   store a keep b; drop a; drop b`. Should its line name the change that needs it?
4. **Some small changes stay that nothing needs.** Of 16,859 random lists that needed small changes,
   138 kept one that could have gone. And the chain in src/shortlist.tests, at five long, makes it
   give up: with `new z T 1; store z l z; store x0 keep[z] z` added, N = 1,000 keeps that 1-byte
   change too. At four long, it's left out.
5. **A figure can rise with `--min-bytes`,** though the ticket has the changes keep theirs. In the
   test "it goes if a large one can do its work", 995 bytes become 1,011. The new figure is true.

### What I tried

- A separate heap in Python checked the reports on 13,000 random inputs of one to three runs, at up
  to six thresholds each. It checked safety after each change, the figures, rings, paths, reasons,
  stranding and `By run:` lines, and rules 5, 9, 12 and 13. It didn't check the count in the first
  caution, the order of the groups, or that a path is shortest.
- About 3,400 more had sizes that add up to nearly 2^63, and some had hundreds of references to one
  object. Odd names, tabs, comments, CR LF, byte-order marks and a pipe didn't change those reports.
- About 340 random inputs with up to 1,000 types gave no panic. The slowest took 23 seconds for
  69,000 lines. On test/small_changes.py's traces, `--min-bytes` took up to twice as long.
- Bad and extreme values of N, one trace given twice, an empty file, a folder, a link, a file name
  that isn't UTF-8, a full disk, closed input and output, and the report piped back in were all
  handled well. So was a large file that was replaced, or cut short, while it was being read.
- I didn't try the limit of 2^30 lines.

## 2027-01-07, a second look

I found one more bug, also of speed, and no wrong answer or panic. The bug above is still open.

### Bug: minutes of work on a million lines, with only 41 types

**Input.** `python3 docs.py 16000 40 2 > docs.trace`, with the script below, and then
`tmp/main docs.trace`. That's 1.1 million lines. Each document has a tree of up to 20 nodes, and an
index of them all. A node points back to its document by a fixed field, so every document leaks, and
no change can help. No link joins two documents, and nothing is stranded.

```python
import random, sys
docs, types, seed = map(int, sys.argv[1:])
rng, n = random.Random(seed), 0
print("type Doc 64 root index[]")
for t in range(types): print(f"type T{t} 64 kids[] doc:fixed")
for d in range(docs):
    print(f"new d{d} Doc"); tree = []
    for _ in range(rng.randint(2, 20)):
        n += 1; slot = f"o{rng.choice(tree)} kids[{n}]" if tree else f"d{d} root"
        print(f"new o{n} T{rng.randrange(types)}\nstore o{n} doc d{d}\nstore d{d} index[{n}] o{n}")
        print(f"store {slot} o{n}\ndrop o{n}"); tree.append(n)
    for o in tree: print(f"use o{o}")
    print(f"drop d{d}")
```

**Right answer.** The same report, `Found no safe change...`, in about a second. SPEC.md says that
it "quickly replays the trace". README.md's worst shape takes under a minute for ten times as many
lines. With `index[]:fixed` in the first line, the program takes 0.4 seconds, and its report differs
only in the reason for Doc.index.

**What it did.** It took 244 seconds, with all four cores busy. Twice the trace takes four times as
long: 4000 documents take 13 seconds, and 8000 take 59. Unlike the bug above, it needs few types.
`8000 20 2` takes 6 seconds, and `8000 10 1` takes 5. It needs no fixed field either: `8000 20 2` is
as slow if each `doc` is an ordinary field that one later use makes unsafe.

The time is erratic, so try a cure on several inputs. `8000 20 S` takes 5 to 6 seconds for each seed
from 2 to 6, but 0.2 for seed 1. `32000 20 2` takes just 1 second, though `16000 20 2` takes 23.

### For the owner to decide

6. **`--min-bytes` can take more than the ticket's "about twice as long".** README.md names this
   gap. With `modules = range(3000)` in test/small_changes.py, `needless 30` writes 2 million lines.
   Those take 7.6 seconds and 181 MB, or 21.6 seconds and 466 MB with `--min-bytes 3000`.

### What I tried

- A new heap in Python checked the reports on 25,000 random traces of one run, with up to 40 types
  and with reused names. It included what the last review left out: the count in the first caution,
  the order of the groups, and that each path is a shortest one from its ring's oldest object.
- Each of those was run again with one bad line put in, and got the right error and line. Half the
  inputs had long comments, so that they were read in several chunks, from a file or a pipe. The
  names were addresses, near misses of addresses, long words and words that aren't ASCII.
- About 800 random traces were copied many times, either interleaved into up to 300,000 objects or
  as up to 2,000 runs. The advice stayed the same, and its bytes and counts grew in proportion.
- Exactly 2^30 lines, mostly blank, get a report. One more gets the error at the right line, whether
  the extra line is in the same file, the types file or a second trace.
- UTF-16, gzip, a tail of zero bytes, and a non-blocking pipe fed a byte at a time gave no trouble.
- Trees with sibling links, records with optional relations, long lists of mixed types and 40,000
  types in pairs each took under a second. Two extreme shapes cost more, and I don't count them as
  bugs. One object with 20,000 closures of different types takes 5.5 seconds for 120,000 lines. A
  million objects of a type with 1,000 fields take 3.9 GB, though each uses only one.
- I didn't check the `tested by` counts, or try `--min-bytes` on random traces.
