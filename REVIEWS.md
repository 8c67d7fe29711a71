# Reviews

## 2027-01-07, after `--min-bytes`

I found one bug, which is of speed, and no wrong answer or panic.

### Bug: minutes of work on an app whose screens share their types

**Input.** `python3 trees.py 120000 > trees.trace`, with the script below, and then
`tmp/main trees.trace`. That's 10.9 million lines, about the size of test/session.py's. Each screen
is a tree of up to 20 objects, drawn from 1,000 types. A child points back to its parent, and one
object in ten points to another in its tree. No link joins two screens, and nothing is stranded.

```python
import random, sys
rng, n = random.Random(1), 0
kids = [[rng.randrange(1000) for _ in "abc"] for _ in range(1000)]
for t in range(1000): print(f"type T{t} 64 a b c parent peer")
for _ in range(int(sys.argv[1])):
    n += 1; tree = [(n, rng.randrange(1000))]; print(f"new o{n} T{tree[0][1]}")
    for o, t in tree:
        for f, k in zip("abc", kids[t]):
            if len(tree) < 20 and rng.random() < .6:
                n += 1; tree.append((n, k))
                print(f"new o{n} T{k}\nstore o{o} {f} o{n}\nstore o{n} parent o{o}\ndrop o{n}")
    for o, _ in tree:
        if rng.random() < .1: print(f"store o{o} peer o{rng.choice(tree)[0]}")
        print(f"use o{o}")
    print(f"drop o{tree[0][0]}")
```

**Right answer.** The same report, in seconds. SPEC.md says that it "quickly replays the trace".
README.md gives 0.35 to 0.8 seconds for this many lines, and sixty times that for its worst shape.
The advice is the obvious one, since every field that it lists is a `parent` or a `peer`. With all
those declared weak, the program reads and replays the trace in 0.4 seconds, and nothing leaks.

**What it did.** It took 400 seconds on four cores, with about one of them busy, and printed nothing
until then. test/session.py's trace took 0.65 seconds there. For a quicker try, 20000 screens (1.8
million lines) take 45 seconds, and 5000 take 7.

### For the owner to decide

README.md or NOTES.md names each of these gaps. I tried them, and each could hurt. In the traces,
`; ` stands for a line break.

1. **A trace that's cut short gets unsafe advice, with no warning.**
   `type N 8 next; new a N; store a next a; drop a; use a` rightly gets no change. Without its last
   line, it gets `N.next`. Should a trace have an end marker?
2. **Stopping partway down the list can make the leak far larger, with no warning of that.** This
   lists `O.item` and then `C.me`. With just the first, the leak goes from 9 bytes to 1,001:
   `type O 8 item; type C 1000 me; new root O; new c C; store c me c; store root item c; drop c;
   new x O; store x item x; drop x; new y C 1; store y me y; drop y`.
   Without `y`, nothing is proposed, though the same two fields would end the leak.
3. **`--min-bytes` keeps small changes, and the report doesn't say why.** The ticket has every one
   left out. On test/session.py's trace, N = 10,000 leaves out none, and N = 100,000 keeps 200 that
   are under it. With N = 100, this still lists `A.me`, at 8 bytes:
   `type A 8 me keep:fixed; type B 5000 me; new a A; new b B; store a me a; store b me b;
   store a keep b; drop a; drop b`. Should its line name the change that needs it?
4. **Some small changes stay that nothing needs.** Of 16,859 random lists that needed small changes,
   138 kept one that could have gone. And the chain in src/shortlist.tests, at five long, makes it
   give up: with `new z T 1; store z l z; store x0 keep[z] z` added, N = 1,000 keeps that 1-byte
   change too. At four long, it's left out.
5. **A figure can rise with `--min-bytes`,** though the ticket has the changes keep theirs. In the
   test "it goes if a large one can do its work", 995 bytes become 1,011. The new figure is true.

### What I tried

- A separate heap in Python checked the reports on 13,000 random inputs of one to three runs, at up
  to six thresholds each. It checked safety after each change, the figures, rings, paths, reasons,
  stranding and `By run:` lines, and rules 5, 9, 12 and 13. It didn't check the count in the first
  caution, the order of the groups, or that a path is shortest.
- About 3,400 more had sizes that add up to nearly 2^63, and some had hundreds of references to one
  object. Odd names, tabs, comments, CR LF, byte-order marks and a pipe didn't change those reports.
- About 340 random inputs with up to 1,000 types gave no panic. The slowest took 23 seconds for
  69,000 lines. On test/small_changes.py's traces, `--min-bytes` took up to twice as long.
- Bad and extreme values of N, one trace given twice, an empty file, a folder, a link, a file name
  that isn't UTF-8, a full disk, closed input and output, and the report piped back in were all
  handled well. So was a large file that was replaced, or cut short, while it was being read.
- I didn't try the limit of 2^30 lines.
