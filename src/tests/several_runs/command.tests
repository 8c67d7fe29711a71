// These tests give several traces, or a types file, to the real main, on a simulated machine.
import server/scenarios { CommandResult, run_command, write_file }
import /src/main { failure, ring_report, sample, with_tool }

test "a field that one run rules out gives way to one that's safe in all" with scenarios {
  with_tool(() => {
    write_file(
      "a.trace",
      """
        type Doc 64 history
        type History 32 doc
        new d Doc
        new h History
        store d history h
        store h doc d
        drop h
        drop d

        """,
    )
    write_file(
      "b.trace",
      """
        type History 32 doc
        type Doc 64 history
        new h History
        new d Doc
        store h doc d
        drop d
        use d
        drop h

        """,
    )
    stdout = """
      Allocated 192 bytes in 4 objects. Left at the end: 96 bytes.

      Leaked 96 bytes in 2 objects, in or held by these rings:
        1 ring of Doc.history + History.doc: 96 bytes in 2 objects

      Make these fields weak:
        1. Doc.history: recovers 96 bytes, tested by 1 of 2 runs
      Recovered in all: 96 bytes. Left at the end: 0 bytes.
      Caution: this frees 1 object that the program could still reach, but never uses again.

      No rings are left.

      By run:
        a.trace: leaked 96 bytes, left unfixed 0 bytes
        b.trace: leaked 0 bytes, left unfixed 0 bytes

      """
    expect run_command("a.trace b.trace") == CommandResult { stdout }
  })
}

test "a reason and a path name their runs, one of which may be standard input" with scenarios {
  with_tool(() => {
    write_file(
      "a.trace",
      """
        type Node 16 next owner:fixed
        new x Node
        store x next x
        store x owner x
        drop x
        new y Node

        """,
    )
    write_file(
      "c.trace",
      """
        type Node 16 next owner:fixed
        new x Node
        new y Node
        store x next y
        drop y
        use y
        drop x

        """,
    )
    input = """
      # the fields are in the other order
      type Node 16 owner:fixed next
      new x Node
      new z Node
      store x next z
      drop z
      use z
      drop x
      new y Node 40
      store y next y
      store y owner y
      drop y

      """
    stdout = """
      Allocated 136 bytes in 7 objects. Left at the end: 72 bytes.

      Leaked 56 bytes in 2 objects, in or held by these rings:
        2 rings of Node.next + Node.owner: 56 bytes in 2 objects

      Found no safe change that makes the leak smaller.

      Left unfixed: 56 bytes in 2 objects, in or held by these rings:
        2 rings of Node.next + Node.owner: 56 bytes in 2 objects
          Node.next can't be weak: Node z would be freed at line 6, but is used at line 7 of -.
          Node.owner is declared fixed.
          a.trace: x -Node.next-> x
          -: y -Node.next-> y

      By run:
        a.trace: leaked 16 bytes, left unfixed 16 bytes
        -: leaked 40 bytes, left unfixed 40 bytes
        c.trace: leaked 0 bytes, left unfixed 0 bytes

      """
    expect run_command("a.trace - c.trace", input: input) == CommandResult { stdout }
  })
}

test "a file that's given twice is two runs, and an empty one is a run too" with scenarios {
  with_tool(() => {
    write_file("a.trace", "type Node 16 next\nnew x Node\nstore x next x\n")
    write_file("empty.trace", "")
    stdout = """
      Allocated 32 bytes in 2 objects. Left at the end: 32 bytes.
      No rings leak.

      By run:
        a.trace: leaked 0 bytes, left unfixed 0 bytes
        empty.trace: leaked 0 bytes, left unfixed 0 bytes
        a.trace: leaked 0 bytes, left unfixed 0 bytes

      """
    expect run_command("a.trace empty.trace a.trace") == CommandResult { stdout }
  })
}

test "a type has to be the same in every file" with scenarios {
  with_tool(() => {
    write_file("a.trace", "type View 8 parent\n")
    write_file("b.trace", "type View 8 parent\n")
    write_file("c.trace", "type Other 1\ntype View 8 parent:weak\n")
    expect run_command("a.trace b.trace c.trace")
      == failure(1, "c.trace: line 2: the type View is declared differently in a.trace")
  })
}

test "a run can't use another's object, and its error comes before a later file's" with scenarios {
  with_tool(() => {
    write_file("a.trace", "type Node 16 next\nnew x Node\n")
    write_file("b.trace", "type Node 16 next\nuse x\n")
    expect run_command("a.trace b.trace missing.trace")
      == failure(1, "b.trace: line 2: the object x hasn't been allocated")
  })
}

test "a use after a free comes before a later file's malformed line" with scenarios {
  with_tool(() => {
    write_file("a.trace", "type Node 16 next\nnew x Node\ndrop x\nuse x\n")
    write_file("b.trace", "bogus\n")
    expect run_command("a.trace b.trace")
      == failure(1, "a.trace: line 4: the object x is used after it was freed at line 3")
  })
}

test "the error is the first bad file's, whatever is wrong with the later ones" with scenarios {
  bad_files: List<(Text, u8, Text)> = [
    ("malformed", 1, "line 3: 'make' isn't a command"),
    ("freed", 1, "line 4: the object a is used after it was freed at line 3"),
    ("taken", 1, "line 3: the name a belongs to an object that hasn't been freed"),
    ("missing", 2, "no such file or folder"),
  ]

  last = each("sample", "freed", "malformed")
  with_tool(() => {
    write_file("malformed", "{sample}make")
    write_file("freed", "{sample}drop a\nuse a")
    write_file("taken", "{sample}new a A")
    for (first, exit_code, message) in bad_files {
      for (second, _, _) in bad_files {
        expect run_command("sample {first} {second} {last}")
          == failure(exit_code, "{first}: {message}")
      }
    }
  })
}

test "standard input can only be given once" with scenarios {
  with_tool(() => {
    expect run_command(each("- sample -", "--types - -", "--types -"), input: sample)
      == failure(2, "standard input can only be read once (see --help)")
  })
}

test "one run's leak may grow, if the sum of them shrinks" with scenarios {
  with_tool(() => {
    write_file("app.types", "type Owner 100 item\ntype Pool 8 item\ntype Cache 7 me:fixed\n")
    write_file(
      "a.trace",
      """
        new o Owner
        store o item o
        drop o
        new p Pool
        store p item p
        drop p

        """,
    )
    write_file(
      "b.trace",
      """
        new o Owner
        new c Cache
        store c me c
        store o item c
        drop c
        new p Pool
        new big Cache 1000000
        store big me big
        store p item big
        drop big

        """,
    )
    write_file("c.trace", "type Owner 100 item\nnew o Owner\nstore o item null\ndrop o\n")
    stdout = """
      Allocated 1,000,323 bytes in 7 objects. Left at the end: 1,000,223 bytes.

      Leaked 108 bytes in 2 objects, in or held by these rings:
        1 ring of Owner.item: 100 bytes in 1 object
        1 ring of Pool.item: 8 bytes in 1 object

      Make these fields weak:
        1. Owner.item: recovers 100 bytes, tested by 2 of 3 runs
      Recovered in all: 100 bytes. Left at the end: 1,000,123 bytes.
      Caution: this strands 7 bytes in 1 object that the program could still reach.

      Left unfixed: 15 bytes in 2 objects, in or held by these rings:
        1 ring of Pool.item: 8 bytes in 1 object
          Pool.item could be weak, but that recovers 8 bytes of the leak and strands 1,000,000 bytes.
          a.trace: p -Pool.item-> p
        1 ring of Cache.me: 7 bytes in 1 object
          Cache.me is declared fixed.
          b.trace: c -Cache.me-> c

      By run:
        a.trace: leaked 108 bytes, left unfixed 8 bytes
        b.trace: leaked 0 bytes, left unfixed 7 bytes
        c.trace: leaked 0 bytes, left unfixed 0 bytes

      """
    expect run_command("--types app.types a.trace b.trace c.trace") == CommandResult { stdout }
  })
}

test "one trace's report has the usual form, even with a types file" with scenarios {
  with_tool(() => {
    write_file(
      "app.types",
      """
        # from the compiler
        type Timer 64 callback
        type Closure 32 timer:fixed
        """,
    )
    write_file(
      "run.trace",
      """
        new t Timer
        new c Closure
        store t callback c
        store c timer t
        drop c
        use c
        drop t

        """,
    )
    stdout = """
      Allocated 96 bytes in 2 objects. Left at the end: 96 bytes.

      Leaked 96 bytes in 2 objects, in or held by these rings:
        1 ring of Timer.callback + Closure.timer: 96 bytes in 2 objects

      Found no safe change that makes the leak smaller.

      Left unfixed: 96 bytes in 2 objects, in or held by these rings:
        1 ring of Timer.callback + Closure.timer: 96 bytes in 2 objects
          Timer.callback can't be weak: Closure c would be freed at line 5, but is used at line 6.
          Closure.timer is declared fixed.
          t -Timer.callback-> c -Closure.timer-> t

      """
    expect run_command("--types app.types run.trace") == CommandResult { stdout }
  })
}

test "the types or the trace may come from standard input" with scenarios {
  (types, events) = ("type A 8 me", "new a A\nstore a me a\ndrop a\n")
  with_tool(() => {
    write_file("types", types)
    write_file("events", events)
    expect run_command("--types types", input: events) == CommandResult { stdout: ring_report }
    expect run_command("events --types -", input: types) == CommandResult { stdout: ring_report }
    expect run_command("--types types --types types events").exit_code == 2
  })
}

test "a types file can only declare types" with scenarios {
  event = each("new a A", "store a x a", "use a", "hold a", "drop a", "new", "\tstore a x[ a")
  with_tool(() => {
    write_file("types", "type A 8 x\n{event}\n# {"a long comment ".repeat(9)}\n")
    expect run_command("--types types missing")
      == failure(1, "types: line 2: a types file can only declare types")
  })
}

test "with a types file, an error has its own file's name and lines" with scenarios {
  (trace, message) = each(
    ("new a A\ndrop a\nuse a", "line 3: the object a is used after it was freed at line 2"),
    ("type A 9 next", "line 1: the type A is declared differently in types"),
    ("new a A\ntype A 8 next\ntype A 8 next", "line 3: the type A is already declared"),
  )
  with_tool(() => {
    write_file("types", "# from the compiler\ntype A 8 next\n")
    expect run_command("--types types", input: trace) == failure(1, "-: {message}")
    expect run_command("--types x", input: trace) == failure(2, "x: no such file or folder")
    expect run_command("--types - x", input: "typ A 8")
      == failure(1, "-: line 1: 'typ' isn't a command")
  })
}

test "fields in different files can't share a name, even if they're marked apart" with scenarios {
  with_tool(() => {
    write_file("a.trace", "type Tree 8 Node.up[]:fixed\nnew t Tree\ndrop t\n")
    write_file("b.trace", "# a second run\ntype Tree.Node 8 left up\nnew n Tree.Node\ndrop n\n")
    expect run_command("a.trace b.trace")
      == failure(1, "b.trace: line 2: two fields would be called Tree.Node.up")
  })
}

test "a change that raises one run's leak, but not the sum, gets no caution for it" with scenarios {
  first = """
    new root Owner
    new c Cache
    store c self c
    store root item c
    drop c
    new y Cache 1
    store y self y
    drop y

    """
  stdout = """
    Allocated 2,009 bytes in 4 objects. Left at the end: 2,009 bytes.

    Leaked 1,001 bytes in 2 objects, in or held by these rings:
      1 ring of Owner.item: 1,000 bytes in 1 object
      1 ring of Cache.self: 1 byte in 1 object

    Make these fields weak:
      1. Owner.item: recovers 1,000 bytes, tested by 2 of 2 runs
      2. Cache.self: recovers 1,001 bytes, tested by 1 of 2 runs
    Recovered in all: 2,001 bytes. Left at the end: 8 bytes.
    Caution: this frees 1 object that the program could still reach, but never uses again.
    Caution: the total includes 1,000 bytes still in reach at the end, and not leaked.

    No rings are left.

    By run:
      a.trace: leaked 1 byte, left unfixed 0 bytes
      b.trace: leaked 1,000 bytes, left unfixed 0 bytes

    """
  with_tool(() => {
    write_file("app.types", "type Owner 8 item\ntype Cache 1000 self\n")
    write_file("a.trace", first)
    write_file("b.trace", "new x Owner 1000\nstore x item x\ndrop x\n")
    expect run_command("--types app.types a.trace b.trace") == CommandResult { stdout }
  })
}
