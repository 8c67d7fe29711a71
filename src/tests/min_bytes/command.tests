// These tests give --min-bytes to the real main, on a simulated machine.
import server/scenarios { CommandResult, run_command, write_file }
import /src/main { with_tool }

const page_and_list = """
  type Doc 1000 page
  type Page 4000 owner
  type Node 40 next prev
  new d Doc
  new p Page
  store d page p
  store p owner d
  drop p
  use p
  drop d
  new a Node
  new b Node
  store a next b
  store b prev a
  drop b
  use b
  drop a

  """

test "--min-bytes leaves out a change that recovers less" with scenarios {
  stdout = """
    Allocated 5,080 bytes in 4 objects. Left at the end: 5,080 bytes.

    Leaked 5,080 bytes in 4 objects, in or held by these rings:
      1 ring of Doc.page + Page.owner: 5,000 bytes in 2 objects
      1 ring of Node.next + Node.prev: 80 bytes in 2 objects

    Make these fields weak:
      1. Page.owner: recovers 5,000 bytes
    Recovered in all: 5,000 bytes. Left at the end: 80 bytes.
    Left out 1 change under 81 bytes.

    Left unfixed: 80 bytes in 2 objects, in or held by these rings:
      1 ring of Node.next + Node.prev: 80 bytes in 2 objects
        Node.next can't be weak: Node b would be freed at line 15, but is used at line 16.
        Node.prev is in a change that was left out.
        a -Node.next-> b -Node.prev-> a

    """
  with_tool(() => {
    expect run_command("--min-bytes 81", input: page_and_list) == CommandResult { stdout }
  })
}

test "--min-bytes keeps a change that recovers exactly that many bytes" with scenarios {
  stdout = """
    Allocated 5,080 bytes in 4 objects. Left at the end: 5,080 bytes.

    Leaked 5,080 bytes in 4 objects, in or held by these rings:
      1 ring of Doc.page + Page.owner: 5,000 bytes in 2 objects
      1 ring of Node.next + Node.prev: 80 bytes in 2 objects

    Make these fields weak:
      1. Page.owner: recovers 5,000 bytes
      2. Node.prev: recovers 80 bytes
    Recovered in all: 5,080 bytes. Left at the end: 0 bytes.

    No rings are left.

    """
  with_tool(() => {
    expect run_command("--min-bytes 80", input: page_and_list) == CommandResult { stdout }
  })
}

test "if no change stays, the report only says how many were left out" with scenarios {
  stdout = """
    Allocated 5,080 bytes in 4 objects. Left at the end: 5,080 bytes.

    Leaked 5,080 bytes in 4 objects, in or held by these rings:
      1 ring of Doc.page + Page.owner: 5,000 bytes in 2 objects
      1 ring of Node.next + Node.prev: 80 bytes in 2 objects

    Left out 2 changes under 10,000 bytes.

    Left unfixed: 5,080 bytes in 4 objects, in or held by these rings:
      1 ring of Doc.page + Page.owner: 5,000 bytes in 2 objects
        Doc.page can't be weak: Page p would be freed at line 8, but is used at line 9.
        Page.owner is in a change that was left out.
        d -Doc.page-> p -Page.owner-> d
      1 ring of Node.next + Node.prev: 80 bytes in 2 objects
        Node.next can't be weak: Node b would be freed at line 15, but is used at line 16.
        Node.prev is in a change that was left out.
        a -Node.next-> b -Node.prev-> a

    """
  with_tool(() => {
    expect run_command("--min-bytes 10000", input: page_and_list) == CommandResult { stdout }
  })
}

test "a change is left out whole, by a figure that includes what was in reach" with scenarios {
  input = """
    type Tab 300 left right
    type Pool 10 spare
    type Blob 2000
    new t Tab
    store t left t
    store t right t
    drop t
    new p Pool
    store p spare p
    drop p
    new q Pool
    new b Blob
    store q spare b
    drop b

    """
  stdout = """
    Allocated 2,320 bytes in 4 objects. Left at the end: 2,320 bytes.

    Leaked 310 bytes in 2 objects, in or held by these rings:
      1 ring of Tab.left + Tab.right: 300 bytes in 1 object
      1 ring of Pool.spare: 10 bytes in 1 object

    Make these fields weak:
      1. Pool.spare: recovers 2,010 bytes
    Recovered in all: 2,010 bytes. Left at the end: 310 bytes.
    Caution: this frees 1 object that the program could still reach, but never uses again.
    Caution: the total includes 2,000 bytes still in reach at the end, and not leaked.
    Left out 1 change under 1,000 bytes.

    Left unfixed: 300 bytes in 1 object, in or held by these rings:
      1 ring of Tab.left + Tab.right: 300 bytes in 1 object
        Tab.left is in a change that was left out.
        Tab.right is in a change that was left out.
        t -Tab.left-> t

    """
  with_tool(() => {
    expect run_command("--min-bytes 1000", input: input) == CommandResult { stdout }
  })
}

test "nothing is proposed in place of a change that's left out" with scenarios {
  input = """
    type Cache 5000 self
    type Key 16 entry
    type Entry 24 key
    new c Cache
    store c self c
    drop c
    new k Key
    new e Entry
    store k entry e
    store e key k
    drop k
    drop e
    new k2 Key
    new e2 Entry
    store k2 entry e2
    drop e2
    new e3 Entry
    new k3 Key
    store e3 key k3
    drop k3

    """
  stdout = """
    Allocated 5,120 bytes in 7 objects. Left at the end: 5,120 bytes.

    Leaked 5,040 bytes in 3 objects, in or held by these rings:
      1 ring of Cache.self: 5,000 bytes in 1 object
      1 ring of Key.entry + Entry.key: 40 bytes in 2 objects

    Make these fields weak:
      1. Cache.self: recovers 5,000 bytes
    Recovered in all: 5,000 bytes. Left at the end: 120 bytes.
    Left out 1 change under 100 bytes.

    Left unfixed: 40 bytes in 2 objects, in or held by these rings:
      1 ring of Key.entry + Entry.key: 40 bytes in 2 objects
        Key.entry is in a change that was left out.
        Entry.key could be weak, but that recovers 40 bytes of the leak and strands 0 bytes.
        k -Key.entry-> e -Entry.key-> k

    """
  with_tool(() => {
    expect run_command("--min-bytes 100", input: input) == CommandResult { stdout }
  })
}

test "--min-bytes judges a change by its sum over the runs" with scenarios {
  stdout = """
    Allocated 210 bytes in 3 objects. Left at the end: 210 bytes.

    Leaked 210 bytes in 3 objects, in or held by these rings:
      2 rings of Job.self: 120 bytes in 2 objects
      1 ring of Tip.self: 90 bytes in 1 object

    Make these fields weak:
      1. Job.self: recovers 120 bytes, tested by 2 of 2 runs
    Recovered in all: 120 bytes. Left at the end: 90 bytes.
    Left out 1 change under 100 bytes.

    Left unfixed: 90 bytes in 1 object, in or held by these rings:
      1 ring of Tip.self: 90 bytes in 1 object
        Tip.self is in a change that was left out.
        b.trace: t -Tip.self-> t

    By run:
      a.trace: leaked 60 bytes, left unfixed 0 bytes
      b.trace: leaked 150 bytes, left unfixed 90 bytes

    """
  with_tool(() => {
    write_file("app.types", "type Job 60 self\ntype Tip 90 self\n")
    write_file("a.trace", "new j Job\nstore j self j\ndrop j\n")
    write_file("b.trace", "new j Job\nstore j self j\ndrop j\nnew t Tip\nstore t self t\ndrop t\n")
    expect run_command("--types app.types --min-bytes 100 a.trace b.trace")
      == CommandResult { stdout }
  })
}

test "--min-bytes takes one number in digits, from 1 to 2^63 - 1" with scenarios {
  with_tool(() => {
    for rest in [
      " 0",
      " 4k",
      " +5",
      " -5",
      " 1,000",
      " 1_000",
      " 1.0",
      " 1e3",
      " 0x10",
      "=",
      "",
      " -x",
      " 9223372036854775808",
      " 18446744073709551617",
      " 5 --min-bytes 5",
    ] {
      result = run_command("--min-bytes{rest}", input: page_and_list)
      expect result.exit_code == 2 and result.stdout == "" and result.stderr.contains("--min-bytes")
    }

    usual = run_command("", input: page_and_list)
    expect run_command("--min-bytes 1", input: page_and_list) == usual
    expect run_command("--min-bytes=0080", input: page_and_list) == usual
    expect run_command("--min-bytes 9223372036854775807", input: page_and_list).stdout
      .contains("\nLeft out 2 changes under 9,223,372,036,854,775,807 bytes.\n")
  })
}

test "a change that stays also recovers what it shared with one that's left out" with scenarios {
  input = """
    type T 8 a b c keep:fixed
    new x T
    new z T 990
    store x a x
    store z c z
    store x keep z
    drop z
    drop x
    new p T
    new q T
    new y T 995
    store p a q
    store q b p
    store y b y
    store p keep y
    drop y
    drop q
    drop p

    """
  stdout = """
    Allocated 2,009 bytes in 5 objects. Left at the end: 2,009 bytes.

    Leaked 2,009 bytes in 5 objects, in or held by these rings:
      1 ring of T.b: 995 bytes in 1 object
      1 ring of T.c: 990 bytes in 1 object
      1 ring of T.a + T.b: 16 bytes in 2 objects
      1 ring of T.a: 8 bytes in 1 object

    Make these fields weak:
      1. T.b: recovers 1,011 bytes
    Recovered in all: 1,011 bytes. Left at the end: 998 bytes.
    Left out 2 changes under 991 bytes.

    Left unfixed: 998 bytes in 2 objects, in or held by these rings:
      1 ring of T.c: 990 bytes in 1 object
        T.c is in a change that was left out.
        z -T.c-> z
      1 ring of T.a: 8 bytes in 1 object
        T.a is in a change that was left out.
        x -T.a-> x

    """
  with_tool(() => {
    expect run_command("--min-bytes 991", input: input) == CommandResult { stdout }
  })
}

test "a small change that stays says why" with scenarios {
  input = """
    type Tag 8 self keep:fixed
    type Blob 5000 self
    new a Tag
    new b Blob
    store a self a
    store b self b
    store a keep b
    drop a
    drop b

    """
  stdout = """
    Allocated 5,008 bytes in 2 objects. Left at the end: 5,008 bytes.

    Leaked 5,008 bytes in 2 objects, in or held by these rings:
      1 ring of Blob.self: 5,000 bytes in 1 object
      1 ring of Tag.self: 8 bytes in 1 object

    Make these fields weak:
      1. Tag.self: recovers 8 bytes, kept for the larger changes
      2. Blob.self: recovers 5,000 bytes
    Recovered in all: 5,008 bytes. Left at the end: 0 bytes.

    No rings are left.

    """
  with_tool(() => {
    expect run_command("--min-bytes 100", input: input) == CommandResult { stdout }
  })
}

test "the kept mark follows the count of runs, and isn't on a change of exactly N" with scenarios {
  first = """
    type Tag 8 self keep:fixed
    type Pin 100 self keep:fixed
    type Blob 5000 self
    new t Tag
    new p Pin
    new b Blob
    store t self t
    store p self p
    store b self b
    store t keep b
    store p keep b
    drop t
    drop p
    drop b

    """
  stdout = """
    Allocated 5,117 bytes in 4 objects. Left at the end: 5,117 bytes.

    Leaked 5,117 bytes in 4 objects, in or held by these rings:
      1 ring of Blob.self: 5,000 bytes in 1 object
      1 ring of Pin.self: 100 bytes in 1 object
      1 ring of Tip.self: 9 bytes in 1 object
      1 ring of Tag.self: 8 bytes in 1 object

    Make these fields weak:
      1. Pin.self: recovers 100 bytes, tested by 1 of 2 runs
      2. Tag.self: recovers 8 bytes, tested by 1 of 2 runs, kept for the larger changes
      3. Blob.self: recovers 5,000 bytes, tested by 1 of 2 runs
    Recovered in all: 5,108 bytes. Left at the end: 9 bytes.
    Left out 1 change under 100 bytes.

    Left unfixed: 9 bytes in 1 object, in or held by these rings:
      1 ring of Tip.self: 9 bytes in 1 object
        Tip.self is in a change that was left out.
        b.trace: t -Tip.self-> t

    By run:
      a.trace: leaked 5,108 bytes, left unfixed 0 bytes
      b.trace: leaked 9 bytes, left unfixed 9 bytes

    """
  with_tool(() => {
    write_file("a.trace", first)
    write_file("b.trace", "type Tip 9 self\nnew t Tip\nstore t self t\ndrop t\n")
    expect run_command("--min-bytes 100 a.trace b.trace") == CommandResult { stdout }
  })
}

test "with --min-bytes, the cautions for a rising leak are for the printed list" with scenarios {
  input = """
    type T 8 a b c keep[]:fixed
    new root T
    new owner T
    new blob T 5000
    store owner a blob
    store root keep[0] owner
    drop owner
    drop blob
    new x T
    store x a x
    drop x
    new y T
    store y b y
    drop y
    new z T
    store z c z
    drop z
    new j T 120
    store j b j
    store root a j
    drop j
    new k T 140
    store k c k
    store root b k
    drop k
    new m T 3
    store m keep[0] m
    new holder T
    store holder c m
    drop m

    """
  stdout = """
    Allocated 5,311 bytes in 10 objects. Left at the end: 5,311 bytes.

    Leaked 24 bytes in 3 objects, in or held by these rings:
      1 ring of T.a: 8 bytes in 1 object
      1 ring of T.b: 8 bytes in 1 object
      1 ring of T.c: 8 bytes in 1 object

    Make these fields weak:
      1. T.a: recovers 5,008 bytes
      2. T.b: recovers 128 bytes, kept for the larger changes
      3. T.c: recovers 148 bytes, kept for the larger changes
    Recovered in all: 5,284 bytes. Left at the end: 27 bytes.
    Caution: change 1 raises the leak from 24 bytes to 136 bytes.
    Caution: change 2 raises the leak from 136 bytes to 148 bytes.
    Caution: this frees 3 objects that the program could still reach, but never uses again.
    Caution: the total includes 5,260 bytes still in reach at the end, and not leaked.
    Caution: this strands 3 bytes in 1 object that the program could still reach.

    Left unfixed: 3 bytes in 1 object, in or held by these rings:
      1 ring of T.keep: 3 bytes in 1 object
        T.keep is declared fixed.
        m -T.keep-> m

    """
  with_tool(() => {
    expect run_command("--min-bytes 1000", input: input) == CommandResult { stdout }
  })
}
