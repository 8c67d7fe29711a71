// These tests give one trace to the real main, on a simulated machine.
import server/scenarios { CommandResult, run_command }
import /src/main { failure, with_tool }

test "a trace can use marks, a collection, a hold, a comment and a freed address" with scenarios {
  input = """
    type List 64 items[] owner:weak
    type Item 16 list:strong
    new 0x10 List
    new 0x20 Item
    store 0x10 items[0] 0x20
    store 0x20 list 0x10
    drop 0x20
    store 0x10 items[0] null\t# this frees the address
    new 0x20 Item 24
    store 0x10 items[k] 0x20
    store 0x20 list 0x10
    store 0x10 owner 0x10
    hold 0x20
    drop 0x20
    drop 0x20
    use 0x20
    drop 0x10

    """
  stdout = """
    Allocated 104 bytes in 3 objects. Left at the end: 88 bytes.

    Leaked 88 bytes in 2 objects, in or held by these rings:
      1 ring of List.items + Item.list: 88 bytes in 2 objects

    Make these fields weak:
      1. Item.list: recovers 88 bytes
    Recovered in all: 88 bytes. Left at the end: 0 bytes.

    No rings are left.

    """
  with_tool(() => {
    expect run_command("", input: input) == CommandResult { stdout }
  })
}

test "a path takes a shortcut, though its ring has more members" with scenarios {
  input = """
    type Node 10 next:fixed skip
    new a Node
    new b Node
    new c Node
    store a next b
    store b next c
    store c next a
    store a skip c
    drop b
    drop c
    drop a

    """
  stdout = """
    Allocated 30 bytes in 3 objects. Left at the end: 30 bytes.

    Leaked 30 bytes in 3 objects, in or held by these rings:
      1 ring of Node.next + Node.skip: 30 bytes in 3 objects

    Found no safe change that makes the leak smaller.

    Left unfixed: 30 bytes in 3 objects, in or held by these rings:
      1 ring of Node.next + Node.skip: 30 bytes in 3 objects
        Node.next is declared fixed.
        Node.skip could be weak, but that recovers no more of the leak.
        a -Node.skip-> c -Node.next-> a

    """
  with_tool(() => {
    expect run_command("", input: input) == CommandResult { stdout }
  })
}

test "a ring that only the changes strand is listed, with advice to run again" with scenarios {
  input = """
    type Owner 100 item
    type Cache 30 self
    new x Owner
    store x item x
    drop x
    new root Owner
    new c Cache
    store c self c
    store root item c
    drop c

    """
  stdout = """
    Allocated 230 bytes in 3 objects. Left at the end: 230 bytes.

    Leaked 100 bytes in 1 object, in or held by these rings:
      1 ring of Owner.item: 100 bytes in 1 object

    Make these fields weak:
      1. Owner.item: recovers 100 bytes
    Recovered in all: 100 bytes. Left at the end: 130 bytes.
    Caution: this strands 30 bytes in 1 object that the program could still reach.

    Left unfixed: 30 bytes in 1 object, in or held by these rings:
      1 ring of Cache.self: 30 bytes in 1 object
        Cache.self is only on rings that the changes strand, so make them and run this again.
        c -Cache.self-> c

    """
  with_tool(() => {
    expect run_command("", input: input) == CommandResult { stdout }
  })
}

test "a field that would only free what the changes strand is left, and says so" with scenarios {
  input = """
    type Owner 100 item
    type Cache 30 back
    new x Owner
    store x item x
    drop x
    new p Owner
    new q Cache
    store p item q
    store q back p
    drop p
    drop q
    new root Owner
    new c Cache
    store c back c
    store root item c
    drop c

    """
  stdout = """
    Allocated 360 bytes in 5 objects. Left at the end: 360 bytes.

    Leaked 230 bytes in 3 objects, in or held by these rings:
      1 ring of Owner.item + Cache.back: 130 bytes in 2 objects
      1 ring of Owner.item: 100 bytes in 1 object

    Make these fields weak:
      1. Owner.item: recovers 230 bytes
    Recovered in all: 230 bytes. Left at the end: 130 bytes.
    Caution: this strands 30 bytes in 1 object that the program could still reach.

    Left unfixed: 30 bytes in 1 object, in or held by these rings:
      1 ring of Cache.back: 30 bytes in 1 object
        Cache.back could be weak, but only recovers 30 bytes that hadn't leaked before the changes.
        c -Cache.back-> c

    """
  with_tool(() => {
    expect run_command("", input: input) == CommandResult { stdout }
  })
}

test "of two fields that can't both be weak, the one that recovers less is left" with scenarios {
  input = """
    type Small 8 link
    type Large 900 link
    type Leaf 1
    new s Small
    store s link s
    drop s
    new l Large
    store l link l
    drop l
    new p Small
    new q Large
    new x Leaf
    store p link x
    store q link x
    drop x
    use x
    drop p
    drop q

    """
  stdout = """
    Allocated 1,817 bytes in 5 objects. Left at the end: 908 bytes.

    Leaked 908 bytes in 2 objects, in or held by these rings:
      1 ring of Large.link: 900 bytes in 1 object
      1 ring of Small.link: 8 bytes in 1 object

    Make these fields weak:
      1. Large.link: recovers 900 bytes
    Recovered in all: 900 bytes. Left at the end: 8 bytes.
    Caution: this frees 1 object that the program could still reach, but never uses again.

    Left unfixed: 8 bytes in 1 object, in or held by these rings:
      1 ring of Small.link: 8 bytes in 1 object
        Small.link can't be weak: Leaf x would be freed at line 15, but is used at line 16.
        s -Small.link-> s

    """
  with_tool(() => {
    expect run_command("", input: input) == CommandResult { stdout }
  })
}

test "an object that has leaked keeps its name" with scenarios {
  input = "type Node 16 next\nnew 0x10 Node\nstore 0x10 next 0x10\ndrop 0x10\nnew 0x10 Node\n"
  with_tool(() => {
    expect run_command("", input: input)
      == failure(1, "line 5: the name 0x10 belongs to an object that hasn't been freed")
  })
}

test "two fields of one type can't differ only in their control characters" with scenarios {
  input = "type Node 16 up\u{1} up\u{2}\n"
  with_tool(() => {
    expect run_command("", input: input)
      == failure(1, "line 1: two fields would be called Node.up\u{fffd}")
  })
}

test "two types' fields can't have one name in the report" with scenarios {
  input = """
    type Tree.Node 8 up
    type Tree 8 Node.up
    new x Tree.Node
    store x up x
    drop x
    new y Tree
    store y Node.up y
    drop y
    use y

    """
  with_tool(() => {
    expect run_command("", input: input)
      == failure(1, "line 2: two fields would be called Tree.Node.up")
  })
}

test "dots are otherwise allowed in a type's name and a field's" with scenarios {
  input = """
    type Tree.Node 8 up
    type Tree 16 Node.down
    new x Tree.Node
    store x up x
    drop x
    new y Tree
    store y Node.down y
    drop y

    """
  stdout = """
    Allocated 24 bytes in 2 objects. Left at the end: 24 bytes.

    Leaked 24 bytes in 2 objects, in or held by these rings:
      1 ring of Tree.Node.down: 16 bytes in 1 object
      1 ring of Tree.Node.up: 8 bytes in 1 object

    Make these fields weak:
      1. Tree.Node.down: recovers 16 bytes
      2. Tree.Node.up: recovers 8 bytes
    Recovered in all: 24 bytes. Left at the end: 0 bytes.

    No rings are left.

    """
  with_tool(() => {
    expect run_command("", input: input) == CommandResult { stdout }
  })
}

test "a change that raises the leak gets a caution, before any other" with scenarios {
  input = """
    type Owner 8 item
    type Cache 1000 self
    new root Owner
    new c Cache
    store c self c
    store root item c
    drop c
    new x Owner
    store x item x
    drop x
    new y Cache 1
    store y self y
    drop y

    """
  stdout = """
    Allocated 1,017 bytes in 4 objects. Left at the end: 1,017 bytes.

    Leaked 9 bytes in 2 objects, in or held by these rings:
      1 ring of Owner.item: 8 bytes in 1 object
      1 ring of Cache.self: 1 byte in 1 object

    Make these fields weak:
      1. Owner.item: recovers 8 bytes
      2. Cache.self: recovers 1,001 bytes
    Recovered in all: 1,009 bytes. Left at the end: 8 bytes.
    Caution: change 1 raises the leak from 9 bytes to 1,001 bytes.
    Caution: this frees 1 object that the program could still reach, but never uses again.
    Caution: the total includes 1,000 bytes still in reach at the end, and not leaked.

    No rings are left.

    """
  with_tool(() => {
    expect run_command("", input: input) == CommandResult { stdout }
  })
}
