import ./model { Memory }
import ./parser { parse }
import ./replay

// Expects exactly the model's rings, each in the group for its fields, and with a real path.
pub fn expect_same_leaks(leaks: Leaks, memory: Memory) {
  stranded = memory.stranded()
  expect leaks.stranded == Amount { objects: stranded.size, bytes: memory.bytes_of(stranded) }
  expect leaks.groups.sum(group => group.paths.size) == memory.rings().size
  expect leaks.groups.map(group => -group.members.bytes).is_sorted()

  for group in leaks.groups {
    rings = memory.rings().filter(ring => ring.fields == group.fields.map(field => Int(field)))
    members = rings.flat_map(ring => copy ring.members)
    expect group.members == Amount { objects: members.size, bytes: memory.bytes_of(members) }
    expect group.paths.map(path => Int(path[0].owner)) == rings.map(ring => ring.members[0])

    for path in group.paths {
      expect Set.of(path.map(hop => hop.owner)).size == path.size
      for i, hop in path {
        next = Int(path[(i + 1) % path.size].owner)
        expect memory.slots.any(
          (slot, target) => (slot.owner, slot.field, target)
            == (Int(hop.owner), Int(hop.field), next)
        )
      }
    }
  }
}

test "finds and groups the model's rings" (seed: u64, bits: u64) {
  program = model.random_program(seed)
  trace = parse(program.text())
  for weakened in [program.subset(0), program.subset(bits)] {
    memory = program.run(weakened) else continue
    fields = weakened.map(field => FieldId(field))
    expect_same_leaks(find_leaks(trace, replay.replay(trace, fields), fields), memory)
  }
}

fn leaks_in(events: Str) -> Leaks {
  trace = parse("type A 8 x y\nnew a A\nnew b A\nnew c A\n{events}")
  find_leaks(trace, replay.replay(trace, []), [])
}

test "a ring that the program can still reach isn't a leak" {
  expect leaks_in("store a x b\nstore b x c\nstore c x b\ndrop b\ndrop c")
    == Leaks { stranded: Amount {}, groups: [] }
}

test "what a ring holds is stranded, but isn't a part of it" {
  leaks = leaks_in("store a x a\nstore a y b\ndrop a\ndrop b")
  expect leaks.stranded == Amount { objects: 2, bytes: 16 }
  expect leaks.groups.map(group => (group.fields, group.members.objects)) == [([FieldId(0)], 1)]
}

test "overlapping cycles are one ring, whose path is the shortest through its oldest object" {
  leaks = leaks_in("store a x b\nstore b x c\nstore c x a\nstore a y c\ndrop a\ndrop b\ndrop c")
  expect leaks.groups.size == 1 and leaks.groups[0].members.objects == 3
  expect leaks.groups[0].paths.map(path => path.map(hop => Int(hop.owner))) == [[0, 2]]
}
