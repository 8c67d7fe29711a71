import ./model { Memory }
import ./parser { parse }
import ./replay

// Expects exactly the model's rings, each in the group for its fields.
pub fn expect_same_leaks(leaks: Leaks, memory: Memory) {
  leaked = memory.leaked()
  expect leaks.total == Amount { objects: leaked.size, bytes: memory.bytes_of(leaked) }
  expect leaks.groups.sum(group => group.rings.size) == memory.rings().size
  expect leaks.groups.map(group => -group.members.bytes).is_sorted()

  for group in leaks.groups {
    rings = memory.rings().filter(ring => ring.fields == group.fields.map(field => Int(field)))
    members = rings.flat_map(ring => copy ring.members)
    expect group.members == Amount { objects: members.size, bytes: memory.bytes_of(members) }
    expect group.rings.map(oldest => Int(oldest)) == rings.map(ring => ring.members[0])
  }
}

// Expects the model's rings, and a real and shortest path around each.
pub fn expect_same_unfixed(unfixed: Unfixed, memory: Memory) {
  expect_same_leaks(unfixed.leaks, memory)
  expect unfixed.paths.size == unfixed.leaks.groups.size
  for index, paths in unfixed.paths {
    expect paths.map(path => path[0].owner) == unfixed.leaks.groups[index].rings
    for path in paths {
      expect Set.of(path.map(hop => hop.owner)).size == path.size
      expect path.size == memory.shortest_cycle(Int(path[0].owner))
      for i, hop in path {
        next = Int(path[(i + 1) % path.size].owner)
        expect memory.slots.any(
          (slot, target) => (slot.owner, slot.field, target)
            == (Int(hop.owner), Int(hop.field), next)
        )
      }
    }
  }
}

test "finds and groups the model's rings" (seed: u64, bits: u64) {
  program = model.random_program(seed)
  trace = parse(program.text())
  for weakened in [program.subset(0), program.subset(bits)] {
    memory = program.run(weakened) else continue
    fields = weakened.map(field => FieldId(field))
    outcome = replay.replay(trace, fields)
    for stretch_size in [1, 2, 3, 5, 100] {
      expect_same_unfixed(find_leaks(trace, outcome, fields, stretch_size), memory)
    }
  }
}

test "finds the model's rings in a tangle, with a shortest path around each" (seed: u64, cut: u8) {
  program = model.random_tangle(seed)
  trace = parse(program.text())
  unfixed = find_leaks(trace, replay.replay(trace, []), [], 1 + cut % 32)
  expect_same_unfixed(unfixed, program.run([]) else panic("the program is valid"))
}

fn leaks_in(events: Str) -> Unfixed {
  trace = parse("type A 8 x y\nnew a A\nnew b A\nnew c A\n{events}")
  find_leaks(trace, replay.replay(trace, []), [])
}

test "a ring that the program can still reach isn't a leak" {
  expect leaks_in("store a x b\nstore b x c\nstore c x b\ndrop b\ndrop c").leaks
    == Leaks { total: Amount {}, groups: [] }
}

test "what a ring holds has leaked, but isn't a part of it" {
  leaks = leaks_in("store a x a\nstore a y b\ndrop a\ndrop b").leaks
  expect leaks.total == Amount { objects: 2, bytes: 16 }
  expect leaks.groups.map(group => (group.fields, group.members.objects)) == [([FieldId(0)], 1)]
}

test "overlapping cycles are one ring, whose path is the shortest through its oldest object" {
  Unfixed { leaks, paths, .. } =
    leaks_in("store a x b\nstore b x c\nstore c x a\nstore a y c\ndrop a\ndrop b\ndrop c")
  expect leaks.groups.size == 1 and leaks.groups[0].members.objects == 3
  expect paths[0].map(path => path.map(hop => Int(hop.owner))) == [[0, 2]]
}
