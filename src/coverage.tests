import ./components { find_rings }
import ./evidence { gather }
import ./parser { parse }
import ./schema { FieldId }

// The rings are a + b + c, and d, which c holds.
const two_rings = "type A 8 x y; new a A; new b A; new c A; new d A; "
  + "store a x b; store b x c; store c x a; store c y d; store d x d"

// Checks these paths against a trace, with the evidence that another trace's rings would have.
fn passes(actual: Str, believed: Str, cycles: [List<Int>]) -> Bool {
  (trace, is_weak, has_leaked) = (parse(actual.replace("; ", "\n")), [false; 2], [true; 4])
  (groups, marks) = find_rings(parse(believed.replace("; ", "\n")), is_weak, has_leaked)
  paths: Paths = groups.map(group => group.rings.map(oldest => {
    cycle = cycles.first_where(each => each[0] == Int(oldest)) else panic("the test has its path")
    cycle.map(id => Hop { owner: ObjectId(id), field: FieldId(0) })
  }))

  is_covered(trace, is_weak, has_leaked, paths, gather(trace, is_weak, has_leaked, groups, marks))
}

test "accepts a shortest path for each ring" {
  expect passes(two_rings, two_rings, [[0, 1, 2], [3]])
}

test "rejects a list that misses a ring" {
  expect not passes(two_rings, "{two_rings}; store d x null", [[0, 1, 2]])
  expect not passes(two_rings, "{two_rings}; store c x null", [[3]])
}

test "rejects one path for two rings, where one holds the other" {
  expect not passes(two_rings, "{two_rings}; store d y a", [[0, 1, 2]])
}

test "rejects a path that has a shortcut" {
  with_shortcut = "{two_rings}; store a y c"
  expect not passes(with_shortcut, with_shortcut, [[0, 1, 2], [3]])
  expect passes(with_shortcut, with_shortcut, [[0, 2], [3]])
}
