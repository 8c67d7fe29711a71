import ./parser { parse }

// Returns the fields of each part, where x, y and z are candidates, and each object's part.
fn parts_of(events: Str) -> (List<List<Int>>, List<u32>) {
  trace = parse("type A 8 x y z other; new a A; new b A; new c A; {events}".replace("; ", "\n"))
  influence = find_influence(trace, Outline.of(trace), [FieldId(0), FieldId(1), FieldId(2)])
  (influence.fields.map(fields => fields.map(field => Int(field))), influence.object_parts)
}

const drops = "drop a; drop b; drop c"

test "fields that lead to different objects are in different parts" {
  expect parts_of("store a x b; store a z c; {drops}") == ([[0], [1], [2]], [0, 1, 3])
}

test "fields that lead to the same object are in one part, whichever object is older" {
  expect parts_of("store c x b; store c z a; store b other a; {drops}")
    == ([[0, 2], [1]], [1, 1, 0])
}

test "a link counts even if it's replaced" {
  expect parts_of("store a x b; store a y b; store a x null; {drops}") == ([[0, 1], [2]], [0, 1, 0])
}

test "an object that can never be freed doesn't join the fields that lead to it" {
  links = "store b x c; store b y c; "
  expect parts_of("{links}store a other c; drop b; drop c") == ([[0], [1], [2]], [0, 0, 0])

  // Here c depends on x or y for a moment.
  expect parts_of("{links}drop c; store a other c; drop b") == ([[0, 1], [2]], [0, 0, 1])
}
