import ./model
import ./parser { parse }

// Returns the fields of each part, where x, y and z are candidates, and each object's part.
fn parts_of(events: Str) -> (List<List<Int>>, List<u32>) {
  trace = parse("type A 8 x y z other; new a A; new b A; new c A; {events}".replace("; ", "\n"))
  influence = find_influence(trace, Outline.of(trace), [FieldId(0), FieldId(1), FieldId(2)])
  (influence.fields.map(fields => fields.map(field => Int(field))), influence.object_parts)
}

const drops = "drop a; drop b; drop c"

test "fields that lead to different objects are in different parts" {
  expect parts_of("store a x b; store a z c; {drops}") == ([[0], [1], [2]], [0, 1, 3])
}

test "fields that lead to the same object are in one part, whichever object is older" {
  expect parts_of("store c x b; store c z a; store b other a; {drops}")
    == ([[0, 2], [1]], [1, 1, 0])
}

test "a link counts even if it's replaced" {
  expect parts_of("store a x b; store a y b; store a x null; {drops}") == ([[0, 1], [2]], [0, 1, 0])
}

test "an object that can never be freed doesn't join the fields that lead to it" {
  links = "store b x c; store b y c; "
  expect parts_of("{links}store a other c; drop b; drop c") == ([[0], [1], [2]], [0, 0, 0])

  // Here c depends on x or y for a moment.
  expect parts_of("{links}drop c; store a other c; drop b") == ([[0, 1], [2]], [0, 0, 1])
}

test "a link never leads out of a part, except to a permanent object" (seed: u64, bits: u64) {
  for program in [model.random_program(seed), model.random_tangle(seed)] {
    trace = parse(program.text())
    candidates = program.subset(bits).map(field => FieldId(field))
    influence = find_influence(trace, Outline.of(trace), candidates)
    labels = label_permanent_objects(trace, influence.field_parts)
    for owner, part in influence.object_parts {
      for link in trace.final_links(ObjectId(owner)) {
        if labels[Int(link.target)] == permanent { continue }
        for source in [part, influence.field_parts[Int(link.field())]] {
          expect source == no_bucket or influence.object_parts[Int(link.target)] == source
        }
      }
    }
  }
}
