import random
import ./model { Program }
import ./parser { parse }
import ./parts { Part, declared_fields, list_parts }

// Returns the objects that each change frees. They all have to be safe.
fn model_credits(program: Program, changes: [Change]) -> List<List<Int>> {
  left = List.filled_by(changes.size + 1, count => {
    weakened = changes[..count].flat_map(change => change.fields.map(field => Int(field)))
    (program.run(weakened) else panic("the changes are safe")).survivors()
  })

  List.filled_by(changes.size, at => left[at].filter(id => not left[at + 1].has(id)))
}

// Gives each part a safe list of changes, in no particular order.
fn each_random_list(seed: u64, field_limit: Int, check: fn(Program, Sections, [Change])) {
  var rng = random.new(seed)
  for program in [model.random_knots(seed), model.random_caches(seed), model.random_program(seed)] {
    candidates = program.subset(rng.next() | rng.next()).map(field => FieldId(field))
    for Part { fields, sections } in list_parts(parse(program.text()), candidates, field_limit) {
      var order = fields.filter(_ => rng.chance(0.9))
      if program.run(order.map(field => Int(field))) is none { continue }
      rng.shuffle(edit order)
      changes = order.chunks(1 + rng.below(2)).map(own => Change { fields: own, bytes: 0 })
      check(program, sections, changes)
    }
  }
}

test "each change has the model's figure, however its part is cut up" (seed: u64, cut: u8) {
  each_random_list(seed, cut % 8, (program, sections, changes) => {
    heap = program.run([]) else panic("the program is valid")
    expect find_figures(sections, changes)
      == model_credits(program, changes).map(ids => heap.bytes_of(ids))
  })
}

test "the others free what they did without a change that helps none" (seed: u64, cut: u8) {
  each_random_list(seed, cut % 8, (program, sections, changes) => {
    helpers = find_helpers(sections, changes)
    for gone in 0..changes.size {
      if helpers.any(own => own.has(gone)) { continue }
      var others = copy changes, before = model_credits(program, changes)
      others.remove(gone)
      before.remove(gone)
      for at, ids in model_credits(program, others) { expect before[at].all(id => ids.has(id)) }
    }
  })
}

test "a change is helped by one that frees a holder, or cuts a ring that it goes on to free" {
  held = "new a T; new b T; store a x a; store a keep b; store b y b; drop a; drop b; "
  ring = "new c T; new d T; store c y d; store d keep c; store d z d; drop c; drop d; "
  holder = "new e T; store e w e; store e keep d; drop e"
  trace = parse("type T 8 x y z w keep:fixed; {held}{ring}{holder}".replace("; ", "\n"))
  changes = [0, 1, 3, 2].map(field => Change { fields: [FieldId(field)], bytes: 0 })
  helpers = find_helpers(list_parts(trace, declared_fields(trace))[0].sections, changes)
  expect helpers.map(own => own.sorted()) == [[], [0], [], [1, 2]]
}
