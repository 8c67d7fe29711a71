import random
import ./model { Memory, Program }
import ./parser { parse }
import ./parts { Part, list_parts }
import ./trials { part_differences_by_variation, toggled }

fn model_heap(program: Program, proposal: Proposal) -> Memory? {
  program.run(proposal.map(field => Int(field)))
}

fn model_effect(program: Program, base: Proposal, fields: [FieldId]) -> Effect? {
  (first, before) = (try model_heap(program, []), try model_heap(program, base))
  after = try model_heap(program, toggled(base, fields))
  Effect {
    gain: before.bytes_of(before.leaked()) - after.bytes_of(after.leaked()),
    recovered: still_leaked(first, before) - still_leaked(first, after),
    stranded: after.bytes_of(after.stranded_since(before)),
  }
}

fn still_leaked(first: Memory, later: Memory) -> Int {
  first.bytes_of(first.leaked().filter(id => later.survivors().has(id)))
}

test "each variation has the model's effect, however its part is cut up" (seed: u64, cut: u8) {
  var rng = random.new(seed)
  for program in [model.random_caches(seed), model.random_program(seed)] {
    candidates = program.subset(rng.next() | rng.next()).map(field => FieldId(field))
    for Part { fields, sections } in list_parts(parse(program.text()), candidates, cut % 8) {
      base = fields.filter(_ => rng.chance(0.4))
      if model_heap(program, base) is none { continue }

      // The larger parts take more than one replay.
      variations = List.filled_by(8 * fields.size, _ => fields.filter(_ => rng.chance(0.4)))
      expect weigh(sections, base, variations)
        == variations.map(variation => model_effect(program, base, variation))
      verdicts = part_differences_by_variation(sections, Set.of(base), variations)
      expect verdicts.map(verdict => if verdict is :safe(more) { more.leaked_bytes } else { none })
        == variations.map(variation => model_effect(program, base, variation)?.recovered)
    }
  }
}
