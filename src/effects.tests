import random
import ./influence { find_influence }
import ./model { Memory, Program }
import ./outline { Outline }
import ./parser { parse }
import ./parts { Parts }
import ./reach
import ./replay
import ./trials { part_differences_by_variation, toggled }

fn model_heap(program: Program, proposal: Proposal) -> Memory? {
  program.run(proposal.map(field => Int(field)))
}

fn model_effect(program: Program, base: Proposal, fields: [FieldId]) -> Effect? {
  (first, before) = (try model_heap(program, []), try model_heap(program, base))
  after = try model_heap(program, toggled(base, fields))
  Effect {
    gain: before.bytes_of(before.leaked()) - after.bytes_of(after.leaked()),
    recovered: still_leaked(first, before) - still_leaked(first, after),
    stranded: after.bytes_of(after.stranded_since(before)),
  }
}

fn still_leaked(first: Memory, later: Memory) -> Int {
  first.bytes_of(first.leaked().filter(id => later.survivors().has(id)))
}

test "each variation has the model's effect, however its part is cut up" (seed: u64, cut: u8) {
  var rng = random.new(seed)
  for program in [model.random_caches(seed), model.random_program(seed)] {
    trace = parse(program.text())
    (history, outline) = (replay.replay_as_declared(trace), Outline.of(trace))
    candidates = program.subset(rng.next() | rng.next()).map(field => FieldId(field))
    until = reach.reachable_until(trace, outline)
    parts = Parts.new(trace, history, until, find_influence(trace, outline, candidates), cut % 8)
    for part, fields in parts.fields {
      base = fields.filter(_ => rng.chance(0.4))
      if model_heap(program, base) is none { continue }

      // The larger parts take more than one replay.
      variations = List.filled_by(8 * fields.size, _ => fields.filter(_ => rng.chance(0.4)))
      expect parts.with_sections(part, sections => weigh(sections, base, variations))
        == variations.map(variation => model_effect(program, base, variation))
      verdicts = parts.with_sections(
        part,
        sections => part_differences_by_variation(sections, Set.of(base), variations),
      )
      expect verdicts.map(verdict => if verdict is :safe(more) { more.leaked_bytes } else { none })
        == variations.map(variation => model_effect(program, base, variation)?.recovered)
    }
  }
}
