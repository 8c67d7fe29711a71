import ./components { find_rings }
import ./model
import ./parser { parse }

test "each object goes out of reach when the model says" (seed: u64) {
  program = model.random_program(seed)
  trace = parse(program.text())
  expected = program.out_of_reach_at().map(line => u32(line else never_line))
  (_, marks) = find_rings(trace, trace.schema.flags([]), trace.objects.map(_ => true))
  expect reachable_until(trace, marks) == expected and reachable_until(trace, []) == expected
}
